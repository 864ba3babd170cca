// Which assignments count against a store or a pointer, as NOTES.md has it. Only claims use this,
// and mutations.stet and overwriting.stet are proved to agree.
import ./closures { Order }
import ./facts { Destination, Function, Mutation, Name, Origin, Place }
import ./field_path { is_shared, overlap }
import ./history { Flow }
import ./losses { Write }
import ./overwriting { Extent }
import ./walks

pub spec fn mutations_of(function: Function, name: Name) -> [Mutation] {
  function.mutations.filter(mutation => mutation.place.name == name)
}

pub spec fn declarations_of(function: Function, name: Name) -> [Size] {
  mutations_of(function, name)
    .filter(mutation => mutation.change is :declaration | :renewal)
    .map(mutation => mutation.node)
}

pub spec fn order_of(function: Function, first: Size, last: Size, declarations: [Size]) -> Order {
  Order { closures: function.closures, next: function.next, first, last, declarations }
}

// Whether a node that assigns to `name` may run after `since` last did, and by `last`.
pub spec fn may_come_between(
  function: Function,
  name: Name,
  node: Size,
  since: Size,
  last: Size,
) -> Bool {
  node != since and (node == last or walks.leads_around(function.next, [since], node, last))
    or order_of(function, since, last, declarations_of(function, name)).may_put_between(node)
}

// The three tests below take a mutation of the same name as their place.

pub spec fn replaces_variable(mutation: Mutation) -> Bool {
  mutation.place.path.is_empty() and mutation.change is :declaration | :replacement
}

spec fn assigns_near(mutation: Mutation, place: Place) -> Bool {
  mutation.change is :replacement | :revision | :extension
    and overlap(mutation.place.path, place.path)
}

// It assigns the index, something that holds it or a part of it, and not just what it points to.
pub spec fn changes_index(mutation: Mutation, index: Place) -> Bool {
  target = mutation.place.path
  assigns_near(mutation, index)
    and (target.size <= index.path.size or not is_shared(target[index.path.size..]))
}

// It assigns a pointer or a collection that the original is in.
pub spec fn moves_original(mutation: Mutation, original: Place) -> Bool {
  assigns_near(mutation, original) and any at in mutation.place.path.size..original.path.size {
    original.path[at] is not :field(_)
  }
}

pub spec fn is_same_index(function: Function, index: Place, since: Size, last: Size) -> Bool {
  every mutation in mutations_of(function, index.name) {
    if changes_index(mutation, index) {
      not may_come_between(function, index.name, mutation.node, since, last)
    }
  }
}

pub spec fn is_same_original(function: Function, original: Place, since: Size, last: Size) -> Bool {
  every mutation in mutations_of(function, original.name) {
    if moves_original(mutation, original) {
      not may_come_between(function, original.name, mutation.node, since, last)
    }
  }
}

// It assigns the original, or a struct or an array around it. Or a part of it, if that counts too.
pub spec fn overwrites(mutation: Mutation, original: Place, extent: Extent) -> Bool {
  target = mutation.place.path
  assigns_near(mutation, original)
    and if target.size <= original.path.size {
      not is_shared(original.path[target.size..])
    } else {
      extent is :any_part and not is_shared(target[original.path.size..])
    }
}

// Whether the variable may hold something else at node `at` than the copy that's made at
// `copied_at`.
pub spec fn may_hold_another(
  function: Function,
  variable: Name,
  copied_at: Size,
  at: Size,
) -> Bool {
  opaque
  any mutation in mutations_of(function, variable) {
    replaces_variable(mutation)
      and (mutation.node != copied_at or mutation.change is :declaration)
      and order_of(function, copied_at, at, []).has_between(mutation.node)
  }
}

// Whether a node may run after the original is read, and before its variable gets the copy. A loop
// reads an array at its start, and any other collection a round at a time.
spec fn is_during_copy(function: Function, origin: Origin, copied_at: Size, node: Size) -> Bool {
  (origin.range is not some(range) or range.is_array)
    and origin.destination is some(store)
    and node != store.picked_at
    and (node == copied_at or walks.leads_around(function.next, [store.picked_at], node, copied_at))
}

// A loop's key, if only the loop itself assigns it from one round to the next.
pub spec fn steady_key(function: Function, element: Destination, copied_at: Size) -> Name? {
  opaque
  key = try element.key
  order = order_of(function, element.picked_at, copied_at, [])
  is_steady = every one in mutations_of(function, key) {
    every other in mutations_of(function, key) {
      if order.has_between(one.node) and order.has_between(other.node) { one.node == other.node }
    }
  }

  if is_steady { key } else { none }
}

// Whether it keeps to the element of its own round of a loop.
spec fn is_of_own_round(mutation: Mutation, key: Name?, element: Place) -> Bool {
  any subscript in mutation.subscripts {
    key == subscript.name and subscript.depth == element.path.size
  }
}

// Whether a mutation may run after the variable becomes a copy of the original, and by node `last`.
// Storing the copy itself doesn't count.
pub spec fn may_intervene(
  function: Function,
  mutation: Mutation,
  variable: Name,
  original: Place,
  copied_at: Size,
  last: Size,
) -> Bool {
  opaque
  declarations = declarations_of(function, original.name)
  order_of(function, copied_at, last, declarations).has_between(mutation.node)
    and (mutation.stored != variable
      or mutation.place.path.size != original.path.size
      or may_hold_another(function, variable, copied_at, mutation.node))
}

// Whether the original may be assigned between the making of a copy, at node `copied_at`, and the
// end of the write's statement. Storing the copy itself doesn't count.
pub spec fn may_be_overwritten(
  function: Function,
  origin: Origin,
  extent: Extent,
  copied_at: Size,
  write: Write,
) -> Bool {
  opaque
  store = origin.destination else return false
  original = store.place else return false
  last = write.statement.last_node

  any mutation in mutations_of(function, original.name) {
    overwrites(mutation, original, extent)
      and (is_during_copy(function, origin, copied_at, mutation.node)
          and not is_of_own_round(mutation, steady_key(function, store, copied_at), original)
        or may_intervene(function, mutation, store.variable, original, copied_at, last))
  }
}

// The rest is for the claims about harm, which speak of runs and not of the rules above.

// Whether every run from `node` to `last` goes through node `since`.
pub spec fn never_gets_to(flow: Flow, last: Size, node: Size, since: Size) -> Bool {
  every run: List<Size> { not flow.leads(node, run, last, since) }
}

// The same for a store after another write than the one at `node`.
pub spec fn never_gets_between(flow: Flow, node: Size, since: Size, write: Write) -> Bool {
  node == write.node or never_gets_to(flow, write.statement.last_node, node, since)
}

// Whether some run gets from a node to a mutation, with no new variable taking over its name.
pub spec fn leads_to(function: Function, node: Size, mutation: Mutation) -> Bool {
  declarations = declarations_of(function, mutation.place.name)
  walks.leads_around(function.next, declarations, node, mutation.node)
}
