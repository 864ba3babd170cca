// When a store is safe, as NOTES.md has it. Only claims use this, and stores.stet is proved to
// agree.
import ./closures { Order }
import ./copyings { Copying }
import ./facts { Destination, Function, Mutation, Name, Origin, Place, Span, Statement }
import ./field_path { is_shared, overlap }
import ./repairs { Plan, StoreVerdict }
import ./stores { Extent, Renaming, Write }
import ./walks

// Whether `renaming` has just the names that the report's repairs declare, and those that they
// drop.
pub spec fn is_renaming_of(renaming: Renaming, report: [Plan]) -> Bool {
  every name: Name {
    renaming.keys.has(name) == any plan in report { declares(plan.copying, name) }
      and renaming.dropped.has(name) == any plan in report { drops(plan, name) }
  }
}

pub spec fn declares(copying: Copying, name: Name) -> Bool {
  copying.origin.is_repeatable and copying.origin.destination is some(store) and store.key == name
}

pub spec fn drops(plan: Plan, name: Name) -> Bool {
  plan.choice is :drop_copy
    and plan.copying.origin.destination is some(store)
    and store.variable == name
}

spec fn is_in_scope(name: Name, statement: Span) -> Bool {
  name.block.from <= statement.from and name.start <= statement.to and statement.to <= name.block.to
}

// Whether the name, written after a statement, would still mean this declaration.
pub spec fn is_visible(
  function: Function,
  name: Name,
  statement: Span,
  keys: [Name],
  dropped: [Name],
) -> Bool {
  is_in_scope(name, statement) and every other: Name {
    if keys.has(other) or function.names.has(other) and not dropped.has(other) {
      other.text != name.text
        or other.block.from <= name.block.from
        or not is_in_scope(other, statement)
    }
  }
}

pub spec fn has_visible_names(
  function: Function,
  store: Destination,
  statement: Span,
  renaming: Renaming,
) -> Bool {
  is_visible(function, store.variable, statement, renaming.keys, renaming.dropped)
    and every name in store.names { is_visible(function, name, statement, renaming.keys, []) }
    and (store.key is not some(key) or is_visible(function, key, statement, renaming.keys, []))
}

pub spec fn mutations_of(function: Function, name: Name) -> [Mutation] {
  function.mutations.filter(mutation => mutation.place.name == name)
}

pub spec fn declaring_nodes(mutations: [Mutation]) -> [Size] {
  mutations
    .filter(mutation => mutation.change is :declaration | :renewal)
    .map(mutation => mutation.node)
}

// Whether a node that assigns to `name` may run after `since` last did, and before a store that
// follows the write.
pub spec fn may_come_between(
  function: Function,
  name: Name,
  node: Size,
  since: Size,
  write: Write,
) -> Bool {
  last = write.statement.last_node
  order = order_of(function, since, last, declaring_nodes(mutations_of(function, name)))

  node != since and (node == last or walks.leads_around(function.next, [since], node, last))
    or order.may_put_between(node)
}

// The three tests below take a mutation of the same name as their place.

pub spec fn replaces_variable(mutation: Mutation) -> Bool {
  mutation.place.path.is_empty() and mutation.change is :declaration | :replacement
}

spec fn assigns_near(mutation: Mutation, place: Place) -> Bool {
  mutation.change is :replacement | :revision | :extension
    and overlap(mutation.place.path, place.path)
}

// It assigns the index, something that holds it or a part of it, and not just what it points to.
pub spec fn changes_index(mutation: Mutation, index: Place) -> Bool {
  target = mutation.place.path
  assigns_near(mutation, index)
    and (target.size <= index.path.size or not is_shared(target[index.path.size..]))
}

// It assigns a pointer or a collection that the original is in.
pub spec fn moves_original(mutation: Mutation, original: Place) -> Bool {
  assigns_near(mutation, original) and any at in mutation.place.path.size..original.path.size {
    original.path[at] is not :field(_)
  }
}

pub spec fn is_same_copy(function: Function, variable: Name, since: Size, write: Write) -> Bool {
  every mutation in mutations_of(function, variable) {
    if replaces_variable(mutation) and mutation.node != write.node {
      not may_come_between(function, variable, mutation.node, since, write)
    }
  }
}

pub spec fn is_same_index(function: Function, index: Place, since: Size, write: Write) -> Bool {
  every mutation in mutations_of(function, index.name) {
    if changes_index(mutation, index) {
      not may_come_between(function, index.name, mutation.node, since, write)
    }
  }
}

pub spec fn is_same_original(
  function: Function,
  original: Place,
  since: Size,
  write: Write,
) -> Bool {
  every mutation in mutations_of(function, original.name) {
    if moves_original(mutation, original) {
      not may_come_between(function, original.name, mutation.node, since, write)
    }
  }
}

// Whether the copy that's made at node `copied_at` can be stored straight after a write.
pub spec fn is_safe_after(
  function: Function,
  store: Destination,
  copied_at: Size,
  write: Write,
  renaming: Renaming,
) -> Bool {
  opaque
  write.statement.has_room
    and has_visible_names(function, store, write.statement.span, renaming)
    and is_same_copy(function, store.variable, copied_at, write)
    and (store.key is not some(name)
      or is_same_index(function, Place { name, path: [] }, copied_at, write))
    and (store.place is not some(original)
      or is_same_original(function, original, store.picked_at, write))
    and every index in store.indexes { is_same_index(function, index, store.picked_at, write) }
}

// It assigns the original, or a struct or an array around it. Or a part of it, if that counts too.
pub spec fn overwrites(mutation: Mutation, original: Place, extent: Extent) -> Bool {
  target = mutation.place.path
  assigns_near(mutation, original)
    and if target.size <= original.path.size {
      not is_shared(original.path[target.size..])
    } else {
      extent is :any_part and not is_shared(target[original.path.size..])
    }
}

pub spec fn order_of(function: Function, first: Size, last: Size, declarations: [Size]) -> Order {
  Order { closures: function.closures, next: function.next, first, last, declarations }
}

// Whether the variable may hold something else at node `at` than the copy that's made at
// `copied_at`.
pub spec fn may_hold_another(
  function: Function,
  variable: Name,
  copied_at: Size,
  at: Size,
) -> Bool {
  opaque
  any mutation in mutations_of(function, variable) {
    replaces_variable(mutation)
      and (mutation.node != copied_at or mutation.change is :declaration)
      and order_of(function, copied_at, at, []).has_between(mutation.node)
  }
}

// Whether a node may run after the original is read, and before its variable gets the copy. A loop
// reads an array at its start, and any other collection a round at a time.
spec fn is_during_copy(function: Function, origin: Origin, copied_at: Size, node: Size) -> Bool {
  (origin.range is not some(range) or range.is_array)
    and origin.destination is some(store)
    and node != store.picked_at
    and (node == copied_at or walks.leads_around(function.next, [store.picked_at], node, copied_at))
}

// A loop's key, if only the loop itself assigns it from one round to the next.
pub spec fn steady_key(function: Function, element: Destination, copied_at: Size) -> Name? {
  opaque
  key = try element.key
  order = order_of(function, element.picked_at, copied_at, [])
  is_steady = every one in mutations_of(function, key) {
    every other in mutations_of(function, key) {
      if order.has_between(one.node) and order.has_between(other.node) { one.node == other.node }
    }
  }

  if is_steady { key } else { none }
}

// Whether it keeps to the element of its own round of a loop.
spec fn is_of_own_round(mutation: Mutation, key: Name?, element: Place) -> Bool {
  any subscript in mutation.subscripts {
    key == subscript.name and subscript.depth == element.path.size
  }
}

// Whether a mutation may run after the variable becomes a copy of the original, and by node `last`.
// Storing the copy itself doesn't count.
pub spec fn may_intervene(
  function: Function,
  mutation: Mutation,
  variable: Name,
  original: Place,
  copied_at: Size,
  last: Size,
) -> Bool {
  opaque
  declarations = declaring_nodes(mutations_of(function, original.name))
  order_of(function, copied_at, last, declarations).has_between(mutation.node)
    and (mutation.stored != variable
      or mutation.place.path.size != original.path.size
      or may_hold_another(function, variable, copied_at, mutation.node))
}

// Whether the original may be assigned between the making of a copy, at node `copied_at`, and the
// end of the write's statement. Storing the copy itself doesn't count.
pub spec fn may_be_overwritten(
  function: Function,
  origin: Origin,
  extent: Extent,
  copied_at: Size,
  write: Write,
) -> Bool {
  opaque
  store = origin.destination else return false
  original = store.place else return false
  last = write.statement.last_node

  any mutation in mutations_of(function, original.name) {
    overwrites(mutation, original, extent)
      and (is_during_copy(function, origin, copied_at, mutation.node)
          and not is_of_own_round(mutation, steady_key(function, store, copied_at), original)
        or may_intervene(function, mutation, store.variable, original, copied_at, last))
  }
}

// Whether a store has its warning just if the original may be overwritten before one of `writes`,
// and is otherwise spelled out just if it's safe after them all.
pub spec fn is_verdict_right(
  verdict: StoreVerdict,
  copying: Copying,
  writes: [Write],
  function: Function,
  renaming: Renaming,
) -> Bool {
  may_undo_change = any write in writes {
    may_be_overwritten(function, copying.origin, :any_part, copying.node, write)
  }

  is_safe = copying.origin.is_repeatable
    and copying.origin.destination is some(store)
    and every write in writes {
      is_safe_after(function, store, copying.node, write, renaming)
    }

  (verdict is :may_undo_change) == may_undo_change
    and (verdict is :safe) == (not may_undo_change and is_safe)
}

// Whether a write may follow the substitution at `node`, while the variable is the same copy.
pub spec fn may_follow(function: Function, copied_at: Size, node: Size, write: Write) -> Bool {
  opaque
  write.node != node
    and order_of(function, copied_at, write.statement.last_node, [copied_at]).has_between(node)
}

// Whether each round of a loop, which makes its copy at node `copied_at`, finds the same collection
// by spelling it again. Appending leaves the elements at their indexes.
pub spec fn is_same_collection(function: Function, element: Destination, copied_at: Size) -> Bool {
  opaque
  key = element.key else return false
  top = Write { node: copied_at, statement: Statement { span: key.block, last_node: copied_at } }

  every name in element.names { name.text != key.text }
    and every index in element.indexes { is_same_index(function, index, element.picked_at, top) }
    and (element.place is not some(place) or every mutation in mutations_of(function, place.name) {
      if moves_original(mutation, place) and mutation.change is not :extension {
        not may_come_between(function, place.name, mutation.node, element.picked_at, top)
      }
    })
}

pub spec fn may_index(function: Function, copying: Copying) -> Bool {
  copying.origin.is_repeatable
    and copying.origin.destination is some(element)
    and is_same_collection(function, element, copying.node)
}
