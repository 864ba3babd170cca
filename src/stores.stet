// Decides whether a store such as `byID[id] = t`, put straight after a write, would land where the
// copy came from, whether the original would still be there, and whether a loop's `&trucks[i]`
// would be the element that it copied.
import ./alias_rules
import ./aliases { Uses }
import ./closures
import ./copyings { Copying }
import ./facts { Destination, Function, Mutation, Name, Place, Span }
import ./field_path { beyond, is_shared, overlap }
import ./losses { Write, last_nodes }
import ./mutation_rules
import ./mutations { Mutations, moves_original, replaces_variable }
import ./overwriting { meets_any, overwrites }
import ./repairs { Indexing, Plan }
import ./store_rules as rules

// What a report's repairs do to the function's names. They're made together, so one of them may
// hide a name from another's store.
pub type Renaming { pub readonly keys: List<Name>, pub readonly dropped: List<Name> }

pub fn Renaming.new(report: [Plan]) -> Renaming {
  claim rules.is_renaming_of(result, report)

  var renaming = Renaming { keys: [], dropped: [] }
  for plan in report {
    origin = plan.copying.origin
    destination = origin.destination else continue
    if plan.choice is :drop_copy { renaming.dropped.push(destination.variable) }
    if origin.is_repeatable and destination.key is some(key) { renaming.keys.push(key) }
  }

  renaming
}

fn is_in_scope(name: Name, after: Span) -> Bool {
  name.block.from <= after.from and name.start <= after.to <= name.block.to
}

fn hides(inner: Name, outer: Name, after: Span) -> Bool {
  is_in_scope(inner, after) and inner.block.from > outer.block.from and inner.text == outer.text
}

// Whether the original may mean something else at a use of its copy. In `t := t` it's only the copy
// that hides it.
pub fn is_original_hidden(function: Function, destination: Destination) -> Bool {
  own = destination.variable
  destination.names.any(
    name => name.text != own.text
      and function.names.any(
        other => other.text == name.text
          and own.start < other.start
          and other.block.to <= own.block.to
      )
  )
}

fn is_visible(function: Function, name: Name, after: Span, keys: [Name], dropped: [Name]) -> Bool {
  claim result == rules.is_visible(function, name, after, keys, dropped)

  is_in_scope(name, after)
    and not keys.any(key => hides(key, name, after))
    and not function.names.any(other => hides(other, name, after) and not dropped.has(other))
}

fn can_spell(
  function: Function,
  destination: Destination,
  after: Span,
  renaming: Renaming,
) -> Bool {
  claim result == rules.has_visible_names(function, destination, after, renaming)

  is_visible(function, destination.variable, after, renaming.keys, renaming.dropped)
    and destination.names.all(name => is_visible(function, name, after, renaming.keys, []))
    and (destination.key is not some(key) or is_visible(function, key, after, renaming.keys, []))
}

// Whether the variable is still the copy that's made at a node, after each of the writes.
fn is_same_copy(mutations: Mutations, variable: Name, copied_at: Size, writes: [Write]) -> Bool {
  claim result == every write in writes {
    rules.is_same_copy(mutations.function, variable, copied_at, write)
  }

  claim if result {
    every write in writes {
      every other in mutations.of(variable) {
        if mutation_rules.replaces_variable(other) {
          mutation_rules.never_gets_between(mutations.flow, other.node, copied_at, write)
        }
      }
    }
  }

  threats = mutations.nodes_of(variable, mutation => replaces_variable(mutation))
  declarations = mutations.declarations_of(variable)
  for write in writes {
    // A lost write such as `t = Truck{}` is the very change that's to be stored.
    others = threats.filter(node => node != write.node)
    if mutations.any_between(others, copied_at, [write.statement.last_node], declarations) {
      return false
    }
  }

  true
}

// `writes` are the reported ones that the copy reaches.
pub fn is_safe(
  mutations: Mutations,
  copying: Copying,
  writes: [Write],
  renaming: Renaming,
) -> Bool {
  claim result
    == (copying.origin.is_repeatable
      and copying.origin.destination is some(store)
      and every write in writes {
        rules.is_safe_after(mutations.function, store, copying.node, write, renaming)
      })

  // The variable isn't declared or given another value between the copy and a write.
  claim if result and copying.origin.destination is some(store) {
    every write in writes {
      every other in mutations.of(store.variable) {
        if other.place.path.is_empty() and other.change is :declaration | :replacement {
          mutation_rules.never_gets_between(mutations.flow, other.node, copying.node, write)
        }
      }
    }
  }

  // No index or key, nor anything that holds one, is assigned between its evaluation and a write.
  claim if result and copying.origin.destination is some(store) {
    every write in writes {
      every key in store.indexes {
        every other in mutations.of(key.name) {
          if other.place.path.is_prefix_of(key.path)
              and other.change is :replacement | :revision | :extension {
            mutation_rules.never_gets_between(mutations.flow, other.node, store.picked_at, write)
          }
        }
      }
    }
  }

  // Nor is a pointer or a collection that the original is in.
  claim if result and copying.origin.destination is some(store) and store.place is some(original) {
    every write in writes {
      every other in mutations.of(original.name) {
        if other.place.path.is_prefix_of(original.path)
            and other.change is :replacement | :revision | :extension
            and any at in other.place.path.size..original.path.size {
              original.path[at] is :pointer | :array_element(_)
            } {
          mutation_rules.never_gets_between(mutations.flow, other.node, store.picked_at, write)
        }
      }
    }
  }

  if not copying.origin.is_repeatable { return false }
  destination = copying.origin.destination else panic("only memory or a map is stored to")

  // The variable comes first, since no write has more than one copy that passes that test.
  if not writes.all(write => write.statement.has_room) { return false }
  if not is_same_copy(mutations, destination.variable, copying.node, writes) { return false }

  // A loop evaluates its collection once, but has a new key for each copy.
  lasts = last_nodes(writes)
  picked_at = destination.picked_at
  (destination.key is not some(name)
      or mutations.keeps_index(Place { name, path: [] }, copying.node, lasts))
    and (destination.place is not some(original)
      or mutations.keeps_original(original, picked_at, lasts))
    and destination.indexes.all(index => mutations.keeps_index(index, picked_at, lasts))
    and writes.all(
      write => can_spell(mutations.function, destination, write.statement.span, renaming)
    )
}

// Whether a pointer to the original may be used once all of that has been overwritten. The next
// round of a loop doesn't count, since a variable that the rounds share has its own warning.
pub fn is_used_late(mutations: Mutations, copying: Copying, uses: Uses) -> Bool {
  claim result
    == alias_rules.may_be_used_late(mutations.function, copying.origin, copying.node, uses)

  // Otherwise no run goes from the copy to a use by way of putting something else in its place.
  claim if not result and copying.origin.destination is some(store) and store.place is some(place) {
    every use in uses.nodes {
      every other in mutations.of(place.name) {
        if other.place == place
            and other.change is :replacement | :revision
            and other.stored != store.variable
            and copying.origin.shared_variables.is_empty()
            and mutation_rules.leads_to(mutations.function, copying.node, other) {
          mutation_rules.never_gets_to(mutations.flow, use, other.node, copying.node)
        }
      }
    }
  }

  destination = copying.origin.destination else panic("a copy of memory has a destination")
  original = destination.place else return false
  threats = mutations.of(original.name).filter(
    mutation => overwrites(mutation, original, :whole)
      and not copying.origin.shared_variables.any(shared => shared.node == mutation.node)
  )
  prove every mutation: Mutation {
    threats.has(mutation)
      == (mutation_rules.mutations_of(mutations.function, original.name).has(mutation)
        and alias_rules.replaces(mutation, copying.origin, original))
  }

  if threats.is_empty() { return false }

  // An address that's kept may be used straight after any of them.
  lasts = if uses.is_exposed { uses.nodes + threats.map(threat => threat.node) } else { uses.nodes }
  prove every last: Size {
    lasts.has(last)
      == (uses.nodes.has(last) or uses.is_exposed and any threat in threats { threat.node == last })
  }

  meets_any(mutations, threats, destination.variable, original, copying.node, lasts)
}

// Whether a pointer in the copy's place may have another truck assigned through it. That's only
// meant if the assignment is one of the lost writes, and no other may follow it.
pub fn is_substituted(mutations: Mutations, copying: Copying, writes: [Write]) -> Bool {
  claim result == alias_rules.is_substituted(mutations.function, copying, writes)
  claim copying.number < mutations.function.variables.size

  mutations.function.variables[copying.number].substitutions.any(
    node => writes.all(write => write.node != node)
      or is_followed(mutations, node, copying.node, writes)
  )
}

fn is_followed(mutations: Mutations, node: Size, copied_at: Size, writes: [Write]) -> Bool {
  claim result
    == any write in writes { rules.may_follow(mutations.function, copied_at, node, write) }

  lasts = writes.filter(write => write.node != node).map(write => write.statement.last_node)
  closures.between(mutations.function.closures, mutations.flow, copied_at, lasts, [copied_at])[node]
}

// Whether each round of a loop would find the element that it copies by spelling its collection
// again, at the top of its body.
pub fn can_index(mutations: Mutations, copying: Copying) -> Bool {
  claim result == rules.may_index(mutations.function, copying)

  if not copying.origin.is_repeatable { return false }
  destination = copying.origin.destination else panic("an element in memory has a destination")
  key = destination.key else panic("a loop has a key")
  picked_at = destination.picked_at
  next_round = [copying.node]

  // Appending leaves the elements at their indexes.
  destination.names.all(name => name.text != key.text)
    and (destination.place is not some(element)
      or not mutations.may_disturb(
        element.name,
        mutation => moves_original(mutation, element) and mutation.change is not :extension,
        picked_at,
        next_round,
      ))
    and destination.indexes.all(index => mutations.keeps_index(index, picked_at, next_round))
}

// `mutation` is one of the same name. An append may move a slice's elements. An original that's all
// of its variable may only be given its own copy back.
fn displaces(mutation: Mutation, original: Place) -> Bool {
  target = mutation.place.path
  if is_shared(original.path) {
    mutation.change is :extension
      and overlap(target, original.path)
      and is_shared(beyond(original.path, target))
  } else {
    mutation.change is :replacement and target.is_empty() and not original.path.is_empty()
  }
}

// Whether a pointer to the original may be to something else by the time of a write, since an
// append has moved its slice, or the variable that it's a part of has another value.
pub fn is_displaced(
  mutations: Mutations,
  copying: Copying,
  indexing: Indexing?,
  writes: [Write],
) -> Bool {
  destination = copying.origin.destination else panic("a copy of memory has a destination")
  place = destination.place else return false

  // A collection that's kept in a variable is left behind by an append in an earlier round, too.
  is_kept = indexing is some(by_index) and not by_index.can_index
  since = if is_kept { destination.picked_at } else { copying.node }
  mutations.may_disturb(
    place.name,
    mutation => displaces(mutation, place),
    since,
    last_nodes(writes),
  )
}

// Whether a loop's variable would clash with another name if it were declared inside the body,
// which is the only other block that ends where the loop does.
pub fn is_redeclared(mutations: Mutations, copying: Copying, renaming: Renaming) -> Bool {
  destination = copying.origin.destination else panic("an element in memory has a destination")
  own = destination.variable
  mutations.function.names.any(
    other => other.block.to == own.block.to
      and other.block.from > own.block.from
      and other.text == own.text
      and not renaming.dropped.has(other)
  )
}
