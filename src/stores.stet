// Decides whether a store such as `byID[id] = t`, put straight after a write, would land where the
// copy came from, and whether the original would still be there.
import ./copyings { Copying }
import ./facts { Destination, Function, Name, Place, Span }
import ./losses { Write, last_nodes }
import ./mutation_rules
import ./mutations { Mutations, replaces_variable }
import ./overwriting { may_overwrite }
import ./repairs { Plan, StoreVerdict }
import ./store_rules as rules

// What a report's repairs do to the function's names. They're made together, so one of them may
// hide a name from another's store.
pub type Renaming { pub readonly keys: List<Name>, pub readonly dropped: List<Name> }

pub fn Renaming.new(report: [Plan]) -> Renaming {
  claim rules.is_renaming_of(result, report)

  var renaming = Renaming { keys: [], dropped: [] }
  for plan in report {
    origin = plan.copying.origin
    destination = origin.destination else continue
    if plan.choice is :drop_copy { renaming.dropped.push(destination.variable) }
    if origin.is_repeatable and destination.key is some(key) { renaming.keys.push(key) }
  }

  renaming
}

fn is_in_scope(name: Name, after: Span) -> Bool {
  name.block.from <= after.from and name.start <= after.to <= name.block.to
}

fn hides(inner: Name, outer: Name, after: Span) -> Bool {
  is_in_scope(inner, after) and inner.block.from > outer.block.from and inner.text == outer.text
}

fn is_visible(function: Function, name: Name, after: Span, keys: [Name], dropped: [Name]) -> Bool {
  claim result == rules.is_visible(function, name, after, keys, dropped)

  is_in_scope(name, after)
    and not keys.any(key => hides(key, name, after))
    and not function.names.any(other => hides(other, name, after) and not dropped.has(other))
}

fn can_spell(
  function: Function,
  destination: Destination,
  after: Span,
  renaming: Renaming,
) -> Bool {
  claim result == rules.has_visible_names(function, destination, after, renaming)

  is_visible(function, destination.variable, after, renaming.keys, renaming.dropped)
    and destination.names.all(name => is_visible(function, name, after, renaming.keys, []))
    and (destination.key is not some(key) or is_visible(function, key, after, renaming.keys, []))
}

// Whether the variable is still the copy that's made at a node, after each of the writes.
fn is_same_copy(mutations: Mutations, variable: Name, copied_at: Size, writes: [Write]) -> Bool {
  claim result == every write in writes {
    rules.is_same_copy(mutations.function, variable, copied_at, write)
  }

  claim if result {
    every write in writes {
      every other in mutations.of(variable) {
        if mutation_rules.replaces_variable(other) {
          mutation_rules.never_gets_between(mutations.flow, other.node, copied_at, write)
        }
      }
    }
  }

  threats = mutations.nodes_of(variable, mutation => replaces_variable(mutation))
  for at, write in writes {
    invariant every done in writes[..at] {
      every node in threats {
        mutation_rules.never_gets_between(mutations.flow, node, copied_at, done)
          and (node == done.node
            or not mutation_rules.may_come_between(
              mutations.function, variable, node, copied_at, done.statement.last_node,
            ))
      }
    }

    // A lost write such as `t = Truck{}` is the very change that's to be stored.
    others = threats.filter(node => node != write.node)
    if mutations.any_between(variable, others, copied_at, [write.statement.last_node]) {
      return false
    }
  }

  true
}

fn is_safe(mutations: Mutations, copying: Copying, writes: [Write], renaming: Renaming) -> Bool {
  claim result
    == (copying.origin.is_repeatable
      and copying.origin.destination is some(store)
      and every write in writes {
        rules.is_safe_after(mutations.function, store, copying.node, write, renaming)
      })

  // The variable isn't declared or given another value between the copy and a write.
  claim if result and copying.origin.destination is some(store) {
    every write in writes {
      every other in mutations.of(store.variable) {
        if other.place.path.is_empty() and other.change is :declaration | :replacement {
          mutation_rules.never_gets_between(mutations.flow, other.node, copying.node, write)
        }
      }
    }
  }

  // No index or key, nor anything that holds one, is assigned between its evaluation and a write.
  claim if result and copying.origin.destination is some(store) {
    every write in writes {
      every key in store.indexes {
        every other in mutations.of(key.name) {
          if other.place.path.is_prefix_of(key.path)
              and other.change is :replacement | :revision | :extension {
            mutation_rules.never_gets_between(mutations.flow, other.node, store.picked_at, write)
          }
        }
      }
    }
  }

  // Nor is a pointer or a collection that the original is in.
  claim if result and copying.origin.destination is some(store) and store.place is some(original) {
    every write in writes {
      every other in mutations.of(original.name) {
        if other.place.path.is_prefix_of(original.path)
            and other.change is :replacement | :revision | :extension
            and any at in other.place.path.size..original.path.size {
              original.path[at] is :pointer | :array_element(_)
            } {
          mutation_rules.never_gets_between(mutations.flow, other.node, store.picked_at, write)
        }
      }
    }
  }

  if not copying.origin.is_repeatable { return false }
  destination = copying.origin.destination else panic("only memory or a map is stored to")

  // The variable comes first, since no write has more than one copy that passes that test.
  if not writes.all(write => write.statement.has_room) { return false }
  if not is_same_copy(mutations, destination.variable, copying.node, writes) { return false }

  // A loop evaluates its collection once, but has a new key for each copy.
  lasts = last_nodes(writes)
  picked_at = destination.picked_at
  (destination.key is not some(name)
      or mutations.keeps_index(Place { name, path: [] }, copying.node, lasts))
    and (destination.place is not some(original)
      or mutations.keeps_original(original, picked_at, lasts))
    and destination.indexes.all(index => mutations.keeps_index(index, picked_at, lasts))
    and writes.all(
      write => can_spell(mutations.function, destination, write.statement.span, renaming)
    )
}

// `writes` are the reported ones that the copy reaches.
pub fn verdict_on(
  mutations: Mutations,
  copying: Copying,
  writes: [Write],
  renaming: Renaming,
) -> StoreVerdict {
  claim rules.is_verdict_right(result, copying, writes, mutations.function, renaming)

  if may_overwrite(mutations, copying, :any_part, writes) { return :may_undo_change }
  if is_safe(mutations, copying, writes, renaming) { :safe } else { :unsafe }
}
