// When a copy may become a pointer or be dropped, and what it then has to be warned of, as NOTES.md
// has it. Only claims use this, and pointers.stet is proved to agree.
import ./callees { Effects }
import ./copyings { Copying }
import ./facts { Destination, Event, Function, Mutation, Origin, Place }
import ./field_path { is_shared }
import ./losses { Write }
import ./mutation_rules {
  is_same_index, may_be_overwritten, may_come_between, may_intervene, moves_original, mutations_of,
  order_of, overwrites,
}
import ./pointers { Aliases, Uses }
import ./repairs { Indexing, Plan, Risks }

pub spec fn are_aliases_of(aliases: Aliases, report: [Plan]) -> Bool {
  every number: Size {
    aliases.merged.has(number) == any plan in report {
      plan.copying.number == number and plan.choice is :take_address | :drop_copy
    }
  }
    and every node: Size {
      aliases.pointers.has(node)
        == any plan in report { plan.copying.node == node and plan.choice is :take_address }
    }
}

// Whether the event reads or changes its variable at this node.
pub spec fn uses_at(event: Event, node: Size) -> Bool {
  event.action is not :bind(_)
    and node
      == if event.is_delayed { event.statement?.last_node else event.node } else { event.node }
}

pub spec fn exposes(effects: Effects, event: Event) -> Bool {
  event.action is not :hand_over(_) and any access in effects.made_by(event) {
    access.use is :address and not is_shared(access.path)
  }
}

spec fn events_from(function: Function, first: Size, number: Size) -> [Event] {
  if first <= number < function.variables.size { function.variables[number].events } else { [] }
}

// Whether these are the uses of those of the `merged` variables that aren't declared before
// `first`.
pub spec fn are_uses_of(
  uses: Uses,
  function: Function,
  effects: Effects,
  merged: [Size],
  first: Size,
) -> Bool {
  every node: Size {
    uses.nodes.has(node) == any number in merged {
      any event in events_from(function, first, number) { uses_at(event, node) }
    }
  }
    and uses.is_delayed == any number in merged {
      any event in events_from(function, first, number) { event.is_delayed }
    }
    and uses.is_exposed == any number in merged {
      any event in events_from(function, first, number) { exposes(effects, event) }
    }
}

// It assigns all of the original, and isn't the next round of a loop that the copy is made in.
pub spec fn replaces(mutation: Mutation, origin: Origin, original: Place) -> Bool {
  overwrites(mutation, original, :whole)
    and every shared in origin.shared_variables { shared.node != mutation.node }
}

// Whether the original of the copy that's made at `copied_at` may be replaced before one of its
// uses. An address that's kept may be used after any replacement.
pub spec fn may_be_used_late(
  function: Function,
  origin: Origin,
  copied_at: Size,
  uses: Uses,
) -> Bool {
  opaque
  store = origin.destination else return false
  original = store.place else return false
  mutations = mutations_of(function, original.name)

  any mutation in mutations {
    replaces(mutation, origin, original)
      and (any last in uses.nodes {
        may_intervene(function, mutation, store.variable, original, copied_at, last)
      }
        or uses.is_exposed and any other in mutations {
          replaces(other, origin, original)
            and may_intervene(function, mutation, store.variable, original, copied_at, other.node)
        })
  }
}

// Whether a variable is named just if the copy may be kept, and its original is in one that the
// rounds of a loop would still share.
pub spec fn is_shared_variable(name: Text?, origin: Origin, uses: Uses, aliases: Aliases) -> Bool {
  may_be_kept = uses.is_delayed or uses.is_exposed
  match name {
    some(text) => may_be_kept and any shared in origin.shared_variables {
      shared.name == text and not aliases.pointers.has(shared.node)
    }
    none => not may_be_kept
      or every shared in origin.shared_variables { aliases.pointers.has(shared.node) }
  }
}

// Whether a copy has the reminder and the warning that its writes and its other uses call for.
pub spec fn are_risks_right(
  risks: Risks,
  copying: Copying,
  writes: [Write],
  function: Function,
  effects: Effects,
  aliases: Aliases,
) -> Bool {
  risks.is_replaced == any write in writes {
    may_be_overwritten(function, copying.origin, :whole, copying.node, write)
  }
    and any uses: Uses {
      are_uses_of(uses, function, effects, aliases.merged, copying.number)
        and risks.is_used_late == may_be_used_late(function, copying.origin, copying.node, uses)
        and is_shared_variable(risks.shared_variable, copying.origin, uses, aliases)
    }
}

// Whether each round of a loop, which makes its copy at node `copied_at`, finds the same collection
// by spelling it again. Appending leaves the elements at their indexes.
spec fn is_same_collection(function: Function, element: Destination, copied_at: Size) -> Bool {
  opaque
  key = element.key else return false

  every name in element.names { name.text != key.text }
    and every index in element.indexes {
      is_same_index(function, index, element.picked_at, copied_at)
    }
    and (element.place is not some(place) or every mutation in mutations_of(function, place.name) {
      if moves_original(mutation, place) and mutation.change is not :extension {
        not may_come_between(function, place.name, mutation.node, element.picked_at, copied_at)
      }
    })
}

pub spec fn may_index(function: Function, copying: Copying) -> Bool {
  copying.origin.is_repeatable
    and copying.origin.destination is some(element)
    and is_same_collection(function, element, copying.node)
}

// Whether a loop's repair spells its collection again just if that's safe.
pub spec fn is_indexing_right(indexing: Indexing?, copying: Copying, function: Function) -> Bool {
  match indexing {
    some(by_index) =>
      copying.origin.range == by_index.range and by_index.can_index == may_index(function, copying)
    none => copying.origin.range is none
  }
}

// Whether a write may follow the substitution at `node`, while the variable is the same copy.
pub spec fn may_write_after(function: Function, copied_at: Size, node: Size, write: Write) -> Bool {
  opaque
  write.node != node
    and order_of(function, copied_at, write.statement.last_node, [copied_at]).has_between(node)
}

// Whether the variable has a substitution that isn't one of `writes`, or that another may follow.
pub spec fn is_substituted(function: Function, copying: Copying, writes: [Write]) -> Bool {
  copying.number < function.variables.size
    and any node in function.variables[copying.number].substitutions {
      every write in writes { write.node != node }
        or any write in writes { may_write_after(function, copying.node, node, write) }
    }
}
