// When a store is safe, as NOTES.md has it. Only claims use this, and stores.stet is proved to
// agree.
import ./copyings { Copying }
import ./facts { Destination, Function, Name, Place, Span }
import ./losses { Write }
import ./mutation_rules {
  is_same_index, is_same_original, may_be_overwritten, may_come_between, mutations_of,
  replaces_variable,
}
import ./repairs { Plan, StoreVerdict }
import ./stores { Renaming }

// Whether `renaming` has just the names that the report's repairs declare, and those that they
// drop.
pub spec fn is_renaming_of(renaming: Renaming, report: [Plan]) -> Bool {
  every name: Name {
    renaming.keys.has(name) == any plan in report { declares(plan.copying, name) }
      and renaming.dropped.has(name) == any plan in report { drops(plan, name) }
  }
}

pub spec fn declares(copying: Copying, name: Name) -> Bool {
  copying.origin.is_repeatable and copying.origin.destination is some(store) and store.key == name
}

pub spec fn drops(plan: Plan, name: Name) -> Bool {
  plan.choice is :drop_copy
    and plan.copying.origin.destination is some(store)
    and store.variable == name
}

spec fn is_in_scope(name: Name, statement: Span) -> Bool {
  name.block.from <= statement.from and name.start <= statement.to and statement.to <= name.block.to
}

// Whether the name, written after a statement, would still mean this declaration.
pub spec fn is_visible(
  function: Function,
  name: Name,
  statement: Span,
  keys: [Name],
  dropped: [Name],
) -> Bool {
  is_in_scope(name, statement) and every other: Name {
    if keys.has(other) or function.names.has(other) and not dropped.has(other) {
      other.text != name.text
        or other.block.from <= name.block.from
        or not is_in_scope(other, statement)
    }
  }
}

pub spec fn has_visible_names(
  function: Function,
  store: Destination,
  statement: Span,
  renaming: Renaming,
) -> Bool {
  is_visible(function, store.variable, statement, renaming.keys, renaming.dropped)
    and every name in store.names { is_visible(function, name, statement, renaming.keys, []) }
    and (store.key is not some(key) or is_visible(function, key, statement, renaming.keys, []))
}

pub spec fn is_same_copy(function: Function, variable: Name, since: Size, write: Write) -> Bool {
  every mutation in mutations_of(function, variable) {
    if replaces_variable(mutation) and mutation.node != write.node {
      not may_come_between(function, variable, mutation.node, since, write.statement.last_node)
    }
  }
}

// Whether the copy that's made at node `copied_at` can be stored straight after a write.
pub spec fn is_safe_after(
  function: Function,
  store: Destination,
  copied_at: Size,
  write: Write,
  renaming: Renaming,
) -> Bool {
  opaque
  last = write.statement.last_node
  write.statement.has_room
    and has_visible_names(function, store, write.statement.span, renaming)
    and is_same_copy(function, store.variable, copied_at, write)
    and (store.key is not some(name)
      or is_same_index(function, Place { name, path: [] }, copied_at, last))
    and (store.place is not some(original)
      or is_same_original(function, original, store.picked_at, last))
    and every index in store.indexes { is_same_index(function, index, store.picked_at, last) }
}

// Whether a store has its warning just if the original may be overwritten before one of `writes`,
// and is otherwise spelled out just if it's safe after them all.
pub spec fn is_verdict_right(
  verdict: StoreVerdict,
  copying: Copying,
  writes: [Write],
  function: Function,
  renaming: Renaming,
) -> Bool {
  may_undo_change = any write in writes {
    may_be_overwritten(function, copying.origin, :any_part, copying.node, write)
  }

  is_safe = copying.origin.is_repeatable
    and copying.origin.destination is some(store)
    and every write in writes {
      is_safe_after(function, store, copying.node, write, renaming)
    }

  (verdict is :may_undo_change) == may_undo_change
    and (verdict is :safe) == (not may_undo_change and is_safe)
}
