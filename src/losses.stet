// Finds the lost writes to one variable, and which of them each copy reaches.
import ./closures
import ./copyings { Copying, copyings_before, with_outer_copyings }
import ./facts { Event, Position, Statement, Variable }
import ./field_path { spell }
import ./finding_rules as rules { Binding, binding_of, has_site, lists }
import ./history { History }
import ./search { Search }
import ./write_rules

// A reported write. A store would follow its statement.
pub data Write { node: Size, statement: Statement }

// The nodes at which the writes' statements end.
pub fn last_nodes(writes: [Write]) -> List<Size> {
  claim every write in writes { result.has(write.statement.last_node) }
  claim every last in result {
    any write in writes { write.statement.last_node == last }
  }

  writes.map(write => write.statement.last_node)
}

// `target` is what was written to, such as `t.Fuel`.
pub data LostWrite { at: Position, target: Text, site: Write }

// What the event writes to, if that's lost.
fn lost_target(search: Search, variable: Variable, history: History, event: Event) -> Text? {
  proved require search.is_history_of(history, variable), variable.events.has(event)

  claim (result is not none)
    == any write in search.effects.made_by(event) { search.subject(variable).is_lost(event, write) }
  claim if result is some(target) and event.action is :access(_, text) { target == text }

  lost = history.nodes[event.node].accesses.filter(access => history.is_lost(event.node, access))
  if lost.is_empty() { return none }

  match event.action {
    :bind(_) => panic("a binding has no accesses")
    :hand_over(_) => panic("a call can't write to what it's handed by value")
    :access(_, target) => target
    :call(call) => {
      targets = Set.of(lost.map(access => spell(variable.name, access.path))).keys()
      "{targets.join(", ")} in the call to {call.text}"
    }
  }
}

// The reported writes that each copying reaches, by its node.
pub type Reached = Map<Size, List<Write>>

// The lost writes to one variable, and the copies that they land on.
pub data Losses {
  writes: List<LostWrite> = [],
  copyings: List<Copying> = [],
  reached: Reached = Map(),
}

spec fn Losses.has_each_key(self) -> Bool {
  every node: Size {
    @reached.has(node) == any copying in @copyings { copying.node == node }
  }
}

fn Losses.add(edit self, take write: LostWrite, before: [Copying]) {
  proved require @has_each_key()

  claim @writes == old @writes + [old write] and @has_each_key()
  claim (old @copyings).is_prefix_of(@copyings)
  claim every copying in @copyings { (old @copyings).has(copying) or before.has(copying) }
  claim every copying in before { @reached.has(copying.node) }
  claim every node: Size, site: Write {
    lists(@reached, node, site)
      == (lists(old @reached, node, site)
        or site == (old write).site and any copying in before { copying.node == node })
  }

  for copying in before {
    if not @reached.has(copying.node) { @copyings.push(copying) }
    @reached.get_or_insert(copying.node, []).push(write.site)
  }

  @writes.push(write)
}

// Whether the write may land on an unmarked copy that's made at `made`, of this variable.
spec fn is_copy_at(search: Search, number: Size, made: Size, write: Write) -> Bool {
  opaque
  any binding: Binding {
    binding.node == made
      and binding.reaches(search.function, number, :unmarked, write.node, write.statement.last_node)
  }
}

// Whether each copy is listed with just the writes that it counts at, and each write has a copy.
spec fn lists_counted_writes(search: Search, losses: Losses, number: Size) -> Bool {
  every node: Size, site: Write {
    lists(losses.reached, node, site)
      == (has_site(losses.writes, site) and is_copy_at(search, number, node, site))
  }
    and every write in losses.writes {
      any node: Size { is_copy_at(search, number, node, write.site) }
    }
}

fn counted_losses(search: Search, number: Size) -> Losses {
  claim rules.are_writes_of(
    result.writes,
    search.subject(search.function.variables[number]),
    search.function.variables[number].events,
  )
  claim rules.are_copyings_for(result.copyings, result.writes, search.function, number)
  claim result.has_each_key() and lists_counted_writes(search, result, number)

  variable = search.function.variables[number]
  history = search.history_of(variable)
  var losses = Losses {}
  for at, event in variable.events {
    invariant rules.are_writes_of(losses.writes, search.subject(variable), variable.events[..at])
    invariant rules.are_copyings_for(losses.copyings, losses.writes, search.function, number)
    invariant losses.has_each_key() and lists_counted_writes(search, losses, number)

    target = lost_target(search, variable, history, event) else continue
    statement = event.statement else panic("a write is in a statement")
    before = copyings_before(search, number, history, :unmarked, event.node, statement.last_node)
    if before.is_empty() { continue }  // No original was meant, if it's a fresh value or marked.
    site = Write { node: event.node, statement }
    prove every copying in before {
      binding_of(copying)
        .reaches(search.function, number, :unmarked, event.node, statement.last_node)
    }

    prove every node: Size {
      is_copy_at(search, number, node, site) == any copying in before { copying.node == node }
    }

    prove is_copy_at(search, number, before[0].node, site)
    losses.add(LostWrite { at: search.position_of(event), target, site }, before)
  }

  losses.writes.sort_by(write => write.at)
  losses.copyings.sort_by(copying => copying.at)
  losses
}

// Adds the writes that a copy only reaches because a closure runs out of order.
fn add_overtaken(search: Search, edit reached: Reached, writes: [LostWrite], declared: Size) {
  claim every node: Size { reached.has(node) == (old reached).has(node) }
  claim every node: Size, site: Write {
    lists(reached, node, site)
      == (lists(old reached, node, site)
        or reached.has(node)
          and has_site(writes, site)
          and write_rules.may_overtake(search.function, declared, node, site.statement.last_node))
  }

  for write in writes {
    last = write.site.statement.last_node
    overtakes =
      closures.out_of_order(search.function.closures, search.flow, declared, [last], [declared])
    add_to_marked(edit reached, overtakes, write.site)
  }
}

fn add_to_marked(edit reached: Reached, marks: [Bool], write: Write) {
  claim every node: Size { reached.has(node) == (old reached).has(node) }
  claim every node, _ in reached { node < marks.size }
  claim every node: Size, site: Write {
    lists(reached, node, site)
      == (lists(old reached, node, site) or site == write and reached.has(node) and marks[node])
  }

  for node, edit found in reached {
    if marks[node] { _ = found.push_unique(write) }
  }
}

// The losses, with each copy reaching all the writes that may land on it.
pub fn losses_of(search: Search, number: Size) -> Losses {
  claim rules.are_writes_of(
    result.writes,
    search.subject(search.function.variables[number]),
    search.function.variables[number].events,
  )
  claim rules.are_copyings_for(result.copyings, result.writes, search.function, number)
  claim every copying in result.copyings {
    every site: Write {
      lists(result.reached, copying.node, site)
        == (has_site(result.writes, site)
          and rules.lands_on(search.function, number, copying.node, site))
    }
  }

  var losses = counted_losses(search, number)
  variable = search.function.variables[number]

  // So far each copy has all the writes that it reaches in order, and none that it can't reach.
  prove every copying in losses.copyings {
    every site: Write {
      if is_copy_at(search, number, copying.node, site) {
        rules.lands_on(search.function, number, copying.node, site)
      } else {
        not write_rules.leads(search.function, variable, copying.node, site.node)
      }
    }
  }

  // A lone copy reaches all of the writes already.
  if losses.copyings.size > 1 {
    add_overtaken(search, edit losses.reached, losses.writes, variable.events[0].node)
  } else {
    prove every write in losses.writes {
      any node: Size { lists(losses.reached, node, write.site) }
    }
  }

  losses
}

// An outer copy reaches the writes that the copies taken from it do. It may have lost writes of its
// own too, if the variable is later given a copy of itself, as by `u := t; t = u`.
pub fn reached_by_all(search: Search, inner: [Copying], own: Reached) -> Reached {
  claim every node: Size, site: Write {
    lists(result, node, site) == any copying in inner {
      lists(own, copying.node, site) and binding_of(copying).is_within_node(search.function, node)
    }
  }

  var reached = Map<Size, List<Write>>()
  for at, copying in inner {
    invariant every node: Size, site: Write {
      lists(reached, node, site) == any done in inner[..at] {
        lists(own, done.node, site) and binding_of(done).is_within_node(search.function, node)
      }
    }

    around = with_outer_copyings(search, [copying])
    add_to_each(edit reached, around, own[copying.node])
  }

  reached
}

fn add_to_each(edit reached: Reached, copyings: [Copying], writes: [Write]) {
  claim every node: Size, site: Write {
    lists(reached, node, site)
      == (lists(old reached, node, site)
        or writes.has(site) and any copying in copyings { copying.node == node })
  }

  for copying in copyings { reached.get_or_insert(copying.node, []).extend(writes) }
}
