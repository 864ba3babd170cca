// Finds the lost writes in a function, and the copies that they landed on.
import ./callees { Effects }
import ./closures
import ./facts { Event, Function, Position, Variable }
import ./field_path { is_shared, spell }
import ./finding_rules as rules { Binding, has_binding, is_true_to, binding_of }
import ./history { Flow, History }
import ./repairs { Copying }
import ./stores { Judge, Renaming, Write }
import ./write_rules { Subject, is_copy_at }

// `target` is what was written to, such as `t.Fuel`.
pub data LostWrite { at: Position, target: Text, site: Write }

// The lost writes to one variable.
pub data Finding {
  writes: List<LostWrite>,
  copyings: List<Copying>,        // each place where it may have become the copy that lost them
  outer_copyings: List<Copying>,  // the same for its originals, if they're in copies too
}

pub fn Finding.suggests_pointer_receiver(self) -> Bool {
  (@copyings + @outer_copyings).any(copying => copying.repair() is :pointer_receiver)
}

// The work on one function.
type Search { function: read Function, flow: read Flow, effects: read Effects }
  claim @flow.next == @function.next

spec fn Search.subject(self, variable: Variable) -> Subject {
  Subject { function: @function, variable, effects: @effects }
}

spec fn Search.is_history_of(self, history: History, variable: Variable) -> Bool {
  history.flow.next == @function.next
    and @effects.are_nodes_of(history.nodes, variable.events)
    and history.nodes.map(node => node.binds) == write_rules.bindings(@function, variable)
}

fn Search.position_of(self, event: Event) -> Position {
  Position { file: @function.at.file, line: event.line, column: event.column }
}

fn Search.history_of(self, variable: Variable) -> History {
  claim @is_history_of(result, variable)

  History(@flow, @effects.nodes_of(@function, variable))
}

// What the event writes to, if that's lost.
fn Search.lost_target(self, variable: Variable, history: History, event: Event) -> Text? {
  proved require @is_history_of(history, variable), variable.events.has(event)

  claim (result is not none)
    == any write in @effects.made_by(event) { @subject(variable).is_lost(event, write) }
  claim if result is some(target) and event.action is :access(_, text) { target == text }

  lost = history.nodes[event.node].accesses.filter(access => history.is_lost(event.node, access))
  if lost.is_empty() { return none }

  match event.action {
    :bind(_) => panic("a binding has no accesses")
    :access(_, target) => target
    :call(call) => {
      targets = Set.of(lost.map(access => spell(variable.name, access.path))).keys()
      "{targets.join(", ")} in the call to {call.text}"
    }
  }
}

// The places where the variable may have become the copy that it is at a node.
fn Search.copyings_before(self, number: Size, history: History, node: Size) -> List<Copying> {
  proved require number < @function.variables.size,
    @is_history_of(history, @function.variables[number])

  claim result.is_empty() == not any binding in @function.variables[number].events {
    is_copy_at(@function, @function.variables[number], binding, node)
  }

  claim every copying in result { is_true_to(copying, @function) }
  claim every binding: Binding {
    has_binding(result, binding) == binding.reaches(@function, number, node)
  }

  variable = @function.variables[number]
  bindings = history.bindings(node)
  var copyings = List<Copying>()
  for at, event in variable.events {
    invariant every done in variable.events[..at] {
      if bindings[done.node] and done.action is :bind(some(made)) {
        has_binding(copyings, Binding { number, node: done.node, origin: made })
      }
    }

    if bindings[event.node] and event.action is :bind(some(origin)) {
      copyings.push(Copying {
        at: @position_of(event),
        node: event.node,
        function: @function.at,
        variable: variable.name,
        number,
        type_name: variable.type_name,
        origin,
        is_only_value: variable.events.count(other => other.action is :bind(_)) == 1,
        is_of_whole_copy: origin.taken_from is some(link)
          and link.path.is_empty()
          and @function.variables[link.variable].may_be_copy(),
        whole_uses: variable.whole_uses,
      })
    }
  }

  copyings
}

// A repair only gets a write as far as the original, so this follows originals out through any
// copies that they're in, as `t.Tires[i]` is in `t`. The result begins with `inner`.
fn Search.with_outer_copyings(self, inner: [Copying]) -> List<Copying> {
  claim inner.is_prefix_of(result) and rules.has_outer_copyings(result, inner, @function)
  claim every copying in result { inner.has(copying) or is_true_to(copying, @function) }

  var found = copy inner, done = 0
  prove every copying in inner {
    binding_of(copying).is_within(@function, binding_of(copying))
  } by {
    rules.is_within_itself(@function, binding_of(copying))
  }

  while done < found.size {
    invariant done <= found.size and inner.is_prefix_of(found)
    invariant every copying in found { inner.has(copying) or is_true_to(copying, @function) }
    invariant every outer in found {
      any copying in inner { binding_of(copying).is_within(@function, binding_of(outer)) }
    }

    invariant every copying in found[..done] {
      every next: Binding {
        if binding_of(copying).is_taken_from(@function, next) { has_binding(found, next) }
      }
    }

    sources = @sources_of(found[done])
    prove every outer in sources {
      any copying in inner { binding_of(copying).is_within(@function, binding_of(outer)) }
    } by {
      prove every copying in inner {
        if binding_of(copying).is_within(@function, binding_of(found[done])) {
          binding_of(copying).is_within(@function, binding_of(outer))
        }
      } by {
        rules.is_within_next(
          @function,
          binding_of(copying),
          binding_of(found[done]),
          binding_of(outer),
        )
      }
    }

    spec before = found
    add_new(edit found, sources)
    prove every next: Binding {
      has_binding(found, next) == (has_binding(before, next) or has_binding(sources, next))
    }

    prove found[..done + 1] == before[..done] + [before[done]]
    done += 1
  }

  prove every copying in inner {
    every binding: Binding {
      if binding_of(copying).is_within(@function, binding) { has_binding(found, binding) }
    }
  } by {
    rules.has_all_around(@function, found, binding_of(copying), binding)
  }

  found
}

fn add_new(edit found: List<Copying>, more: [Copying]) {
  claim (old found).is_prefix_of(found)
  claim every copying: Copying {
    found.has(copying) == ((old found).has(copying) or more.has(copying))
  }

  for copying in more { _ = found.push_unique(copying) }
}

// The places where the variable that holds the original may have become a copy.
fn Search.sources_of(self, inner: Copying) -> List<Copying> {
  claim every copying in result { is_true_to(copying, @function) }
  claim every binding: Binding {
    has_binding(result, binding) == binding_of(inner).is_taken_from(@function, binding)
  }

  link = inner.origin.taken_from else return []
  outer = @function.variables[link.variable]
  if is_shared(link.path) or not outer.may_be_copy() { return [] }
  @copyings_before(link.variable, @history_of(outer), link.node)
}

// The reported writes that each copying reaches, by its node.
type Reached = Map<Size, List<Write>>

// The lost writes to one variable, and the copies that they land on.
type Losses { writes: List<LostWrite> = [], copyings: List<Copying> = [], reached: Reached = Map() }

spec fn Losses.has_each_key(self) -> Bool {
  every node: Size {
    @reached.has(node) == any copying in @copyings { copying.node == node }
  }
}

fn Losses.add(edit self, take write: LostWrite, before: [Copying]) {
  proved require @has_each_key()

  claim @writes == old @writes + [old write] and @has_each_key()
  claim (old @copyings).is_prefix_of(@copyings)
  claim every copying in @copyings { (old @copyings).has(copying) or before.has(copying) }
  claim every copying in before { @reached.has(copying.node) }

  for copying in before {
    if not @reached.has(copying.node) { @copyings.push(copying) }
    @reached.get_or_insert(copying.node, []).push(write.site)
  }

  @writes.push(write)
}

fn Search.losses_of(self, number: Size) -> Losses {
  claim rules.are_writes_of(
    result.writes,
    @subject(@function.variables[number]),
    @function.variables[number].events,
  )
  claim rules.are_copyings_for(result.copyings, result.writes, @function, number)

  variable = @function.variables[number]
  history = @history_of(variable)
  var losses = Losses {}
  for at, event in variable.events {
    invariant rules.are_writes_of(losses.writes, @subject(variable), variable.events[..at])
    invariant rules.are_copyings_for(losses.copyings, losses.writes, @function, number)
    invariant losses.has_each_key()

    target = @lost_target(variable, history, event) else continue
    before = @copyings_before(number, history, event.node)
    if before.is_empty() { continue }  // A fresh value has no original that was meant.
    statement = event.statement else panic("a write is in a statement")
    site = Write { node: event.node, statement }
    losses.add(LostWrite { at: @position_of(event), target, site }, before)
  }

  losses.writes.sort_by(write => write.at)
  losses.copyings.sort_by(copying => copying.at)
  losses
}

// Adds the writes that a copy only reaches because a closure runs out of order.
fn Search.add_overtaken(self, edit reached: Reached, writes: [LostWrite], declared: Size) {
  for write in writes {
    last = write.site.statement.last_node
    overtakes = closures.out_of_order(@function.closures, @flow, declared, last, [declared])
    for node, edit found in reached {
      if overtakes[node] { _ = found.push_unique(write.site) }
    }
  }
}

// An outer copy reaches the writes that the copies taken from it do. It may have lost writes of its
// own too, if the variable is later given a copy of itself, as by `u := t; t = u`.
fn Search.reached_by_all(self, inner: [Copying], own: Reached) -> Reached {
  var reached = Map<Size, List<Write>>()
  for copying in inner {
    for outer in @with_outer_copyings([copying]) {
      reached.get_or_insert(outer.node, []).extend(own[copying.node])
    }
  }

  reached
}

fn judge_repairs(judge: Judge, edit report: List<Copying>, reached: Reached) {
  claim report.size == (old report).size
  claim every at, copying in report {
    copying == Copying {
      ..(old report)[at],
      is_store_safe: copying.is_store_safe,
      is_index_safe: copying.is_index_safe,
      is_redeclared: copying.is_redeclared,
    }
  }

  renaming = Renaming(report)
  for edit copying in report {
    if copying.repair() is :store_back {
      copying.is_store_safe = judge.is_safe(copying, reached[copying.node], renaming)
    }

    if copying.repair() is :take_address and copying.origin.range is not none {
      copying.is_index_safe = judge.can_index(copying)
      copying.is_redeclared = judge.is_redeclared(copying, renaming)
    }
  }
}

fn Search.finding_for(self, judge: Judge, number: Size) -> Finding? {
  claim (result is not none) == rules.needs_finding(@function, @effects, number)
  claim if result is some(finding) { rules.is_finding(finding, @function, @effects, number) }

  variable = @function.variables[number]
  if not variable.may_be_copy() { return none }

  var losses = @losses_of(number)
  if losses.writes.is_empty() { return none }
  if losses.copyings.size > 1 {
    @add_overtaken(edit losses.reached, losses.writes, variable.events[0].node)
  }

  var report = @with_outer_copyings(losses.copyings)
  judge_repairs(judge, edit report, @reached_by_all(losses.copyings, losses.reached))
  outer_copyings = report.split_off(losses.copyings.size)
  Finding { writes: take losses.writes, copyings: report, outer_copyings }
}

fn findings_of(function: Function, effects: Effects) -> List<Finding> {
  claim every finding in result {
    any number: Size { rules.is_finding(finding, function, effects, number) }
  }

  claim every number: Size {
    if rules.needs_finding(function, effects, number) {
      any finding in result { rules.is_finding(finding, function, effects, number) }
    }
  }

  flow = Flow(function.next)
  judge = Judge(function, flow)
  search = Search { function, flow, effects }
  var findings = List<Finding>()
  for number in 0..function.variables.size {
    if search.finding_for(judge, number) is some(finding) { findings.push(finding) }
  }

  findings
}

// Calls are followed into all of the functions, but only those in `files` are reported on.
pub fn findings_in(functions: Map<Position, Function>, files: Set<Text>) -> List<Finding> {
  // Every finding is the right one for some variable.
  claim every finding in result {
    any at, function in functions {
      files.has(at.file) and any number: Size {
        rules.is_finding(finding, function, callees.follow(functions, files), number)
      }
    }
  }

  // Every variable that loses a write has its finding.
  claim every at, function in functions {
    every number: Size {
      if files.has(at.file)
          and rules.needs_finding(function, callees.follow(functions, files), number) {
        any finding in result {
          rules.is_finding(finding, function, callees.follow(functions, files), number)
        }
      }
    }
  }

  effects = callees.follow(functions, files)
  var findings = List<Finding>()
  for at, function in functions {
    if files.has(at.file) { findings.append(findings_of(function, effects)) }
  }

  findings
}
