// Finds the lost writes in a function, and the copies that they landed on.
import ./callees { Callees }
import ./closures
import ./facts { Event, Function, Position, Variable }
import ./field_path { is_shared, spell }
import ./history { Flow, History }
import ./repairs { Copying }
import ./stores { Judge, Renaming, Write }

// `target` is what was written to, such as `t.Fuel`.
pub data LostWrite { at: Position, target: Text }

// The lost writes to one variable.
pub data Finding {
  writes: List<LostWrite>,
  copyings: List<Copying>,        // each place where it may have become the copy that lost them
  outer_copyings: List<Copying>,  // the same for its originals, if they're in copies too
}

pub fn Finding.suggests_pointer_receiver(self) -> Bool {
  (@copyings + @outer_copyings).any(copying => copying.repair() is :pointer_receiver)
}

fn position_of(function: Function, event: Event) -> Position {
  Position { file: function.at.file, line: event.line, column: event.column }
}

// What the event writes to, if that's lost.
fn lost_target(variable: Variable, history: History, event: Event) -> Text? {
  lost = history.nodes[event.node].accesses.filter(access => history.is_lost(event.node, access))
  if lost.is_empty() { return none }

  match event.action {
    :bind(_) => panic("a binding has no accesses")
    :access(_, target) => target
    :call(call) => {
      targets = Set.of(lost.map(access => spell(variable.name, access.path))).keys()
      "{targets.join(", ")} in the call to {call.text}"
    }
  }
}

// The places where the variable may have become the copy that it is at a node.
fn copyings_before(
  function: Function,
  number: Size,
  history: History,
  node: Size,
) -> List<Copying> {
  variable = function.variables[number]
  bindings = history.bindings(node)
  var copyings = List<Copying>()
  for event in variable.events {
    if bindings[event.node] and event.action is :bind(some(origin)) {
      copyings.push(Copying {
        at: position_of(function, event),
        node: event.node,
        function: function.at,
        variable: variable.name,
        number,
        type_name: variable.type_name,
        origin,
        is_only_value: variable.events.count(other => other.action is :bind(_)) == 1,
        is_of_whole_copy: origin.taken_from is some(link)
          and link.path.is_empty()
          and may_be_copy(function.variables[link.variable]),
        whole_uses: variable.whole_uses,
      })
    }
  }

  copyings
}

fn may_be_copy(variable: Variable) -> Bool {
  variable.events.any(event => event.action is :bind(some(_)))
}

// A repair only gets a write as far as the original, so this follows originals out through any
// copies that they're in, as `t.Tires[i]` is in `t`.
fn outer_copyings(
  function: Function,
  flow: Flow,
  inner: [Copying],
  edit callees: Callees,
) -> List<Copying> {
  var found = copy inner, done = 0
  while done < found.size {
    if found[done].origin.taken_from is some(link) and not is_shared(link.path) {
      outer = function.variables[link.variable]
      history = History(flow, callees.nodes_of(function, outer))
      for copying in copyings_before(function, link.variable, history, link.node) {
        _ = found.push_unique(copying)
      }
    }

    done += 1
  }

  found.split_off(inner.size)
}

// The reported writes that each copying reaches, by its node.
type Reached = Map<Size, List<Write>>

// Adds the writes that a copy only reaches because a closure runs out of order.
fn add_overtaken(
  edit reached: Reached,
  writes: [Write],
  function: Function,
  flow: Flow,
  variable: Variable,
) {
  declared = variable.events[0].node
  for write in writes {
    last = write.statement.last_node
    overtakes = closures.out_of_order(function.closures, flow, declared, last, [declared])
    for node, edit found in reached {
      if overtakes[node] { _ = found.push_unique(write) }
    }
  }
}

// An outer copy reaches the writes that the copies taken from it do. It may have lost writes of its
// own too, if the variable is later given a copy of itself, as by `u := t; t = u`.
fn with_outer_copies(
  own: Reached,
  function: Function,
  flow: Flow,
  inner: [Copying],
  edit callees: Callees,
) -> Reached {
  var reached = copy own
  for copying in inner {
    for outer in outer_copyings(function, flow, [copying], edit callees) {
      reached.get_or_insert(outer.node, []).extend(own[copying.node])
    }
  }

  reached
}

fn judge_repairs(judge: Judge, edit copyings: List<Copying>, reached: Reached, renaming: Renaming) {
  for edit copying in copyings {
    if copying.repair() is :store_back {
      copying.is_store_safe = judge.is_safe(copying, reached[copying.node], renaming)
    }

    if copying.repair() is :take_address and copying.origin.range is not none {
      copying.is_index_safe = judge.can_index(copying)
      copying.is_redeclared = judge.is_redeclared(copying, renaming)
    }
  }
}

fn finding_for(
  function: Function,
  flow: Flow,
  judge: Judge,
  number: Size,
  edit callees: Callees,
) -> Finding? {
  variable = function.variables[number]
  if not may_be_copy(variable) { return none }

  history = History(flow, callees.nodes_of(function, variable))
  var writes = List<LostWrite>(), copyings = List<Copying>()
  var sites = List<Write>(), reached = Map<Size, List<Write>>()
  for event in variable.events {
    target = lost_target(variable, history, event) else continue
    before = copyings_before(function, number, history, event.node)
    if before.is_empty() { continue }  // A fresh value has no original that was meant.
    writes.push(LostWrite { at: position_of(function, event), target })
    write = Write {
      node: event.node,
      statement: event.statement else panic("a write is in a statement"),
    }

    sites.push(write)
    for copying in before {
      if not reached.has(copying.node) { copyings.push(copying) }
      reached.get_or_insert(copying.node, []).push(write)
    }
  }

  if writes.is_empty() { return none }
  writes.sort_by(write => write.at)
  copyings.sort_by(copying => copying.at)
  if copyings.size > 1 { add_overtaken(edit reached, sites, function, flow, variable) }
  var outer = outer_copyings(function, flow, copyings, edit callees)
  renaming = Renaming(copyings + outer)
  reached = with_outer_copies(reached, function, flow, copyings, edit callees)
  judge_repairs(judge, edit outer, reached, renaming)
  judge_repairs(judge, edit copyings, reached, renaming)
  Finding { writes, copyings, outer_copyings: outer }
}

pub fn findings_in(function: Function, edit callees: Callees) -> List<Finding> {
  flow = Flow(function.next)
  judge = Judge(function, flow)
  var findings = List<Finding>()
  for number in 0..function.variables.size {
    if finding_for(function, flow, judge, number, edit callees) is some(finding) {
      findings.push(finding)
    }
  }

  findings
}
