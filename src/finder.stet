// Finds the lost writes in a function, and the copies that they landed on.
import ./facts { Event, Function, Origin, Position, Variable }
import ./history { Flow, History, Node }

// `target` is what was written to, such as `t.Fuel`.
pub data LostWrite { at: Position, target: Text }

pub data Copying { at: Position, origin: Origin }

// The lost writes to one variable, and each place where it may have become the copy that lost them.
pub data Finding { variable: Text, writes: List<LostWrite>, copyings: List<Copying> }

fn position_of(function: Function, event: Event) -> Position {
  Position { file: function.at.file, line: event.line, column: event.column }
}

fn nodes_of(function: Function, variable: Variable) -> List<Node> {
  var nodes = List.filled(function.next.size, Node {})
  for event in variable.events {
    edit node = nodes[event.node]
    node.is_delayed = event.is_delayed
    match event.action {
      :bind(_) => node.binds = true
      :access(access, _) => node.accesses = [access]
    }
  }

  nodes
}

// What the event writes to, if that's lost.
fn lost_target(history: History, event: Event) -> Text? {
  match event.action {
    :bind(_) => none
    :access(access, target) => if history.is_lost(event.node, access) { target } else { none }
  }
}

// The places where the variable may have become the copy that it is at a node.
fn copyings_before(
  function: Function,
  variable: Variable,
  history: History,
  node: Size,
) -> List<Copying> {
  bindings = history.bindings(node)
  var copyings = List<Copying>()
  for event in variable.events {
    if bindings[event.node] and event.action is :bind(some(origin)) {
      copyings.push(Copying { at: position_of(function, event), origin })
    }
  }

  copyings
}

fn finding_for(function: Function, flow: Flow, variable: Variable) -> Finding? {
  if not variable.events.any(event => event.action is :bind(some(_))) { return none }

  history = History(flow, nodes_of(function, variable))
  var finding = Finding { variable: variable.name, writes: [], copyings: [] }
  for event in variable.events {
    target = lost_target(history, event) else continue
    copyings = copyings_before(function, variable, history, event.node)
    if copyings.is_empty() { continue }  // A fresh value has no original that was meant.
    finding.writes.push(LostWrite { at: position_of(function, event), target })
    for copying in copyings { _ = finding.copyings.push_unique(copying) }
  }

  if finding.writes.is_empty() { return none }
  finding.writes.sort_by(write => write.at)
  finding.copyings.sort_by(copying => copying.at)
  finding
}

pub fn findings_in(function: Function) -> List<Finding> {
  flow = Flow(function.next)
  function.variables.filter_map(variable => finding_for(function, flow, variable))
}
