// Works out what a call does to a variable whose address it's given, from the callee's own code.
import ./facts { Call, Event, Function, Position, Variable }
import ./field_path { is_shared, own_part }
import ./history { Access, Flow, History, Node }

// All that can be said of code that isn't followed.
const unknown_effects: List<Access> = [Access { use: :address, path: [] }]

// What some calls do to the variables whose addresses they're given.
pub type Effects { of_calls: Map<Call, List<Access>> = Map() }

// The accesses that an event makes, itself or by a call.
pub spec fn Effects.made_by(self, event: Event) -> [Access] {
  match event.action {
    :bind(_) => []
    :access(access, _) => [access]
    :call(call) => @of_calls.get(call) else []
  }
}

// Whether each of the events has a node that does just what it does, and the others do nothing.
pub spec fn Effects.are_nodes_of(self, nodes: [Node], events: [Event]) -> Bool {
  every event in events {
    event.node < nodes.size
      and nodes[event.node].is_delayed == event.is_delayed
      and nodes[event.node].binds == (event.action is :bind(_))
      and nodes[event.node].accesses == @made_by(event)
  }
    and every at, node in nodes {
      node.accesses.is_empty() and not node.binds or any event in events { event.node == at }
    }
}

// What each of a function's nodes does to one of its variables.
pub fn Effects.nodes_of(self, function: Function, variable: Variable) -> List<Node> {
  require every at in 1..variable.events.size {
    variable.events[at - 1].node < variable.events[at].node
  }

  claim result.size == function.next.size and @are_nodes_of(result, variable.events)

  var nodes = List.filled(function.next.size, Node {})
  for at, event in variable.events {
    invariant every done in variable.events[..at] { done.node <= variable.events[at - 1].node }

    nodes[event.node] = Node {
      is_delayed: event.is_delayed,
      binds: event.action is :bind(_),
      accesses: match event.action {
        :bind(_) => []
        :access(access, _) => [access]
        :call(call) => @of_calls.get(call) else panic("the variable's calls were followed")
      },
    }
  }

  nodes
}

// The functions that can be followed, and what each is known to do through a pointer parameter.
type Callees {
  functions: read Map<Position, Function>,
  known: Map<(Position, Size), List<Access>> = Map(),
}

// Follows each call in these files that's given the address of what may be a copy.
pub fn follow(functions: Map<Position, Function>, files: Set<Text>) -> Effects {
  var callees = Callees { functions }, found = Effects {}
  for at, function in functions {
    if not files.has(at.file) { continue }
    for variable in function.variables {
      if variable.may_be_copy() { callees.add_calls(edit found, variable) }
    }
  }

  found
}

fn Callees.add_calls(edit self, edit found: Effects, variable: Variable) {
  for event in variable.events {
    if event.action is :call(call) { found.of_calls[call] = @accesses_of(call) }
  }
}

fn Callees.accesses_of(edit self, call: Call) -> List<Access> {
  @effects(call.callee, call.parameter).map(effect => Access {
    use: if effect.use is :address or call.is_for_effect { effect.use } else { :read },
    path: call.path + effect.path,
  })
}

fn Callees.effects(edit self, callee: Position, parameter: Size) -> List<Access> {
  key = (callee, parameter)
  if @known.get(key) is some(effects) { return effects }

  @known[key] = unknown_effects  // A recursive call gets this.
  function = @functions.get(callee) else return unknown_effects
  target = function.variables.first_where(variable => variable.pointed_to_by == parameter)
    else return unknown_effects

  // A function that ignores its pointer is a stub, or is there to count as a use.
  if target.events.is_empty() { return unknown_effects }

  var inner = Effects {}
  @add_calls(edit inner, target)
  flow = Flow(function.next)
  history = History(flow, inner.nodes_of(function, target))
  var effects = Set<Access>()
  for event in target.events {
    for access in history.nodes[event.node].accesses {
      effects.add(as_caller_sees_it(history, event.node, access))
    }
  }

  @known[key] = effects.keys()
  effects.keys()
}

// A write only stays a write if the callee doesn't read it, which leaves that to the caller.
fn as_caller_sees_it(history: History, at: Size, access: Access) -> Access {
  require at < history.nodes.size

  claim if result.use is :write | :update {
    result == access and not is_shared(access.path) and not history.is_read(at, access.path)
  }

  path = own_part(access.path)
  if history.nodes[at].is_delayed { return Access { use: :address, path } }
  if is_shared(access.path) { return Access { use: :read, path } }
  if access.use is :write | :update and history.is_read(at, path) {
    return Access { use: :read, path }
  }

  access
}
