// Works out what a call does to a variable that it's given, from the callee's own code.
import ./call_rules as rules
import ./elements
import ./facts { Call, Event, Function, Handover, Nodes, Position, Variable }
import ./field_path { Step, is_shared, overlap, own_part }
import ./history { Access, Flow, History, Node }
import ./readers { Readers }

// All that can be said of code that isn't followed.
const unknown_effects: List<Access> = [Access { use: :address, path: [] }]

// What some calls do to the variables that they're given.
pub type Effects {
  of_calls: Map<Call, List<Access>> = Map(),
  of_handovers: Map<Handover, List<Access>> = Map(),
}

// The accesses that an event makes, itself or by a call.
pub spec fn Effects.made_by(self, event: Event) -> [Access] {
  match event.action {
    :bind(_) => []
    :access(access, _) => [access]
    :call(call) => @of_calls.get(call) else []
    :hand_over(handover) => @of_handovers.get(handover) else []
  }
}

// Whether each of the events has a node that does just what it does, and the others do nothing.
pub spec fn Effects.are_nodes_of(self, nodes: [Node], events: [Event]) -> Bool {
  every event in events {
    event.node < nodes.size
      and nodes[event.node].is_delayed == event.is_delayed
      and nodes[event.node].binds == (event.action is :bind(_))
      and nodes[event.node].accesses == @made_by(event)
  }
    and every at, node in nodes {
      node.accesses.is_empty() and not node.binds or any event in events { event.node == at }
    }
}

// Whether it has the handover, with all that the function may read, at any depth.
pub spec fn Effects.has_reads_of(
  self,
  functions: Map<Position, Function>,
  handover: Handover,
) -> Bool {
  @of_handovers.get(handover) is some(accesses)
    and rules.are_reads_of(accesses, functions, handover)
}

// Whether the event lets code that isn't followed have the address of a part of its variable.
pub fn Effects.exposes(self, event: Event) -> Bool {
  match event.action {
    :bind(_) | :hand_over(_) => false
    :access(access, _) => is_exposure(access)
    :call(call) => @of_calls[call].any(access => is_exposure(access))
  }
}

fn is_exposure(access: Access) -> Bool { access.use is :address and not is_shared(access.path) }

// What each of a function's nodes does to one of its variables.
pub fn Effects.nodes_of(self, function: Function, variable: Variable) -> List<Node> {
  require every at in 1..variable.events.size {
    variable.events[at - 1].node < variable.events[at].node
  }

  claim result.size == function.next.size and @are_nodes_of(result, variable.events)

  var nodes = List.filled(function.next.size, Node {})
  for at, event in variable.events {
    invariant every done in variable.events[..at] { done.node <= variable.events[at - 1].node }

    nodes[event.node] = Node {
      is_delayed: event.is_delayed,
      binds: event.action is :bind(_),
      accesses: match event.action {
        :bind(_) => []
        :access(access, _) => [access]
        :call(call) => @of_calls.get(call) else panic("the variable's calls were followed")
        :hand_over(handover) => @of_handovers.get(handover) else panic("so were these")
      },
    }
  }

  nodes
}

// The functions that can be followed, and what each is known to do through a pointer parameter.
// That depends on whether it points into an element's copy.
type Callees {
  functions: read Map<Position, Function>,
  readers: Readers,
  known: Map<(Position, Size, Bool), List<Access>> = Map(),
}

// Follows each call in these files that's given what may be a copy, or its address.
pub fn follow(functions: Map<Position, Function>, files: Set<Text>) -> Effects {
  claim every at, function in functions {
    every variable in function.variables {
      every event in variable.events {
        if files.has(at.file) and variable.may_be_copy() and event.action is :hand_over(handover) {
          result.has_reads_of(functions, handover)
        }
      }
    }
  }

  var callees = Callees { functions, readers: Readers(functions) }, found = Effects {}
  for at, function in functions {
    if not files.has(at.file) { continue }
    for variable in function.variables {
      if not variable.may_be_copy() { continue }
      on_elements = elements.calls_on(function, variable)
      callees.add_calls(edit found, variable, node => on_elements.has(node))
    }
  }

  found
}

fn Callees.add_calls(
  edit self,
  edit found: Effects,
  variable: Variable,
  is_element_at: fn(Size) -> Bool,
) {
  claim @readers.functions == old @readers.functions
  claim every handover: Handover {
    if (old found).has_reads_of(@readers.functions, handover) or any event in variable.events {
      event.action is :hand_over(given) and given == handover
    } {
      found.has_reads_of(@readers.functions, handover)
    }
  }

  for event in variable.events {
    if event.action is :call(call) {
      found.of_calls[call] = @accesses_of(call, variable, is_element_at(event.node))
    }

    if event.action is :hand_over(handover) { found.of_handovers[handover] = @reads_of(handover) }
  }
}

fn Callees.reads_of(edit self, handover: Handover) -> List<Access> {
  claim @readers.functions == old @readers.functions
  claim rules.are_reads_of(result, @readers.functions, handover)

  @readers.read_by(:hand_over(handover)).map(path => Access { use: :read, path })
}

// The parts of a variable that count as read by some nodes of an expression.
fn Callees.read_during(
  edit self,
  stretches: [Nodes],
  variable: Variable,
  is_element: Bool,
) -> List<List<Step>> {
  claim @readers.functions == old @readers.functions

  var paths = List<List<Step>>()
  for nodes in stretches {
    first = variable.events.partition_point(event => event.node < nodes.from)
    for event in variable.events[first..] {
      if event.node >= nodes.to { break }
      if event.action is :access(_, _) and not is_element { return [[]] }
      if event.action is not :call(_) { paths.append(@readers.read_by(event.action)) }
    }
  }

  paths
}

// A write that isn't to be reported counts as a read.
fn Callees.accesses_of(
  edit self,
  call: Call,
  variable: Variable,
  is_element: Bool,
) -> List<Access> {
  claim @readers.functions == old @readers.functions

  already_read = @read_during(call.preceding, variable, is_element)
  may_be_trial = not call.is_for_effect and not is_element
  @effects(call.callee, call.parameter, is_element).map(effect => {
    path = call.path + effect.path
    is_excused = may_be_trial or already_read.any(other => overlap(other, path))
    Access { use: if is_excused and effect.use is not :address { :read } else { effect.use }, path }
  })
}

fn Callees.effects(edit self, callee: Position, parameter: Size, is_element: Bool) -> List<Access> {
  claim @readers.functions == old @readers.functions

  key = (callee, parameter, is_element)
  if @known.get(key) is some(effects) { return effects }

  @known[key] = unknown_effects  // A recursive call gets this.
  function = @functions.get(callee) else return unknown_effects
  target = readers.received(function, parameter) else return unknown_effects

  var inner = Effects {}
  @add_calls(edit inner, target, _ => is_element)
  flow = Flow(function.next)
  history = History(flow, inner.nodes_of(function, target))
  var effects = Set<Access>()
  for event in target.events {
    for access in history.nodes[event.node].accesses {
      effects.add(as_caller_sees_it(history, event.node, access))
    }
  }

  @known[key] = effects.keys()
  effects.keys()
}

// A write only stays a write if the callee doesn't read it, which leaves that to the caller.
fn as_caller_sees_it(history: History, at: Size, access: Access) -> Access {
  require at < history.nodes.size

  claim if result.use is :write | :update {
    result == access and not is_shared(access.path) and not history.is_read(at, access.path)
  }

  path = own_part(access.path)
  if history.nodes[at].is_delayed { return Access { use: :address, path } }
  if is_shared(access.path) { return Access { use: :read, path } }
  if access.use is :write | :update and history.is_read(at, path) {
    return Access { use: :read, path }
  }

  access
}
