// What a call may read, and when it's made on an element's copy, as NOTES.md has it. Only claims
// use this, and readers.stet, callees.stet and elements.stet are proved to agree.
import ./facts { Action, Event, Function, Handover, Position, Variable }
import ./field_path { Step, is_shared, overlap, own_part }
import ./history { Access }
import ./write_rules { Subject }

// Whether an action may read the part of its variable at `path`, by calls no deeper than `depth`.
pub spec fn may_read(
  functions: Map<Position, Function>,
  action: Action,
  path: [Step],
  depth: Int,
) -> Bool {
  decreases (depth, 1)

  match action {
    :bind(_) => false
    :access(access, _) => (access.use is :read | :update | :address or is_shared(access.path))
      and own_part(access.path).is_prefix_of(path)
    :call(call) => call.path.is_prefix_of(path)
      and may_read_of(functions, call.callee, call.parameter, path[call.path.size..], depth)
    :hand_over(given) => given.path.is_prefix_of(path)
      and may_read_of(functions, given.callee, given.parameter, path[given.path.size..], depth)
  }
}

// The same for what a function is given. Code that isn't known, or is a stub, reads every part.
pub spec fn may_read_of(
  functions: Map<Position, Function>,
  callee: Position,
  parameter: Size,
  path: [Step],
  depth: Int,
) -> Bool {
  decreases (depth, 0)

  function = functions.get(callee) else return true
  variable =
    function.variables.first_where(variable => variable.parameter == parameter) else return true
  if parameter > 0 and every event in variable.events { event.action is :bind(_) } { return true }
  depth > 0 and any event in variable.events { may_read(functions, event.action, path, depth - 1) }
}

pub spec fn covers(parts: [List<Step>], path: [Step]) -> Bool {
  any part in parts { part.is_prefix_of(path) }
}

// Whether the accesses read all that the function may, at any depth.
pub spec fn are_reads_of(
  accesses: [Access],
  functions: Map<Position, Function>,
  handover: Handover,
) -> Bool {
  opaque
  every path: List<Step>, depth: Int {
    if may_read(functions, :hand_over(handover), path, depth) {
      any access in accesses { access.use is :read and access.path.is_prefix_of(path) }
    }
  }
}

// **Rule 2.** A write isn't reported if some run goes on to hand it to a function that may read
// it, at any depth. `callees.follow` claims that the effects have those reads.
pub proof fn writes_that_calls_read_are_not_reported(
  functions: Map<Position, Function>,
  subject: Subject,
  event: Event,
  write: Access,
  later: Event,
  path: List<Step>,
  depth: Int,
) {
  require subject.effects.made_by(event) == [write], subject.variable.events.has(later)
  require later.action is :hand_over(handover) and subject.effects.has_reads_of(functions, handover)
  require may_read(functions, later.action, path, depth), overlap(write.path, path)
  require write_rules.leads(subject.function, subject.variable, event.node, later.node)

  claim not subject.must_report(event)
}

// Whether the variable is sometimes an element's copy, and no other copy may reach this event.
pub spec fn is_on_elements(function: Function, variable: Variable, event: Event) -> Bool {
  opaque
  any other in variable.events { other.action is :bind(some(origin)) and origin.is_element }
    and every other in variable.events {
      if other.action is :bind(some(origin)) and not origin.is_element {
        not write_rules.leads(function, variable, other.node, event.node)
          and not write_rules.may_overtake(
            function,
            variable.events[0].node,
            other.node,
            event.statement?.last_node else event.node,
          )
      }
    }
}
