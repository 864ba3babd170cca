// Finds the calls that can only be made on a copy of an element. Such a copy is seldom there on
// purpose, so using a call's result doesn't excuse its writes.
import ./call_rules as rules
import ./closures
import ./facts { Event, Function, Variable }
import ./history { Flow }
import ./walks
import ./write_rules

fn copies_element(event: Event) -> Bool {
  event.action is :bind(some(origin)) and origin.is_element
}

fn copies_other(event: Event) -> Bool {
  event.action is :bind(some(origin)) and not origin.is_element
}

// The nodes of those calls that are given the variable's address.
pub fn calls_on(function: Function, variable: Variable) -> Set<Size> {
  claim every node: Size {
    result.has(node) == any event in variable.events {
      event.node == node
        and event.action is :call(_)
        and rules.is_on_elements(function, variable, event)
    }
  }

  if not variable.events.any(event => copies_element(event)) { return Set() }
  calls = variable.events.filter(event => event.action is :call(_))
  others = variable.events.filter(event => copies_other(event)).map(event => event.node)
  prove every event in variable.events {
    if copies_other(event) { others.has(event.node) }
  }

  prove if others.is_empty() {
    every call in calls { rules.is_on_elements(function, variable, call) }
  }

  if calls.is_empty() or others.is_empty() { return Set.of(calls.map(call => call.node)) }

  flow = Flow(function.next)
  bindings = variable.events.filter(event => event.action is :bind(_)).map(event => event.node)
  in_order = flow.after(others, bindings)
  declared = variable.events[0].node
  var found = Set<Size>()
  prove walks.marks(function.next.size, bindings) == write_rules.bindings(function, variable)
  for at, call in calls {
    invariant every node: Size {
      found.has(node) == any done in calls[..at] {
        done.node == node and rules.is_on_elements(function, variable, done)
      }
    }

    if in_order[call.node] { continue }
    statement = call.statement else panic("a call is in a statement")
    overtakes =
      closures.out_of_order(function.closures, flow, declared, [statement.last_node], [declared])
    if not others.any(other => overtakes[other]) { found.add(call.node) }
  }

  found
}
