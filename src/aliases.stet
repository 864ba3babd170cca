// Looks at all that's done with a copy that becomes a pointer, or is dropped. From then on, each
// use of it is a use of the original.
import ./alias_rules as rules
import ./callees { Effects }
import ./facts { Event, Function, Origin }
import ./repairs { Plan }

// What a report's repairs do to its copies.
pub type Aliases {
  pub readonly merged: List<Size>,    // the numbers of the variables that become pointers, or go
  pub readonly pointers: List<Size>,  // the nodes that come to declare a pointer
}

pub fn Aliases.new(report: [Plan]) -> Aliases {
  claim rules.are_aliases_of(result, report)

  var aliases = Aliases { merged: [], pointers: [] }
  for plan in report {
    if plan.choice is :take_address | :drop_copy { aliases.merged.push(plan.copying.number) }
    if plan.choice is :take_address { aliases.pointers.push(plan.copying.node) }
  }

  aliases
}

// When an original would be used by way of a copy's name.
pub data Uses {
  nodes: List<Size>,
  is_delayed: Bool,  // by a closure, or a call made by `go` or `defer`
  is_exposed: Bool,  // Its address may be kept, and used at any time.
}

// A call that's put off only runs at the end of its statement's nodes.
fn node_of(event: Event) -> Size {
  if event.is_delayed and event.statement is some(statement) {
    statement.last_node
  } else {
    event.node
  }
}

fn Uses.add(edit self, events: [Event], effects: Effects) {
  claim every node: Size {
    @nodes.has(node)
      == ((old @nodes).has(node) or any event in events { rules.uses_at(event, node) })
  }

  claim @is_delayed == (old @is_delayed or any event in events { event.is_delayed })
  claim @is_exposed == (old @is_exposed or any event in events { rules.exposes(effects, event) })

  for event in events {
    if event.action is not :bind(_) { @nodes.push(node_of(event)) }
    if event.is_delayed { @is_delayed = true }
    if effects.exposes(event) { @is_exposed = true }
  }
}

// The copies that are taken from this variable, which are declared later, lead to its original too.
pub fn Aliases.uses_of(self, number: Size, function: Function, effects: Effects) -> Uses {
  claim rules.are_uses_of(result, function, effects, @merged, number)

  var uses = Uses { nodes: [], is_delayed: false, is_exposed: false }
  for other in @merged {
    if other >= number { uses.add(function.variables[other].events, effects) }
  }

  uses
}

// The name of a loop's variable whose next round may change what's kept of a copy. One that becomes
// a pointer is then declared in each round.
pub fn Aliases.shared_variable(self, origin: Origin, uses: Uses) -> Text? {
  claim rules.is_shared_variable(result, origin, uses, self)

  if not uses.is_delayed and not uses.is_exposed { return none }
  origin.shared_variables.first_where(shared => not @pointers.has(shared.node))?.name
}
