// Looks at all that's done with a copy that becomes a pointer, or is dropped. From then on, each
// use of it is a use of the original.
import ./callees { Effects }
import ./facts { Event, Function, SharedVariable }
import ./repairs { Copying }

// The copies in one report, once each has its kind of repair.
pub data Aliases { function: read Function, effects: read Effects, report: [Copying] }

// The numbers of the variables that would lead to a copy's original: its own, and those of the
// copies that are taken from it, which are declared later.
fn Aliases.users_of(self, copying: Copying) -> List<Size> {
  @report
    .filter(other => other.becomes_original() and other.number >= copying.number)
    .map(other => other.number)
}

// When the original would be used by way of a copy's name.
pub data Uses {
  nodes: List<Size> = [],
  is_delayed: Bool = false,  // by a closure, or a call made by `go` or `defer`
  is_exposed: Bool = false,  // Its address may be kept, and used at any time.
}

// A call that's put off only runs at the end of its statement's nodes.
fn node_of(event: Event) -> Size {
  if event.is_delayed and event.statement is some(statement) {
    statement.last_node
  } else {
    event.node
  }
}

pub fn Aliases.uses_of(self, copying: Copying) -> Uses {
  var uses = Uses {}
  for number in @users_of(copying) {
    for event in @function.variables[number].events {
      if event.action is not :bind(_) { uses.nodes.push(node_of(event)) }
      if event.is_delayed { uses.is_delayed = true }
      if @effects.exposes(event) { uses.is_exposed = true }
    }
  }

  uses
}

// A loop's variable that becomes a pointer is then declared in each round.
fn Aliases.stays_shared(self, variable: SharedVariable) -> Bool {
  not @report.any(other => other.node == variable.node and other.repair() is :take_address)
}

// The name of a loop's variable whose next round may change what's kept of the copy.
pub fn Aliases.shared_variable(self, copying: Copying) -> Text? {
  shared = try copying.origin.shared_variables.first_where(variable => @stays_shared(variable))
  uses = @uses_of(copying)
  if uses.is_delayed or uses.is_exposed { shared.name } else { none }
}
