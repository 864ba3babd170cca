// Looks at all that's done with a copy that becomes a pointer, or is dropped. From then on, each
// use of it is a use of the original.
import ./callees { Effects }
import ./facts { Function, SharedVariable }
import ./repairs { Copying }

// The copies in one report, once each has its kind of repair.
pub data Aliases { function: read Function, effects: read Effects, report: [Copying] }

// The numbers of the variables that would lead to a copy's original: its own, and those of the
// copies that are taken from it, which are declared later.
fn Aliases.users_of(self, copying: Copying) -> List<Size> {
  @report
    .filter(other => other.becomes_original() and other.number >= copying.number)
    .map(other => other.number)
}

// Whether a closure or a pointer may go on using the copy.
fn Aliases.may_be_kept(self, copying: Copying) -> Bool {
  @users_of(copying).any(
    number => @function.variables[number].events.any(
      event => event.is_delayed or @effects.exposes(event)
    )
  )
}

// A loop's variable that becomes a pointer is then declared in each round.
fn Aliases.stays_shared(self, variable: SharedVariable) -> Bool {
  not @report.any(other => other.node == variable.node and other.repair() is :take_address)
}

// The name of a loop's variable whose next round may change what's kept of the copy.
pub fn Aliases.shared_variable(self, copying: Copying) -> Text? {
  shared = try copying.origin.shared_variables.first_where(variable => @stays_shared(variable))
  if @may_be_kept(copying) { shared.name } else { none }
}
