// Decides whether a store such as `byID[id] = t`, put straight after a write, would land where the
// copy came from.
import ./facts { Function, Name, Span }
import ./repairs { Copying }

fn holds(outer: Span, inner: Span) -> Bool { outer.from <= inner.from and inner.to <= outer.to }

fn is_in_scope(name: Name, after: Span) -> Bool {
  holds(name.block, after) and name.start <= after.to
}

// Whether the name means the same after each of the statements, for all that `others` declare.
fn is_visible(name: Name, others: [Name], statements: [Span]) -> Bool {
  statements.all(
    statement => is_in_scope(name, statement)
      and not others.any(
        other => other.block.from > name.block.from and is_in_scope(other, statement)
      )
  )
}

// The declarations that are spelled like `name`, with the keys that a report's repairs would add.
fn namesakes(name: Name, function: Function, report: [Copying]) -> List<Name> {
  var found = function.names.filter(other => other.text == name.text)
  for copying in report {
    if copying.origin.is_repeatable
        and copying.origin.destination?.key is some(key)
        and key.text == name.text {
      found.push(key)
    }
  }

  found
}

fn is_dropped(name: Name, report: [Copying]) -> Bool {
  report.any(
    copying => copying.repair() is :drop_copy and copying.origin.destination?.variable == name
  )
}

// `writes` are the reported ones that the copy reaches. `report` has every copy in the same report,
// since their repairs are made together.
pub fn is_safe(function: Function, copying: Copying, writes: [Span], report: [Copying]) -> Bool {
  if not copying.origin.is_repeatable { return false }
  destination = copying.origin.destination else panic("only memory or a map is stored to")

  var names = copy destination.names
  if destination.key is some(key) { names.push(key) }
  variable = destination.variable
  rivals = namesakes(variable, function, report).filter(other => not is_dropped(other, report))
  is_visible(variable, rivals, writes)
    and names.all(name => is_visible(name, namesakes(name, function, report), writes))
}
