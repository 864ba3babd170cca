// Decides whether a store such as `byID[id] = t`, put straight after a write, would land where the
// copy came from.
import ./closures
import ./facts { Destination, Function, Mutation, Name, Place, Span, Statement }
import ./field_path { Step, is_shared, overlap }
import ./history { Flow }
import ./repairs { Copying }

// A reported write. The store would follow its statement.
pub data Write { node: Size, statement: Statement }

fn holds(outer: Span, inner: Span) -> Bool { outer.from <= inner.from and inner.to <= outer.to }

fn is_in_scope(name: Name, after: Span) -> Bool {
  holds(name.block, after) and name.start <= after.to
}

// Whether the name means the same after each of the statements, for all that `others` declare.
fn is_visible(name: Name, others: [Name], statements: [Span]) -> Bool {
  statements.all(
    statement => is_in_scope(name, statement)
      and not others.any(
        other => other.block.from > name.block.from and is_in_scope(other, statement)
      )
  )
}

// The declarations that are spelled like `name`, with the keys that a report's repairs would add.
fn namesakes(name: Name, function: Function, report: [Copying]) -> List<Name> {
  var found = function.names.filter(other => other.text == name.text)
  for copying in report {
    if copying.origin.is_repeatable
        and copying.origin.destination?.key is some(key)
        and key.text == name.text {
      found.push(key)
    }
  }

  found
}

fn is_dropped(name: Name, report: [Copying]) -> Bool {
  report.any(
    copying => copying.repair() is :drop_copy and copying.origin.destination?.variable == name
  )
}

fn has_visible_names(
  function: Function,
  destination: Destination,
  writes: [Write],
  report: [Copying],
) -> Bool {
  statements = writes.map(write => write.statement.span)
  var names = copy destination.names
  if destination.key is some(key) { names.push(key) }
  variable = destination.variable
  rivals = namesakes(variable, function, report).filter(other => not is_dropped(other, report))
  is_visible(variable, rivals, statements)
    and names.all(name => is_visible(name, namesakes(name, function, report), statements))
}

type Role = copied_value | original | index

// A place that the store relies on to be as it was after node `since`.
data Part { role: Role, place: Place, since: Size }

// A loop evaluates its collection once, but has a new key for each copy.
fn parts_of(destination: Destination, copied_at: Size) -> List<Part> {
  since = destination.picked_at
  var parts = destination.indexes.map(place => Part { role: :index, place, since })
  if destination.place is some(place) { parts.push(Part { role: :original, place, since }) }
  if destination.key is some(name) {
    parts.push(Part { role: :index, place: Place { name, path: [] }, since: copied_at })
  }

  variable = Place { name: destination.variable, path: [] }
  parts.push(Part { role: :copied_value, place: variable, since: copied_at })
  parts
}

// What's left of `path` once `other` has ended.
fn beyond(path: [Step], other: [Step]) -> [Step] { path[min(path.size, other.size)..] }

fn Part.is_disturbed_by(self, mutation: Mutation) -> Bool {
  target = mutation.place
  if mutation.change is :renewal or not overlap(target.path, @place.path) { return false }

  match @role {
    :copied_value => target.path.is_empty() and mutation.change is not :revision
    // Assigning the original, or a struct around it, leaves it where it is.
    :original => beyond(@place.path, target.path).any(step => step is not :field(_))
    :index => not is_shared(beyond(target.path, @place.path))
  }
}

fn Part.lasts_until(self, writes: [Write], function: Function, flow: Flow) -> Bool {
  mutations = function.mutations.filter(mutation => mutation.place.name == @place.name)
  threats = mutations.filter(mutation => @is_disturbed_by(mutation)).map(mutation => mutation.node)
  if threats.is_empty() { return true }

  declarations = mutations
    .filter(mutation => mutation.change is :declaration | :renewal)
    .map(mutation => mutation.node)
  for write in writes {
    last = write.statement.last_node
    in_order = flow.between(@since, last)
    out_of_order = closures.out_of_order(function.closures, flow, @since, last, declarations)
    for node in threats {
      // A lost write such as `t = Truck{}` is the very change that's to be stored.
      if @role is :copied_value and node == write.node { continue }
      if in_order[node] or out_of_order[node] { return false }
    }
  }

  true
}

// `writes` are the reported ones that the copy reaches. `report` has every copy in the same report,
// since their repairs are made together.
pub fn is_safe(
  function: Function,
  flow: Flow,
  copying: Copying,
  writes: [Write],
  report: [Copying],
) -> Bool {
  if not copying.origin.is_repeatable { return false }
  destination = copying.origin.destination else panic("only memory or a map is stored to")

  parts_of(destination, copying.node).all(part => part.lasts_until(writes, function, flow))
    and has_visible_names(function, destination, writes, report)
}
