// Decides whether a store such as `byID[id] = t`, put straight after a write, would land where the
// copy came from, whether the original would still be there, and whether a loop's `&trucks[i]`
// would be the element that it copied.
import ./alias_rules
import ./aliases { Uses }
import ./closures
import ./copyings { Copying }
import ./facts { Destination, Function, Mutation, Name, Place, Span, Statement, Subscript }
import ./field_path { Step, is_shared, overlap }
import ./history { Flow }
import ./repairs { Indexing, Plan }
import ./store_rules as rules
import ./walks

// A reported write. The store would follow its statement.
pub data Write { node: Size, statement: Statement }

// What a report's repairs do to the function's names. They're made together, so one of them may
// hide a name from another's store.
pub type Renaming { pub readonly keys: List<Name>, pub readonly dropped: List<Name> }

pub fn Renaming.new(report: [Plan]) -> Renaming {
  claim rules.is_renaming_of(result, report)

  var renaming = Renaming { keys: [], dropped: [] }
  for plan in report {
    origin = plan.copying.origin
    destination = origin.destination else continue
    if plan.choice is :drop_copy { renaming.dropped.push(destination.variable) }
    if origin.is_repeatable and destination.key is some(key) { renaming.keys.push(key) }
  }

  renaming
}

fn is_in_scope(name: Name, after: Span) -> Bool {
  name.block.from <= after.from and name.start <= after.to <= name.block.to
}

fn hides(inner: Name, outer: Name, after: Span) -> Bool {
  is_in_scope(inner, after) and inner.block.from > outer.block.from and inner.text == outer.text
}

// Whether the original may mean something else at a use of its copy. In `t := t` it's only the copy
// that hides it.
pub fn is_original_hidden(function: Function, destination: Destination) -> Bool {
  own = destination.variable
  destination.names.any(
    name => name.text != own.text
      and function.names.any(
        other => other.text == name.text
          and own.start < other.start
          and other.block.to <= own.block.to
      )
  )
}

type Role = copied_value | original | looped_element | pointed_at | index

// A place that the store relies on to be as it was after node `since`.
data Part { role: Role, place: Place, since: Size }

// The parts that say where the original is.
fn picking_parts(destination: Destination, role: Role) -> List<Part> {
  since = destination.picked_at
  var parts = List<Part>()
  if destination.place is some(place) { parts.push(Part { role, place, since }) }
  parts + destination.indexes.map(place => Part { role: :index, place, since })
}

// The variable comes first, since no write has more than one copy that passes that test. A loop
// evaluates its collection once, but has a new key for each copy.
fn parts_of(destination: Destination, copied_at: Size) -> List<Part> {
  variable = Place { name: destination.variable, path: [] }
  var parts: List<Part> = [Part { role: :copied_value, place: variable, since: copied_at }]
  if destination.key is some(name) {
    parts.push(Part { role: :index, place: Place { name, path: [] }, since: copied_at })
  }

  parts + picking_parts(destination, :original)
}

// What's left of `path` once `other` has ended.
fn beyond(path: [Step], other: [Step]) -> [Step] { path[min(path.size, other.size)..] }

// `mutation` is one of the same name.
fn Part.is_disturbed_by(self, mutation: Mutation) -> Bool {
  claim if @role is :copied_value { result == rules.replaces_variable(mutation) }
  claim if @role is :index { result == rules.changes_index(mutation, @place) }
  claim if @role is :original { result == rules.moves_original(mutation, @place) }
  claim if @role is :looped_element {
    result == (rules.moves_original(mutation, @place) and mutation.change is not :extension)
  }

  target = mutation.place.path
  if @role is :copied_value {
    return target.is_empty() and mutation.change is :declaration | :replacement
  }

  // A run that declares the name again makes the copy again too, or else has another value.
  if mutation.change is :declaration | :renewal or not overlap(target, @place.path) { return false }
  if @role is :index { return not is_shared(beyond(target, @place.path)) }
  if @role is :pointed_at {
    if is_shared(@place.path) {
      return mutation.change is :extension and is_shared(beyond(@place.path, target))
    }

    // If the original is all of the variable, it may only be given its own copy back.
    return target.is_empty() and not @place.path.is_empty() and mutation.change is :replacement
  }

  if @role is :looped_element and mutation.change is :extension { return false }

  // Assigning the original, or a struct around it, leaves it where it is.
  beyond(@place.path, target).any(step => step is not :field(_))
}

// Judges the stores in one function.
pub type Judge {
  pub readonly function: read Function,
  flow: read Flow,
  mutations: Map<Name, List<Mutation>>,
}
  claim @flow.next == @function.next
  claim every name: Name {
    (@mutations.get(name) else []) == rules.mutations_of(@function, name)
  }

pub fn Judge.new(function: Function, flow: Flow) -> Judge {
  proved require flow.next == function.next

  claim result.function == function

  Judge { function, flow, mutations: function.mutations.group_by(mutation => mutation.place.name) }
}

fn Judge.is_visible(self, name: Name, after: Span, keys: [Name], dropped: [Name]) -> Bool {
  claim result == rules.is_visible(@function, name, after, keys, dropped)

  is_in_scope(name, after)
    and not keys.any(key => hides(key, name, after))
    and not @function.names.any(other => hides(other, name, after) and not dropped.has(other))
}

fn Judge.can_spell(self, destination: Destination, after: Span, renaming: Renaming) -> Bool {
  claim result == rules.has_visible_names(@function, destination, after, renaming)

  @is_visible(destination.variable, after, renaming.keys, renaming.dropped)
    and destination.names.all(name => @is_visible(name, after, renaming.keys, []))
    and (destination.key is not some(key) or @is_visible(key, after, renaming.keys, []))
}

spec fn Judge.mutations_of(self, name: Name) -> [Mutation] { @mutations.get(name) else [] }

// Whether every run from `node` to a store after another write goes through node `since`.
spec fn Judge.never_gets_between(self, node: Size, since: Size, write: Write) -> Bool {
  node == write.node or @never_gets_to(write.statement.last_node, node, since)
}

spec fn Judge.never_gets_to(self, last: Size, node: Size, since: Size) -> Bool {
  every run: List<Size> { not @flow.leads(node, run, last, since) }
}

spec fn Judge.is_kept(self, part: Part, write: Write) -> Bool {
  every mutation in rules.mutations_of(@function, part.place.name) {
    if part.is_disturbed_by(mutation) { @stays_clear(part, mutation.node, write) }
  }
}

spec fn Judge.stays_clear(self, part: Part, node: Size, write: Write) -> Bool {
  part.role is :copied_value and node == write.node
    or not rules.may_come_between(@function, part.place.name, node, part.since, write)
}

fn Judge.is_undisturbed(self, part: Part, writes: [Write]) -> Bool {
  claim result == every write in writes { @is_kept(part, write) }
  claim if result {
    every write in writes {
      every mutation in @mutations_of(part.place.name) {
        if part.is_disturbed_by(mutation) { @never_gets_between(mutation.node, part.since, write) }
      }
    }
  }

  mutations = @mutations.get(part.place.name) else return true
  var threats = List<Size>(), declarations = List<Size>()
  for at, mutation in mutations {
    invariant threats
      == mutations[..at].filter(done => part.is_disturbed_by(done)).map(done => done.node)
    invariant declarations == rules.declaring_nodes(mutations[..at])

    if part.is_disturbed_by(mutation) { threats.push(mutation.node) }
    if mutation.change is :declaration | :renewal { declarations.push(mutation.node) }
  }

  if threats.is_empty() { return true }
  prove every mutation in mutations {
    if part.is_disturbed_by(mutation) { threats.has(mutation.node) }
  }

  prove every node in threats {
    any mutation in mutations { part.is_disturbed_by(mutation) and mutation.node == node }
  }

  for at, write in writes {
    invariant every done in writes[..at] {
      every node in threats {
        @never_gets_between(node, part.since, done) and @stays_clear(part, node, done)
      }
    }

    last = write.statement.last_node
    in_order = @flow.between(part.since, [last])
    out_of_order =
      closures.out_of_order(@function.closures, @flow, part.since, [last], declarations)
    for node in threats {
      // A lost write such as `t = Truck{}` is the very change that's to be stored.
      if part.role is :copied_value and node == write.node { continue }
      if in_order[node] or out_of_order[node] { return false }
    }
  }

  true
}

// `writes` are the reported ones that the copy reaches.
pub fn Judge.is_safe(self, copying: Copying, writes: [Write], renaming: Renaming) -> Bool {
  claim result
    == (copying.origin.is_repeatable
      and copying.origin.destination is some(store)
      and every write in writes {
        rules.is_safe_after(@function, store, copying.node, write, renaming)
      })

  // The variable isn't declared or given another value between the copy and a write.
  claim if result and copying.origin.destination is some(store) {
    every write in writes {
      every other in @mutations_of(store.variable) {
        if other.place.path.is_empty() and other.change is :declaration | :replacement {
          @never_gets_between(other.node, copying.node, write)
        }
      }
    }
  }

  // No index or key, nor anything that holds one, is assigned between its evaluation and a write.
  claim if result and copying.origin.destination is some(store) {
    every write in writes {
      every key in store.indexes {
        every other in @mutations_of(key.name) {
          if other.place.path.is_prefix_of(key.path)
              and other.change is :replacement | :revision | :extension {
            @never_gets_between(other.node, store.picked_at, write)
          }
        }
      }
    }
  }

  // Nor is a pointer or a collection that the original is in.
  claim if result and copying.origin.destination is some(store) and store.place is some(original) {
    every write in writes {
      every other in @mutations_of(original.name) {
        if other.place.path.is_prefix_of(original.path)
            and other.change is :replacement | :revision | :extension
            and any at in other.place.path.size..original.path.size {
              original.path[at] is :pointer | :array_element(_)
            } {
          @never_gets_between(other.node, store.picked_at, write)
        }
      }
    }
  }

  if not copying.origin.is_repeatable { return false }
  destination = copying.origin.destination else panic("only memory or a map is stored to")

  writes.all(write => write.statement.has_room)
    and parts_of(destination, copying.node).all(part => @is_undisturbed(part, writes))
    and writes.all(write => @can_spell(destination, write.statement.span, renaming))
}

// How much of an original has to be assigned for that to count. A store would undo a change to any
// part of it, which a pointer doesn't mind.
pub type Extent = whole | any_part

// `mutation` is one of the same name.
fn overwrites(mutation: Mutation, original: Place, extent: Extent) -> Bool {
  claim result == rules.overwrites(mutation, original, extent)

  target = mutation.place.path
  mutation.change is :replacement | :revision | :extension
    and overlap(target, original.path)
    and not is_shared(beyond(original.path, target))
    and (target.size <= original.path.size
      or extent is :any_part and not is_shared(beyond(target, original.path)))
}

fn is_indexed_by(mutation: Mutation, key: Name?, element: Place) -> Bool {
  key is some(name) and mutation.subscripts.has(Subscript { depth: element.path.size, name })
}

// Whether the variable may have stopped being the copy that's made at a node, by one of `stores`.
fn Judge.may_hold_another(self, variable: Name, copied_at: Size, stores: [Size]) -> Bool {
  claim result == any store in stores {
    rules.may_hold_another(@function, variable, copied_at, store)
  }

  between = closures.between(@function.closures, @flow, copied_at, stores, [])
  mutations = @mutations.get(variable) else return false

  // If the copy declares its variable, a closure from an earlier round has another.
  mutations.any(
    mutation => between[mutation.node]
      and mutation.place.path.is_empty()
      and (mutation.change is :declaration
        or mutation.change is :replacement and mutation.node != copied_at)
  )
}

// The key of the loop that makes a copy, unless the loop's body may assign it too.
fn Judge.steady_key(self, destination: Destination, copied_at: Size) -> Name? {
  claim result == rules.steady_key(@function, destination, copied_at)

  key = try destination.key
  mutations = @mutations.get(key) else return key
  in_loop = closures.between(@function.closures, @flow, destination.picked_at, [copied_at], [])
  own = mutations.first_where(mutation => in_loop[mutation.node]) else return key
  if mutations.all(other => other.node == own.node or not in_loop[other.node]) { key } else { none }
}

// Whether some run gets from a node to a mutation, with no new variable taking over its name.
spec fn Judge.may_follow(self, node: Size, mutation: Mutation) -> Bool {
  declarations = rules.declaring_nodes(@mutations_of(mutation.place.name))
  walks.leads_around(@function.next, declarations, node, mutation.node)
}

// Whether the original may be assigned between the making of the copy and one of the writes.
pub fn Judge.is_overwritten(self, copying: Copying, extent: Extent, writes: [Write]) -> Bool {
  require writes.size > 0

  claim result == any write in writes {
    rules.may_be_overwritten(@function, copying.origin, extent, copying.node, write)
  }

  // Otherwise no run goes from the copy to a write by way of putting something else in its place.
  claim if not result and copying.origin.destination is some(store) and store.place is some(place) {
    every write in writes {
      every other in @mutations_of(place.name) {
        if other.place == place
            and other.change is :replacement | :revision
            and other.stored != store.variable
            and @may_follow(copying.node, other) {
          @never_gets_between(other.node, copying.node, write)
        }
      }
    }
  }

  destination = copying.origin.destination else panic("a copy of memory or a map has a destination")
  original = destination.place else return false
  mutations = @mutations.get(original.name) else return false
  threats = mutations.filter(mutation => overwrites(mutation, original, extent))
  if threats.is_empty() { return false }

  // In `m[k], t = other, m[k]`, the original is read before either is assigned. So is all of an
  // array before a loop's first round, though no round's own element is a later one's.
  if copying.origin.range?.is_array else true {
    meanwhile = @flow.between(destination.picked_at, [copying.node])
    key = @steady_key(destination, copying.node)
    if threats.any(threat => meanwhile[threat.node] and not is_indexed_by(threat, key, original)) {
      return true
    }
  }

  lasts = writes.map(write => write.statement.last_node)
  prove every write in writes { lasts.has(write.statement.last_node) }
  prove every mutation: Mutation {
    threats.has(mutation)
      == (rules.mutations_of(@function, original.name).has(mutation)
        and rules.overwrites(mutation, original, extent))
  }

  @meets_any(threats, destination.variable, original, copying.node, lasts)
}

// Whether one of `threats` may put something else in the original's place, after the variable
// becomes its copy and by one of `lasts`.
fn Judge.meets_any(
  self,
  threats: [Mutation],
  variable: Name,
  original: Place,
  copied_at: Size,
  lasts: [Size],
) -> Bool {
  claim result == any threat in threats {
    any last in lasts {
      rules.may_intervene(@function, threat, variable, original, copied_at, last)
    }
  }

  claim if not result {
    every last in lasts {
      every threat in threats {
        if threat.place == original
            and threat.stored != variable
            and @may_follow(copied_at, threat) {
          @never_gets_to(last, threat.node, copied_at)
        }
      }
    }
  }

  declarations = (@mutations.get(original.name) else [])
    .filter(mutation => mutation.change is :declaration | :renewal)
    .map(mutation => mutation.node)
  between = closures.between(@function.closures, @flow, copied_at, lasts, declarations)
  met = threats.filter(threat => between[threat.node])
  prove declarations == rules.declaring_nodes(rules.mutations_of(@function, original.name))
  prove every threat in met {
    threats.has(threat) and any last in lasts {
      rules.order_of(@function, copied_at, last, declarations).has_between(threat.node)
    }
  }

  prove every threat in met {
    if threat.stored != variable
        or threat.place.path.size != original.path.size
        or rules.may_hold_another(@function, variable, copied_at, threat.node) {
      any last in lasts {
        rules.may_intervene(@function, threat, variable, original, copied_at, last)
      }
    }
  }

  if met.is_empty() { return false }

  // Storing the copy itself does no harm.
  are_stores =
    met.all(threat => threat.stored == variable and threat.place.path.size == original.path.size)
  not are_stores or @may_hold_another(variable, copied_at, met.map(store => store.node))
}

// Whether a pointer to the original may be used once all of that has been overwritten. The next
// round of a loop doesn't count, since a variable that the rounds share has its own warning.
pub fn Judge.is_used_late(self, copying: Copying, uses: Uses) -> Bool {
  claim result == alias_rules.may_be_used_late(@function, copying.origin, copying.node, uses)

  // Otherwise no run goes from the copy to a use by way of putting something else in its place.
  claim if not result and copying.origin.destination is some(store) and store.place is some(place) {
    every use in uses.nodes {
      every other in @mutations_of(place.name) {
        if other.place == place
            and other.change is :replacement | :revision
            and other.stored != store.variable
            and copying.origin.shared_variables.is_empty()
            and @may_follow(copying.node, other) {
          @never_gets_to(use, other.node, copying.node)
        }
      }
    }
  }

  destination = copying.origin.destination else panic("a copy of memory has a destination")
  original = destination.place else return false
  mutations = @mutations.get(original.name) else return false
  threats = mutations.filter(
    mutation => overwrites(mutation, original, :whole)
      and not copying.origin.shared_variables.any(shared => shared.node == mutation.node)
  )
  prove every mutation: Mutation {
    threats.has(mutation)
      == (rules.mutations_of(@function, original.name).has(mutation)
        and alias_rules.replaces(mutation, copying.origin, original))
  }

  if threats.is_empty() { return false }

  // An address that's kept may be used straight after any of them.
  lasts = if uses.is_exposed { uses.nodes + threats.map(threat => threat.node) } else { uses.nodes }
  prove every last: Size {
    lasts.has(last)
      == (uses.nodes.has(last) or uses.is_exposed and any threat in threats { threat.node == last })
  }

  @meets_any(threats, destination.variable, original, copying.node, lasts)
}

// Whether a pointer in the copy's place may have another truck assigned through it. That's only
// meant if the assignment is one of the lost writes, and no other may follow it.
pub fn Judge.is_substituted(self, copying: Copying, writes: [Write]) -> Bool {
  claim result == alias_rules.is_substituted(@function, copying, writes)
  claim copying.number < @function.variables.size

  @function.variables[copying.number].substitutions.any(
    node => writes.all(write => write.node != node) or @is_followed(node, copying.node, writes)
  )
}

fn Judge.is_followed(self, node: Size, copied_at: Size, writes: [Write]) -> Bool {
  claim result == any write in writes { rules.may_follow(@function, copied_at, node, write) }

  lasts = writes.filter(write => write.node != node).map(write => write.statement.last_node)
  closures.between(@function.closures, @flow, copied_at, lasts, [copied_at])[node]
}

// Whether each round of a loop would find the element that it copies by spelling its collection
// again, at the top of its body.
pub fn Judge.can_index(self, copying: Copying) -> Bool {
  claim result == rules.may_index(@function, copying)

  if not copying.origin.is_repeatable { return false }
  destination = copying.origin.destination else panic("an element in memory has a destination")
  key = destination.key else panic("a loop has a key")
  top = Write {
    node: copying.node,
    statement: Statement { span: key.block, last_node: copying.node },
  }

  destination.names.all(name => name.text != key.text)
    and picking_parts(destination, :looped_element).all(part => @is_undisturbed(part, [top]))
}

// Whether a pointer to the original may be to something else by the time of a write, since an
// append has moved its slice, or the variable that it's a part of has another value.
pub fn Judge.is_displaced(self, copying: Copying, indexing: Indexing?, writes: [Write]) -> Bool {
  destination = copying.origin.destination else panic("a copy of memory has a destination")
  place = destination.place else return false

  // A collection that's kept in a variable is left behind by an append in an earlier round, too.
  is_kept = indexing is some(by_index) and not by_index.can_index
  since = if is_kept { destination.picked_at } else { copying.node }
  not @is_undisturbed(Part { role: :pointed_at, place, since }, writes)
}

// Whether a loop's variable would clash with another name if it were declared inside the body,
// which is the only other block that ends where the loop does.
pub fn Judge.is_redeclared(self, copying: Copying, renaming: Renaming) -> Bool {
  destination = copying.origin.destination else panic("an element in memory has a destination")
  own = destination.variable
  @function.names.any(
    other => other.block.to == own.block.to
      and other.block.from > own.block.from
      and other.text == own.text
      and not renaming.dropped.has(other)
  )
}
