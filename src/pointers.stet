// All the reasons for the advice to make a copy a pointer, or to drop it: whether that's ruled out,
// how a loop can do it, and what may go wrong once each use of the copy is a use of the original.
import ./callees { Effects }
import ./closures
import ./copyings { Copying }
import ./facts { Event, Function, Mutation, Origin, Place }
import ./field_path { beyond, is_shared, overlap }
import ./losses { Write, last_nodes }
import ./mutation_rules
import ./mutations { Mutations, moves_original }
import ./overwriting { may_overwrite, meets_any, overwrites }
import ./pointer_rules as rules
import ./repairs { Indexing, Plan, Risks }
import ./stores { Renaming }

// Whether a pointer in the copy's place may have another truck assigned through it. That's only
// meant if the assignment is one of the lost writes, and no other may follow it.
pub fn is_substituted(mutations: Mutations, copying: Copying, writes: [Write]) -> Bool {
  claim result == rules.is_substituted(mutations.function, copying, writes)
  claim copying.number < mutations.function.variables.size

  mutations.function.variables[copying.number].substitutions.any(
    node => writes.all(write => write.node != node)
      or is_followed(mutations, node, copying.node, writes)
  )
}

fn is_followed(mutations: Mutations, node: Size, copied_at: Size, writes: [Write]) -> Bool {
  claim result == any write in writes {
    rules.may_write_after(mutations.function, copied_at, node, write)
  }

  lasts = writes.filter(write => write.node != node).map(write => write.statement.last_node)
  closures.between(mutations.function.closures, mutations.flow, copied_at, lasts, [copied_at])[node]
}

// Whether each round of a loop would find the element that it copies by spelling its collection
// again, at the top of its body.
fn can_index(mutations: Mutations, copying: Copying) -> Bool {
  claim result == rules.may_index(mutations.function, copying)

  if not copying.origin.is_repeatable { return false }
  destination = copying.origin.destination else panic("an element in memory has a destination")
  key = destination.key else panic("a loop has a key")
  picked_at = destination.picked_at
  next_round = [copying.node]

  // Appending leaves the elements at their indexes.
  destination.names.all(name => name.text != key.text)
    and (destination.place is not some(element)
      or not mutations.may_disturb(
        element.name,
        mutation => moves_original(mutation, element) and mutation.change is not :extension,
        picked_at,
        next_round,
      ))
    and destination.indexes.all(index => mutations.keeps_index(index, picked_at, next_round))
}

// Whether a loop's variable would clash with another name if it were declared inside the body,
// which is the only other block that ends where the loop does.
fn is_redeclared(function: Function, copying: Copying, renaming: Renaming) -> Bool {
  destination = copying.origin.destination else panic("an element in memory has a destination")
  own = destination.variable
  function.names.any(
    other => other.block.to == own.block.to
      and other.block.from > own.block.from
      and other.text == own.text
      and not renaming.dropped.has(other)
  )
}

// It's none unless a loop makes the copy.
pub fn indexing_of(mutations: Mutations, copying: Copying, renaming: Renaming) -> Indexing? {
  claim rules.is_indexing_right(result, copying, mutations.function)

  Indexing {
    range: try copying.origin.range,
    can_index: can_index(mutations, copying),
    is_redeclared: is_redeclared(mutations.function, copying, renaming),
  }
}

// What a report's repairs do to its copies.
pub type Aliases {
  pub readonly merged: List<Size>,    // the numbers of the variables that become pointers, or go
  pub readonly pointers: List<Size>,  // the nodes that come to declare a pointer
}

pub fn Aliases.new(report: [Plan]) -> Aliases {
  claim rules.are_aliases_of(result, report)

  var aliases = Aliases { merged: [], pointers: [] }
  for plan in report {
    if plan.choice is :take_address | :drop_copy { aliases.merged.push(plan.copying.number) }
    if plan.choice is :take_address { aliases.pointers.push(plan.copying.node) }
  }

  aliases
}

// When an original would be used by way of a copy's name.
pub data Uses {
  nodes: List<Size>,
  is_delayed: Bool,  // by a closure, or a call made by `go` or `defer`
  is_exposed: Bool,  // Its address may be kept, and used at any time.
}

// A call that's put off only runs at the end of its statement's nodes.
fn node_of(event: Event) -> Size {
  if event.is_delayed and event.statement is some(statement) {
    statement.last_node
  } else {
    event.node
  }
}

fn Uses.add(edit self, events: [Event], effects: Effects) {
  claim every node: Size {
    @nodes.has(node)
      == ((old @nodes).has(node) or any event in events { rules.uses_at(event, node) })
  }

  claim @is_delayed == (old @is_delayed or any event in events { event.is_delayed })
  claim @is_exposed == (old @is_exposed or any event in events { rules.exposes(effects, event) })

  for event in events {
    if event.action is not :bind(_) { @nodes.push(node_of(event)) }
    if event.is_delayed { @is_delayed = true }
    if effects.exposes(event) { @is_exposed = true }
  }
}

// The copies that are taken from this variable, which are declared later, lead to its original too.
fn Aliases.uses_of(self, number: Size, function: Function, effects: Effects) -> Uses {
  claim rules.are_uses_of(result, function, effects, @merged, number)

  var uses = Uses { nodes: [], is_delayed: false, is_exposed: false }
  for other in @merged {
    if other >= number { uses.add(function.variables[other].events, effects) }
  }

  uses
}

// The name of a loop's variable whose next round may change what's kept of a copy. One that becomes
// a pointer is then declared in each round.
fn Aliases.shared_variable(self, origin: Origin, uses: Uses) -> Text? {
  claim rules.is_shared_variable(result, origin, uses, self)

  if not uses.is_delayed and not uses.is_exposed { return none }
  origin.shared_variables.first_where(shared => not @pointers.has(shared.node))?.name
}

// Whether a pointer to the original may be used once all of that has been overwritten. The next
// round of a loop doesn't count, since a variable that the rounds share has its own warning.
fn is_used_late(mutations: Mutations, copying: Copying, uses: Uses) -> Bool {
  claim result == rules.may_be_used_late(mutations.function, copying.origin, copying.node, uses)

  // Otherwise no run goes from the copy to a use by way of putting something else in its place.
  claim if not result and copying.origin.destination is some(store) and store.place is some(place) {
    every use in uses.nodes {
      every other in mutations.of(place.name) {
        if other.place == place
            and other.change is :replacement | :revision
            and other.stored != store.variable
            and copying.origin.shared_variables.is_empty()
            and mutation_rules.leads_to(mutations.function, copying.node, other) {
          mutation_rules.never_gets_to(mutations.flow, use, other.node, copying.node)
        }
      }
    }
  }

  destination = copying.origin.destination else panic("a copy of memory has a destination")
  original = destination.place else return false
  threats = mutations.of(original.name).filter(
    mutation => overwrites(mutation, original, :whole)
      and not copying.origin.shared_variables.any(shared => shared.node == mutation.node)
  )
  if threats.is_empty() { return false }

  // An address that's kept may be used straight after any of them.
  lasts = if uses.is_exposed { uses.nodes + threats.map(threat => threat.node) } else { uses.nodes }
  meets_any(mutations, threats, destination.variable, original, copying.node, lasts)
}

// `mutation` is one of the same name. An append may move a slice's elements. An original that's all
// of its variable may only be given its own copy back.
fn displaces(mutation: Mutation, original: Place) -> Bool {
  target = mutation.place.path
  if is_shared(original.path) {
    mutation.change is :extension
      and overlap(target, original.path)
      and is_shared(beyond(original.path, target))
  } else {
    mutation.change is :replacement and target.is_empty() and not original.path.is_empty()
  }
}

// Whether a pointer to the original may be to something else by the time of a write, since an
// append has moved its slice, or the variable that it's a part of has another value.
fn is_displaced(
  mutations: Mutations,
  copying: Copying,
  indexing: Indexing?,
  writes: [Write],
) -> Bool {
  destination = copying.origin.destination else panic("a copy of memory has a destination")
  place = destination.place else return false

  // A collection that's kept in a variable is left behind by an append in an earlier round, too.
  is_kept = indexing is some(by_index) and not by_index.can_index
  since = if is_kept { destination.picked_at } else { copying.node }
  mutations.may_disturb(
    place.name,
    mutation => displaces(mutation, place),
    since,
    last_nodes(writes),
  )
}

// `writes` are the reported ones that the copy reaches.
pub fn risks_of(
  mutations: Mutations,
  effects: Effects,
  copying: Copying,
  indexing: Indexing?,
  writes: [Write],
  aliases: Aliases,
) -> Risks {
  claim rules.are_risks_right(result, copying, writes, mutations.function, effects, aliases)

  uses = aliases.uses_of(copying.number, mutations.function, effects)
  Risks {
    is_replaced: may_overwrite(mutations, copying, :whole, writes),
    is_used_late: is_used_late(mutations, copying, uses),
    is_displaced: is_displaced(mutations, copying, indexing, writes),
    shared_variable: aliases.shared_variable(copying.origin, uses),
  }
}
