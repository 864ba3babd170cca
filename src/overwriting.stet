// Whether an original may be overwritten while its copy is in use.
import ./closures
import ./copyings { Copying }
import ./facts { Destination, Mutation, Name, Place, Subscript }
import ./field_path { beyond, is_shared }
import ./losses { Write, last_nodes }
import ./mutation_rules as rules
import ./mutations { Mutations, assigns_near }

// How much of an original has to be assigned for that to count. A store would undo a change to any
// part of it, which a pointer doesn't mind.
pub type Extent = whole | any_part

// `mutation` is one of the same name.
pub fn overwrites(mutation: Mutation, original: Place, extent: Extent) -> Bool {
  claim result == rules.overwrites(mutation, original, extent)

  target = mutation.place.path
  assigns_near(mutation, original)
    and not is_shared(beyond(original.path, target))
    and (target.size <= original.path.size
      or extent is :any_part and not is_shared(beyond(target, original.path)))
}

fn is_indexed_by(mutation: Mutation, key: Name?, element: Place) -> Bool {
  key is some(name) and mutation.subscripts.has(Subscript { depth: element.path.size, name })
}

// Whether the variable may have stopped being the copy that's made at a node, by one of `stores`.
fn may_hold_another(mutations: Mutations, variable: Name, copied_at: Size, stores: [Size]) -> Bool {
  claim result == any store in stores {
    rules.may_hold_another(mutations.function, variable, copied_at, store)
  }

  between = closures.between(mutations.function.closures, mutations.flow, copied_at, stores, [])

  // If the copy declares its variable, a closure from an earlier round has another.
  mutations.of(variable).any(
    mutation => between[mutation.node]
      and mutation.place.path.is_empty()
      and (mutation.change is :declaration
        or mutation.change is :replacement and mutation.node != copied_at)
  )
}

// The key of the loop that makes a copy, unless the loop's body may assign it too.
fn steady_key(mutations: Mutations, destination: Destination, copied_at: Size) -> Name? {
  claim result == rules.steady_key(mutations.function, destination, copied_at)

  key = try destination.key
  assignments = mutations.of(key)
  if assignments.is_empty() { return key }
  in_loop = closures.between(
    mutations.function.closures,
    mutations.flow,
    destination.picked_at,
    [copied_at],
    [],
  )
  own = assignments.first_where(mutation => in_loop[mutation.node]) else return key
  if assignments.all(other => other.node == own.node or not in_loop[other.node]) {
    key
  } else {
    none
  }
}

// Whether the original may be assigned between the making of the copy and one of the writes.
pub fn may_overwrite(
  mutations: Mutations,
  copying: Copying,
  extent: Extent,
  writes: [Write],
) -> Bool {
  require writes.size > 0

  claim result == any write in writes {
    rules.may_be_overwritten(mutations.function, copying.origin, extent, copying.node, write)
  }

  // Otherwise no run goes from the copy to a write by way of putting something else in its place.
  claim if not result and copying.origin.destination is some(store) and store.place is some(place) {
    every write in writes {
      every other in mutations.of(place.name) {
        if other.place == place
            and other.change is :replacement | :revision
            and other.stored != store.variable
            and rules.leads_to(mutations.function, copying.node, other) {
          rules.never_gets_between(mutations.flow, other.node, copying.node, write)
        }
      }
    }
  }

  destination = copying.origin.destination else panic("a copy of memory or a map has a destination")
  original = destination.place else return false
  threats = mutations.of(original.name).filter(mutation => overwrites(mutation, original, extent))
  if threats.is_empty() { return false }

  // In `m[k], t = other, m[k]`, the original is read before either is assigned. So is all of an
  // array before a loop's first round, though no round's own element is a later one's.
  if copying.origin.range?.is_array else true {
    meanwhile = mutations.flow.between(destination.picked_at, [copying.node])
    key = steady_key(mutations, destination, copying.node)
    if threats.any(threat => meanwhile[threat.node] and not is_indexed_by(threat, key, original)) {
      return true
    }
  }

  lasts = last_nodes(writes)
  meets_any(mutations, threats, destination.variable, original, copying.node, lasts)
}

// Whether one of `threats` may put something else in the original's place, after the variable
// becomes its copy and by one of `lasts`.
pub fn meets_any(
  mutations: Mutations,
  threats: [Mutation],
  variable: Name,
  original: Place,
  copied_at: Size,
  lasts: [Size],
) -> Bool {
  claim result == any threat in threats {
    any last in lasts {
      rules.may_intervene(mutations.function, threat, variable, original, copied_at, last)
    }
  }

  claim if not result {
    every last in lasts {
      every threat in threats {
        if threat.place == original
            and threat.stored != variable
            and rules.leads_to(mutations.function, copied_at, threat) {
          rules.never_gets_to(mutations.flow, last, threat.node, copied_at)
        }
      }
    }
  }

  declarations = mutations.declarations_of(original.name)
  between =
    closures.between(mutations.function.closures, mutations.flow, copied_at, lasts, declarations)
  met = threats.filter(threat => between[threat.node])
  prove every threat in met {
    threats.has(threat) and any last in lasts {
      rules.order_of(mutations.function, copied_at, last, declarations).has_between(threat.node)
    }
  }

  prove every threat in met {
    if threat.stored != variable
        or threat.place.path.size != original.path.size
        or rules.may_hold_another(mutations.function, variable, copied_at, threat.node) {
      any last in lasts {
        rules.may_intervene(mutations.function, threat, variable, original, copied_at, last)
      }
    }
  }

  if met.is_empty() { return false }

  // Storing the copy itself does no harm.
  are_stores =
    met.all(threat => threat.stored == variable and threat.place.path.size == original.path.size)
  not are_stores or may_hold_another(mutations, variable, copied_at, met.map(store => store.node))
}
