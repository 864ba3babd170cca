// What a function assigns to, and whether it may do so between two of its nodes. Stores and
// pointers are both judged by that.
import ./closures
import ./facts { Function, Mutation, Name, Place }
import ./field_path { beyond, is_shared, overlap }
import ./history { Flow }
import ./mutation_rules as rules

// These four tests take a mutation of the same name as their variable or place.

pub fn replaces_variable(mutation: Mutation) -> Bool {
  claim result == rules.replaces_variable(mutation)

  mutation.place.path.is_empty() and mutation.change is :declaration | :replacement
}

// A run that declares the name again makes the copy again too, or else has another value.
pub fn assigns_near(mutation: Mutation, place: Place) -> Bool {
  mutation.change is not :declaration | :renewal and overlap(mutation.place.path, place.path)
}

fn changes_index(mutation: Mutation, index: Place) -> Bool {
  claim result == rules.changes_index(mutation, index)

  assigns_near(mutation, index) and not is_shared(beyond(mutation.place.path, index.path))
}

// Assigning the original, or a struct around it, leaves it where it is.
pub fn moves_original(mutation: Mutation, original: Place) -> Bool {
  claim result == rules.moves_original(mutation, original)

  assigns_near(mutation, original)
    and beyond(original.path, mutation.place.path).any(step => step is not :field(_))
}

pub type Mutations {
  pub readonly function: read Function,
  pub readonly flow: read Flow,
  by_name: Map<Name, List<Mutation>>,
  declarations: Map<Name, List<Size>>,
}
  claim @flow.next == @function.next
  claim every name: Name {
    (@by_name.get(name) else []) == rules.mutations_of(@function, name)
  }

  claim every name: Name {
    (@declarations.get(name) else []) == rules.declarations_of(@function, name)
  }

pub fn Mutations.new(function: Function, flow: Flow) -> Mutations {
  proved require flow.next == function.next

  claim result.function == function

  by_name = function.mutations.group_by(mutation => mutation.place.name)
  var declarations = Map<Name, List<Size>>()
  for name, mutations in by_name {
    invariant every other: Name {
      if by_name.has(other) and not _rest.has(other) {
        declarations.get(other) is some(nodes) and nodes == rules.declarations_of(function, other)
      } else {
        not declarations.has(other)
      }
    }

    declarations[name] = mutations
      .filter(mutation => mutation.change is :declaration | :renewal)
      .map(mutation => mutation.node)
  }

  Mutations { function, flow, by_name, declarations }
}

pub fn Mutations.of(self, name: Name) -> [Mutation] {
  claim result == rules.mutations_of(@function, name)

  @by_name.get(name) else []
}

// The nodes of those of a name's mutations that pass a test.
pub fn Mutations.nodes_of(self, name: Name, test: fn(Mutation) -> Bool) -> List<Size> {
  claim every mutation in @of(name) {
    if test(mutation) { result.has(mutation.node) }
  }

  claim every node in result {
    any mutation in @of(name) { test(mutation) and mutation.node == node }
  }

  var nodes = List<Size>()
  for mutation in @of(name) {
    if test(mutation) { nodes.push(mutation.node) }
  }

  nodes
}

// The nodes at which the name passes to a new variable.
pub fn Mutations.declarations_of(self, name: Name) -> [Size] {
  claim result == rules.declarations_of(@function, name)

  @declarations.get(name) else []
}

// Whether one of `nodes`, which assign to the name, may run after `since` last did, and by one of
// `lasts`.
pub fn Mutations.any_between(self, name: Name, nodes: [Size], since: Size, lasts: [Size]) -> Bool {
  claim result == any node in nodes {
    any last in lasts { rules.may_come_between(@function, name, node, since, last) }
  }

  claim if not result {
    every node in nodes {
      every last in lasts { rules.never_gets_to(@flow, last, node, since) }
    }
  }

  if nodes.is_empty() { return false }
  in_order = @flow.between(since, lasts)
  out_of_order =
    closures.out_of_order(@function.closures, @flow, since, lasts, @declarations_of(name))
  nodes.any(node => in_order[node] or out_of_order[node])
}

// The same for those of a name's mutations that are threats.
pub fn Mutations.may_disturb(
  self,
  name: Name,
  is_threat: fn(Mutation) -> Bool,
  since: Size,
  lasts: [Size],
) -> Bool {
  claim result == any mutation in @of(name) {
    is_threat(mutation) and any last in lasts {
      rules.may_come_between(@function, name, mutation.node, since, last)
    }
  }

  claim if not result {
    every mutation in @of(name) {
      every last in lasts {
        if is_threat(mutation) { rules.never_gets_to(@flow, last, mutation.node, since) }
      }
    }
  }

  @any_between(name, @nodes_of(name, is_threat), since, lasts)
}

// Whether an index or a key is the same at each of `lasts` as it was after `since`.
pub fn Mutations.keeps_index(self, index: Place, since: Size, lasts: [Size]) -> Bool {
  claim result == every last in lasts { rules.is_same_index(@function, index, since, last) }

  not @may_disturb(index.name, mutation => changes_index(mutation, index), since, lasts)
}

// The same for the pointers and the collections that an original is in.
pub fn Mutations.keeps_original(self, original: Place, since: Size, lasts: [Size]) -> Bool {
  claim result == every last in lasts { rules.is_same_original(@function, original, since, last) }

  not @may_disturb(original.name, mutation => moves_original(mutation, original), since, lasts)
}
