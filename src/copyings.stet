// Finds where a variable became a copy, and the other copies that its original is inside.
import ./closures
import ./facts { Destination, Event, Function, Origin, Position, Variable }
import ./field_path { is_shared }
import ./finding_rules as rules { Binding, binding_of, has_binding, is_true_to }
import ./history { History }
import ./search { Search }
import ./write_rules { counts_at }

// One place where a variable becomes a copy.
pub data Copying {
  at: Position,
  node: Size,
  function: Position,  // where the name of the function that it's in is declared
  variable: Text,
  number: Size,  // its index in the function's variables
  type_name: Text,
  origin: Origin,
  is_only_value: Bool,  // The variable is given no other value, so it could be a pointer instead.
  is_of_whole_copy: Bool,  // The original is all of a variable that's a copy too, as in `t := t`.
  is_original_hidden: Bool,  // A name in the original is declared again in the variable's scope.
  whole_uses: List<Int>,  // the lines that use the variable, and not just a part of it
}

// Finishes the words "t is a copy of".
pub fn Copying.original(self) -> Text {
  if @origin.range is some(range) { return "an element of {range.collection}" }

  match @origin.holder {
    :receiver => "the {@type_name} that {@origin.original} is called on"
    :parameter => "the {@type_name} that's passed to {@origin.original}"
    :interface => "the {@type_name} in {@origin.original}"
    :getter => "the {@type_name} that {@origin.original} looks up"
    :memory | :map | :elsewhere | :library => @origin.original
  }
}

// The copies to look for. A marked one isn't reported for the writes that it loses, but it's still
// named if another's original is inside it.
pub type Copies = all | unmarked

fn Copies.has(self, event: Event) -> Bool {
  event.action is :bind(some(_)) and (self is :all or not event.is_marked)
}

// Whether the original may mean something else at a use of its copy. In `t := t` it's only the copy
// that hides it.
fn is_original_hidden(function: Function, destination: Destination) -> Bool {
  own = destination.variable
  destination.names.any(
    name => name.text != own.text
      and function.names.any(
        other => other.text == name.text
          and own.start < other.start
          and other.block.to <= own.block.to
      )
  )
}

// Says for each node whether a copy that's made there counts at `node`, whose statement ends at
// `last`.
fn bindings_at(
  search: Search,
  variable: Variable,
  history: History,
  copies: Copies,
  node: Size,
  last: Size,
) -> List<Bool> {
  proved require search.is_history_of(history, variable)

  claim every event in variable.events {
    if event.action is :bind(_) {
      result[event.node] == counts_at(search.function, variable, copies, event.node, node, last)
    }
  }

  in_order = history.bindings(node)
  if variable.events.any(event => in_order[event.node] and copies.has(event)) { return in_order }

  // A closure may make the copy, or the write may be put off until it has been made.
  declared = variable.events[0].node
  closures.out_of_order(search.function.closures, search.flow, declared, [last], [declared])
}

// The places where the variable may have become the copy that it is at a node.
pub fn copyings_before(
  search: Search,
  number: Size,
  history: History,
  copies: Copies,
  node: Size,
  last: Size,
) -> List<Copying> {
  proved require number < search.function.variables.size,
    search.is_history_of(history, search.function.variables[number])

  claim result.is_empty() == not write_rules.may_be_copy_at(
    search.function,
    search.function.variables[number],
    copies,
    node,
    last,
  )
  claim every copying in result { is_true_to(copying, search.function) }
  claim every binding: Binding {
    has_binding(result, binding) == binding.reaches(search.function, number, copies, node, last)
  }

  variable = search.function.variables[number]
  bindings = bindings_at(search, variable, history, copies, node, last)
  var copyings = List<Copying>()
  for at, event in variable.events {
    invariant every done in variable.events[..at] {
      if bindings[done.node] and copies.has(done) and done.action is :bind(some(made)) {
        has_binding(copyings, Binding { number, node: done.node, origin: made })
      }
    }

    if bindings[event.node] and copies.has(event) and event.action is :bind(some(origin)) {
      copyings.push(Copying {
        at: search.position_of(event),
        node: event.node,
        function: search.function.at,
        variable: variable.name,
        number,
        type_name: variable.type_name,
        origin,
        is_only_value: variable.events.count(other => other.action is :bind(_)) == 1,
        is_of_whole_copy: origin.taken_from is some(link)
          and link.path.is_empty()
          and search.function.variables[link.variable].may_be_copy(),
        is_original_hidden: origin.destination is some(destination)
          and is_original_hidden(search.function, destination),
        whole_uses: variable.whole_uses,
      })
    }
  }

  copyings
}

// A repair only gets a write as far as the original, so this follows originals out through any
// copies that they're in, as `t.Tires[i]` is in `t`. The result begins with `inner`.
pub fn with_outer_copyings(search: Search, inner: [Copying]) -> List<Copying> {
  claim inner.is_prefix_of(result) and rules.has_outer_copyings(result, inner, search.function)
  claim every copying in result { inner.has(copying) or is_true_to(copying, search.function) }

  var found = copy inner, done = 0
  prove every copying in inner {
    binding_of(copying).is_within(search.function, binding_of(copying))
  } by {
    rules.is_within_itself(search.function, binding_of(copying))
  }

  while done < found.size {
    invariant every copying in found { inner.has(copying) or is_true_to(copying, search.function) }
    invariant every outer in found {
      any copying in inner {
        binding_of(copying).is_within(search.function, binding_of(outer))
      }
    }

    // What the finished ones are taken from has been found. At the end, that's true of all.
    invariant every copying in found[..done] {
      every next: Binding {
        if binding_of(copying).is_taken_from(search.function, next) { has_binding(found, next) }
      }
    }

    sources = sources_of(search, found[done])
    prove every outer in sources {
      any copying in inner {
        binding_of(copying).is_within(search.function, binding_of(outer))
      }
    } by {
      prove every copying in inner {
        if binding_of(copying).is_within(search.function, binding_of(found[done])) {
          binding_of(copying).is_within(search.function, binding_of(outer))
        }
      } by {
        rules.is_within_next(
          search.function,
          binding_of(copying),
          binding_of(found[done]),
          binding_of(outer),
        )
      }
    }

    spec before = found
    add_new(edit found, sources)
    prove every next: Binding {
      has_binding(found, next) == (has_binding(before, next) or has_binding(sources, next))
    }

    done += 1
  }

  prove every copying in inner {
    every binding: Binding {
      if binding_of(copying).is_within(search.function, binding) { has_binding(found, binding) }
    }
  } by {
    rules.has_all_around(search.function, found, binding_of(copying), binding)
  }

  found
}

fn add_new(edit found: List<Copying>, more: [Copying]) {
  claim (old found).is_prefix_of(found)
  claim every copying: Copying {
    found.has(copying) == ((old found).has(copying) or more.has(copying))
  }

  for copying in more { _ = found.push_unique(copying) }
}

// The places where a variable that holds the original may have become a copy.
fn sources_of(search: Search, inner: Copying) -> List<Copying> {
  claim every copying in result { is_true_to(copying, search.function) }
  claim every binding: Binding {
    has_binding(result, binding) == binding_of(inner).is_taken_from(search.function, binding)
  }

  var sources = List<Copying>()
  if inner.origin.taken_from is some(link) and not is_shared(link.path) {
    sources = copyings_of(search, link.variable, link.node)
  }

  for container in inner.origin.containers {
    sources.append(copyings_of(search, container.variable, container.node))
  }

  sources
}

fn copyings_of(search: Search, number: Size, node: Size) -> List<Copying> {
  claim every copying in result { is_true_to(copying, search.function) }
  claim every binding: Binding {
    has_binding(result, binding) == binding.reaches(search.function, number, :all, node, node)
  }

  variable = search.function.variables[number]
  if not variable.may_be_copy() { return [] }
  copyings_before(search, number, search.history_of(variable), :all, node, node)
}
