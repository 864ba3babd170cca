// Which writes have to be reported, in terms of what the Go side found. Only claims use this, and
// losses.stet is proved to agree.
import ./callees { Effects }
import ./closures { Order }
import ./copyings { Copies }
import ./facts { Event, Function, Variable }
import ./field_path { is_shared, overlap }
import ./history { Access, Timing, keeps }
import ./walks

// One of a function's variables, with what its calls do.
pub spec data Subject { function: Function, variable: Variable, effects: Effects }

pub spec fn bindings(function: Function, variable: Variable) -> [Bool] {
  range_list(0, function.next.size)
    .map(node => any event in variable.events { event.node == node and event.action is :bind(_) })
}

// Whether some run gets from one node to another, while the variable is still the same copy.
pub spec fn leads(function: Function, variable: Variable, from: Size, to: Size) -> Bool {
  walks.leads(function.next, bindings(function, variable), from, to)
}

// Whether a closure may let `node` run before `last`, once its variable has been declared.
pub spec fn may_overtake(function: Function, declared: Size, node: Size, last: Size) -> Bool {
  opaque
  Order {
    closures: function.closures,
    next: function.next,
    first: declared,
    last,
    declarations: [declared],
  }.may_put_between(node)
}

// Whether the event makes one of these copies.
pub spec fn makes(event: Event, copies: Copies) -> Bool {
  event.action is :bind(some(_)) and not (copies is :unmarked and event.is_marked)
}

// Whether a copy that's made at node `made` counts at node `at`, whose statement ends at `last`.
// One that only a closure can get there counts if no other of these copies does.
pub spec fn counts_at(
  function: Function,
  variable: Variable,
  copies: Copies,
  made: Size,
  at: Size,
  last: Size,
) -> Bool {
  opaque
  if any event in variable.events {
    makes(event, copies) and leads(function, variable, event.node, at)
  } {
    leads(function, variable, made, at)
  } else {
    variable.events.first() is some(first) and may_overtake(function, first.node, made, last)
  }
}

pub spec fn may_be_copy_at(
  function: Function,
  variable: Variable,
  copies: Copies,
  at: Size,
  last: Size,
) -> Bool {
  any event in variable.events {
    makes(event, copies) and counts_at(function, variable, copies, event.node, at, last)
  }
}

pub spec fn Subject.timing(self, other: Event, write: Event) -> Timing {
  is_delayed = write.is_delayed or other.is_delayed
  Timing {
    is_same_node: other.node == write.node,
    may_be_after: is_delayed or leads(@function, @variable, write.node, other.node),
    may_be_before: is_delayed or leads(@function, @variable, other.node, write.node),
  }
}

pub spec fn Subject.is_lost(self, event: Event, write: Access) -> Bool {
  write.use is :write | :update and not is_shared(write.path) and every other in @variable.events {
    every access in @effects.made_by(other) { not keeps(access, write, @timing(other, event)) }
  }
}

// An event has to be reported if it loses a write, while the variable may be an unmarked copy.
pub spec fn Subject.must_report(self, event: Event) -> Bool {
  opaque
  any write in @effects.made_by(event) { @is_lost(event, write) }
    and may_be_copy_at(
      @function,
      @variable,
      :unmarked,
      event.node,
      event.statement?.last_node else event.node,
    )
}

// **Rule 1.** A write through a pointer, a slice element or a map element isn't reported.
pub proof fn shared_writes_are_not_reported(subject: Subject, event: Event, write: Access) {
  require subject.effects.made_by(event) == [write]
  require write.path.has(:pointer) or write.path.has(:slice_element) or write.path.has(:map_element)

  claim not subject.must_report(event)
}

// **Rule 2.** Nor is one that some run goes on to read.
pub proof fn read_writes_are_not_reported(
  subject: Subject,
  event: Event,
  write: Access,
  later: Event,
  reading: Access,
) {
  require subject.effects.made_by(event) == [write]
  require subject.variable.events.has(later), subject.effects.made_by(later).has(reading)
  require reading.use is :read | :address, overlap(write.path, reading.path)
  require leads(subject.function, subject.variable, event.node, later.node)

  claim not subject.must_report(event)
}

// **Rule 3.** A write inside an unmarked copy is reported if no run goes on to use that part,
// whatever has used it before, as long as no closure or address can.
pub proof fn last_writes_are_reported(
  subject: Subject,
  binding: Event,
  event: Event,
  write: Access,
) {
  require subject.variable.events.has(binding), binding.action is :bind(some(_))
  require not binding.is_marked
  require leads(subject.function, subject.variable, binding.node, event.node)
  require subject.effects.made_by(event).has(write), not event.is_delayed
  require write.use is :write | :update, not is_shared(write.path)
  require every other in subject.variable.events {
    every access in subject.effects.made_by(other) {
      not overlap(write.path, access.path)
        or access.use is :write and not is_shared(access.path)
        or other.node == event.node and access == write
        or access.use is not :address
          and not other.is_delayed
          and not leads(subject.function, subject.variable, event.node, other.node)
    }
  }

  claim subject.must_report(event)
}

// **Rule 10.** A write isn't reported if each copy that it may land on is marked.
pub proof fn writes_to_marked_copies_are_not_reported(subject: Subject, event: Event) {
  require every other in subject.variable.events {
    other.action is not :bind(some(_))
      or other.is_marked
      or not leads(subject.function, subject.variable, other.node, event.node)
        and not may_overtake(
          subject.function,
          subject.variable.events[0].node,
          other.node,
          event.statement?.last_node else event.node,
        )
  }

  claim not subject.must_report(event)
}
