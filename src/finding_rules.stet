// What a finding has to say. Only claims use this, and finder.stet is proved to agree.
import ./bystanders { Bystander }
import ./callees { Effects }
import ./copyings { Copies, Copying }
import ./facts { Event, Function, Origin, Position }
import ./field_path { is_shared, overlap }
import ./finder { Finding }
import ./losses { LostWrite, Reached, Write }
import ./repair_rules
import ./repairs { Repair }
import ./write_rules { Subject }

spec fn is_at(at: Position, function: Function, event: Event) -> Bool {
  at.file == function.at.file and at.line == event.line and at.column == event.column
}

pub spec fn is_about(write: LostWrite, function: Function, event: Event) -> Bool {
  is_at(write.at, function, event)
    and write.site.node == event.node
    and event.statement == write.site.statement
    and (event.action is not :access(_, target) or write.target == target)
}

// Whether these are the writes that have to be reported, of those that some events make.
pub spec fn are_writes_of(writes: [LostWrite], subject: Subject, events: [Event]) -> Bool {
  every write in writes {
    any event in events {
      subject.must_report(event) and is_about(write, subject.function, event)
    }
  }
    and every event in events {
      if subject.must_report(event) {
        any write in writes { is_about(write, subject.function, event) }
      }
    }
}

// Whether one event may hand a call something that another, at node `at`, has written and lost.
pub spec fn hands_over_loss(subject: Subject, event: Event, at: Size) -> Bool {
  opaque
  event.action is :hand_over(given) and any other in subject.variable.events {
    other.node == at
      and subject.timing(event, other).may_be_after
      and any write in subject.effects.made_by(other) {
        subject.is_lost(other, write) and overlap(write.path, given.path)
      }
  }
}

pub spec fn names(call: Bystander, function: Function, event: Event) -> Bool {
  is_at(call.at, function, event) and event.action is :hand_over(given) and call.text == given.text
}

// Whether they're in order of position, with none twice.
pub spec fn are_in_order(calls: [Bystander]) -> Bool {
  every later in 0..calls.size {
    every earlier in 0..later {
      calls[earlier].at <= calls[later].at and calls[earlier] != calls[later]
    }
  }
}

// Whether these are just the calls that may be handed what one of the writes has lost, in order.
pub spec fn are_bystanders_of(calls: [Bystander], subject: Subject, writes: [LostWrite]) -> Bool {
  opaque
  every call: Bystander {
    calls.has(call) == any event in subject.variable.events {
      names(call, subject.function, event)
        and any write in writes { hands_over_loss(subject, event, write.site.node) }
    }
  } and are_in_order(calls)
}

// A node that makes the variable with this number a copy of an original.
pub spec data Binding { number: Size, node: Size, origin: Origin }

pub spec fn binding_of(copying: Copying) -> Binding {
  Binding { number: copying.number, node: copying.node, origin: copying.origin }
}

spec fn Binding.is_made_by(self, event: Event) -> Bool {
  event.node == @node and event.action is :bind(some(origin)) and origin == @origin
}

// Whether this is one of those copies, and the variable with that number may still be it at a node,
// whose statement ends at `last`.
pub spec fn Binding.reaches(
  self,
  function: Function,
  number: Size,
  copies: Copies,
  node: Size,
  last: Size,
) -> Bool {
  @number == number
    and number < function.variables.size
    and any event in function.variables[number].events {
      @is_made_by(event) and write_rules.makes(event, copies)
    }
    and write_rules.counts_at(function, function.variables[number], copies, @node, node, last)
}

// Whether the original of this copy may be a part of that one, and not just reached through it.
pub spec fn Binding.is_taken_from(self, function: Function, outer: Binding) -> Bool {
  opaque
  @origin.taken_from is some(link)
      and not is_shared(link.path)
      and outer.reaches(function, link.variable, :all, link.node, link.node)
    or any container in @origin.containers {
      outer.reaches(function, container.variable, :all, container.node, container.node)
    }
}

pub spec data Chain { bindings: List<Binding> }

pub spec fn Chain.joins(self, function: Function, inner: Binding, outer: Binding) -> Bool {
  @bindings.size > 0
    and @bindings[0] == inner
    and @bindings[@bindings.size - 1] == outer
    and every at in 1..@bindings.size { @bindings[at - 1].is_taken_from(function, @bindings[at]) }
}

// Whether this copy is that one, or is taken from it through any number of others.
pub spec fn Binding.is_within(self, function: Function, outer: Binding) -> Bool {
  opaque
  any chain: Chain { chain.joins(function, self, outer) }
}

// Whether the copying names a copy that the function makes, and says where.
pub spec fn is_true_to(copying: Copying, function: Function) -> Bool {
  opaque
  copying.number < function.variables.size
    and copying.function == function.at
    and copying.variable == function.variables[copying.number].name
    and any event in function.variables[copying.number].events {
      binding_of(copying).is_made_by(event) and is_at(copying.at, function, event)
    }
}

pub spec fn has_binding(copyings: [Copying], binding: Binding) -> Bool {
  any copying in copyings { binding_of(copying) == binding }
}

// Whether these are the unmarked copies of a variable that the writes may land on.
pub spec fn are_copyings_for(
  copyings: [Copying],
  writes: [LostWrite],
  function: Function,
  number: Size,
) -> Bool {
  every copying in copyings {
    is_true_to(copying, function) and any write in writes {
      binding_of(copying)
        .reaches(function, number, :unmarked, write.site.node, write.site.statement.last_node)
    }
  }
    and every write in writes {
      every binding: Binding {
        if binding.reaches(
          function, number, :unmarked, write.site.node, write.site.statement.last_node,
        ) {
          any copying in copyings { copying.node == binding.node }
        }
      }
    }
}

// Whether the report has each copy that one of `inner` is within, and no other.
pub spec fn has_outer_copyings(report: [Copying], inner: [Copying], function: Function) -> Bool {
  every binding: Binding {
    has_binding(report, binding)
      == any copying in inner { binding_of(copying).is_within(function, binding) }
  }
}

pub proof fn is_within_itself(function: Function, binding: Binding) {
  claim binding.is_within(function, binding)

  prove Chain { bindings: [binding] }.joins(function, binding, binding)
}

pub proof fn is_within_next(function: Function, inner: Binding, middle: Binding, outer: Binding) {
  require inner.is_within(function, middle), middle.is_taken_from(function, outer)

  claim inner.is_within(function, outer)

  prove every chain: Chain {
    if chain.joins(function, inner, middle) { inner.is_within(function, outer) }
  } by {
    prove Chain { bindings: chain.bindings + [outer] }.joins(function, inner, outer)
  }
}

// A list that has what each of its copies is taken from has all that they're within.
pub proof fn has_all_around(function: Function, found: [Copying], inner: Binding, outer: Binding) {
  require has_binding(found, inner), inner.is_within(function, outer)
  require every copying in found {
    every next: Binding {
      if binding_of(copying).is_taken_from(function, next) { has_binding(found, next) }
    }
  }

  claim has_binding(found, outer)

  prove every chain: Chain {
    if chain.joins(function, inner, outer) { has_binding(found, outer) }
  } by {
    prove every at in 0..chain.bindings.size { has_binding(found, chain.bindings[at]) }
  }
}

// Whether the copy that's made at `node` may be the one that a write to its own variable lands on.
pub spec fn lands_on(function: Function, number: Size, node: Size, write: Write) -> Bool {
  if number >= function.variables.size { return false }
  variable = function.variables[number]
  write_rules.leads(function, variable, node, write.node)
    or variable.events.first() is some(first)
      and write_rules.may_overtake(function, first.node, node, write.statement.last_node)
}

pub spec fn Binding.is_within_node(self, function: Function, node: Size) -> Bool {
  any outer: Binding { outer.node == node and @is_within(function, outer) }
}

pub spec fn lists(reached: Reached, node: Size, write: Write) -> Bool {
  reached.get(node) is some(writes) and writes.has(write)
}

pub spec fn has_site(writes: [LostWrite], site: Write) -> Bool {
  any write in writes { write.site == site }
}

// Whether each copy is listed with just those of the writes that may land on it, or on one of
// `inner` within it.
pub spec fn has_reached_writes(
  reached: Reached,
  writes: [LostWrite],
  inner: [Copying],
  function: Function,
  number: Size,
) -> Bool {
  every node: Size, site: Write {
    lists(reached, node, site)
      == (has_site(writes, site) and any copying in inner {
        lands_on(function, number, copying.node, site)
          and binding_of(copying).is_within_node(function, node)
      })
  }
}

pub spec fn copyings_in(report: [Repair]) -> [Copying] { report.map(repair => repair.copying) }

// Whether this is the finding for the function's variable with that number.
pub spec fn is_finding(
  finding: Finding,
  function: Function,
  effects: Effects,
  number: Size,
) -> Bool {
  opaque
  if number >= function.variables.size { return false }
  variable = function.variables[number]
  report = finding.repairs + finding.outer_repairs
  inner = copyings_in(finding.repairs)

  finding.writes.size > 0
    and are_writes_of(finding.writes, Subject { function, variable, effects }, variable.events)
    and are_bystanders_of(
      finding.bystanders,
      Subject { function, variable, effects },
      finding.writes,
    )
    and are_copyings_for(inner, finding.writes, function, number)
    and has_outer_copyings(copyings_in(report), inner, function)
    and every copying in copyings_in(report) { is_true_to(copying, function) }
    and any reached: Reached {
      has_reached_writes(reached, finding.writes, inner, function, number)
        and repair_rules.are_repairs_right(report, reached, function, effects)
    }
}

pub spec fn needs_finding(function: Function, effects: Effects, number: Size) -> Bool {
  opaque
  number < function.variables.size and any event in function.variables[number].events {
    Subject { function, variable: function.variables[number], effects }.must_report(event)
  }
}

// **Rule 10.** Each finding has a copy that loses its writes, and none of those is marked.
pub proof fn findings_are_about_unmarked_copies(
  finding: Finding,
  function: Function,
  effects: Effects,
  number: Size,
) {
  require is_finding(finding, function, effects, number)

  claim finding.repairs.size > 0
  claim every copying in copyings_in(finding.repairs) {
    any event in function.variables[number].events {
      event.node == copying.node and event.action is :bind(some(_)) and not event.is_marked
    }
  }

  // The first write lands on some unmarked copy, which the finding has to name.
  variable = function.variables[number]
  site = finding.writes[0].site
  prove every event in variable.events {
    if event.action is :bind(some(origin))
        and not event.is_marked
        and write_rules.counts_at(
          function, variable, :unmarked, event.node, site.node, site.statement.last_node,
        ) {
      Binding { number, node: event.node, origin }.reaches(
        function, number, :unmarked, site.node, site.statement.last_node,
      )
    }
  }
}
