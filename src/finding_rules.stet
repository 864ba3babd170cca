// What a finding has to say. Only claims use this, and finder.stet is proved to agree.
import ./callees { Effects }
import ./facts { Event, Function }
import ./finder { Finding, LostWrite }
import ./write_rules { Subject }

pub spec fn is_about(write: LostWrite, function: Function, event: Event) -> Bool {
  write.at.file == function.at.file
    and write.at.line == event.line
    and write.at.column == event.column
    and write.site.node == event.node
    and event.statement == write.site.statement
    and (event.action is not :access(_, target) or write.target == target)
}

// Whether these are the writes that have to be reported, of those that some events make.
pub spec fn are_writes_of(writes: [LostWrite], subject: Subject, events: [Event]) -> Bool {
  every write in writes {
    any event in events {
      subject.must_report(event) and is_about(write, subject.function, event)
    }
  }
    and every event in events {
      if subject.must_report(event) {
        any write in writes { is_about(write, subject.function, event) }
      }
    }
}

// Whether this is the finding for the function's variable with that number.
pub spec fn is_finding(
  finding: Finding,
  function: Function,
  effects: Effects,
  number: Size,
) -> Bool {
  opaque
  number < function.variables.size
    and finding.writes.size > 0
    and are_writes_of(
      finding.writes,
      Subject { function, variable: function.variables[number], effects },
      function.variables[number].events,
    )
}

pub spec fn needs_finding(function: Function, effects: Effects, number: Size) -> Bool {
  opaque
  number < function.variables.size and any event in function.variables[number].events {
    Subject { function, variable: function.variables[number], effects }.must_report(event)
  }
}
