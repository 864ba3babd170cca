// Finds the calls that are handed a lost change, and never read it.
import ./facts { Event, Position, Variable }
import ./field_path { overlap }
import ./finding_rules as rules
import ./history { History }
import ./losses { LostWrite }
import ./search { Search }

// A call that may be handed a lost change by value. `text` is its callee, such as `t.Name`.
pub data Bystander { at: Position, text: Text }

// Says for each event whether it may hand a call something that's lost by the write at node `at`.
fn handovers_after(search: Search, variable: Variable, history: History, at: Size) -> List<Bool> {
  proved require search.is_history_of(history, variable)
  proved require any event in variable.events { event.node == at }

  claim result.size == variable.events.size
  claim every index, event in variable.events {
    result[index] == rules.hands_over_loss(search.subject(variable), event, at)
  }

  lost = history.nodes[at].accesses.filter(access => history.is_lost(at, access))
  prove every writer in variable.events {
    if writer.node == at {
      every write in search.effects.made_by(writer) {
        history.is_lost(at, write) == search.subject(variable).is_lost(writer, write)
      }
    }
  }

  followers = history.followers(at)
  prove every writer in variable.events {
    every event in variable.events {
      if writer.node == at {
        followers[event.node] == search.subject(variable).timing(event, writer).may_be_after
      }
    }
  }

  variable.events.map(
    event => event.action is :hand_over(given)
      and followers[event.node]
      and lost.any(write => overlap(write.path, given.path))
  )
}

// The calls that the marked events make. One may be handed the variable more than once.
fn marked_calls(search: Search, events: [Event], marks: [Bool]) -> List<Bystander> {
  proved require marks.size == events.size

  claim rules.are_in_order(result)
  claim every call: Bystander {
    result.has(call)
      == any index, event in events { marks[index] and rules.names(call, search.function, event) }
  }

  var found = Set<Bystander>()
  for index, event in events {
    invariant every call: Bystander {
      found.has(call) == any done in 0..index {
        marks[done] and rules.names(call, search.function, events[done])
      }
    }

    if marks[index] and event.action is :hand_over(given) {
      found.add(Bystander { at: search.position_of(event), text: given.text })
    }
  }

  found.keys().sorted_by(call => call.at)
}

pub fn bystanders_of(search: Search, variable: Variable, writes: [LostWrite]) -> List<Bystander> {
  proved require rules.are_writes_of(writes, search.subject(variable), variable.events)

  claim rules.are_bystanders_of(result, search.subject(variable), writes)

  if not variable.events.any(event => event.action is :hand_over(_)) { return [] }
  history = search.history_of(variable)
  var marks = List.filled(variable.events.size, false)
  for at, write in writes {
    invariant every index, event in variable.events {
      marks[index] == any done in writes[..at] {
        rules.hands_over_loss(search.subject(variable), event, done.site.node)
      }
    }

    more = handovers_after(search, variable, history, write.site.node)
    marks = List.filled_by(marks.size, index => marks[index] or more[index])
  }

  marked_calls(search, variable.events, marks)
}
