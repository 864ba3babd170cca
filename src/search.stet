// What each part of the search of one function needs to know about it.
import ./callees { Effects }
import ./facts { Event, Function, Position, Variable }
import ./history { Flow, History }
import ./write_rules { Subject }

pub type Search {
  pub readonly function: read Function,
  pub readonly flow: read Flow,
  pub readonly effects: read Effects,
}
  claim @flow.next == @function.next

pub fn Search.new(function: Function, flow: Flow, effects: Effects) -> Search {
  proved require flow.next == function.next

  Search { function, flow, effects }
}

pub spec fn Search.subject(self, variable: Variable) -> Subject {
  Subject { function: @function, variable, effects: @effects }
}

pub spec fn Search.is_history_of(self, history: History, variable: Variable) -> Bool {
  history.flow.next == @function.next
    and @effects.are_nodes_of(history.nodes, variable.events)
    and history.nodes.map(node => node.binds) == write_rules.bindings(@function, variable)
}

pub fn Search.position_of(self, event: Event) -> Position {
  Position { file: @function.at.file, line: event.line, column: event.column }
}

pub fn Search.history_of(self, variable: Variable) -> History {
  claim @is_history_of(result, variable)

  History(@flow, @effects.nodes_of(@function, variable))
}
