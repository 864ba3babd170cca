// Works out which parts of a value a function may read, through any number of further calls.
import ./call_rules as rules { covers }
import ./facts { Action, Function, Position, Variable }
import ./field_path { Step, is_shared, own_part }

// Paths from a variable to some of its parts.
type Parts = List<List<Step>>

const whole: Parts = [[]]

// The variable for what a parameter is given, unless that has to count as all read.
pub fn received(function: Function, parameter: Size) -> read Variable? {
  variable = try function.variables.first_where(variable => variable.parameter == parameter)

  // A function that ignores a parameter is a stub, or is there to count as a use. But a method has
  // a receiver whether it needs one or not.
  is_stub = parameter > 0 and variable.events.all(event => event.action is :bind(_))
  if is_stub { none } else { variable }
}

// The functions that can be followed, and what each is known to read of a parameter.
pub type Readers {
  pub readonly functions: read Map<Position, Function>,
  known: Map<(Position, Size), Parts>,
}
  claim every key, parts in @known {
    every path: List<Step>, depth: Int {
      if rules.may_read_of(@functions, key.0, key.1, path, depth) { covers(parts, path) }
    }
  }

pub fn Readers.new(functions: Map<Position, Function>) -> Readers {
  claim result.functions == functions

  Readers { functions, known: Map() }
}

// The parts of its variable that an action may read, itself or by a call. An update reads its part,
// and a write through a pointer, a slice or a map reads that.
pub fn Readers.read_by(edit self, action: Action) -> Parts {
  claim @functions == old @functions
  claim every path: List<Step>, depth: Int {
    if rules.may_read(@functions, action, path, depth) { covers(result, path) }
  }

  match action {
    :bind(_) => []
    :access(access, _) if access.use is :write and not is_shared(access.path) => []
    :access(access, _) => [own_part(access.path)]
    :call(call) => @read_of(call.callee, call.parameter).map(part => call.path + part)
    :hand_over(given) => @read_of(given.callee, given.parameter).map(part => given.path + part)
  }
}

fn Readers.read_of(edit self, callee: Position, parameter: Size) -> Parts {
  claim @functions == old @functions
  claim every path: List<Step>, depth: Int {
    if rules.may_read_of(@functions, callee, parameter, path, depth) { covers(result, path) }
  }

  key = (callee, parameter)
  if @known.get(key) is some(parts) { return parts }

  @known[key] = whole  // A recursive call gets this.
  function = @functions.get(callee) else return whole
  variable = received(function, parameter) else return whole

  var parts = Set<List<Step>>()
  for at, event in variable.events {
    invariant every done in variable.events[..at] {
      every path: List<Step>, depth: Int {
        if rules.may_read(@functions, done.action, path, depth) { covers(parts.keys(), path) }
      }
    }

    parts.extend(@read_by(event.action))
  }

  @known[key] = parts.keys()
  parts.keys()
}
