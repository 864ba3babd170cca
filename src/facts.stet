// What the Go side finds in a package. These are plain facts about the code, and Stet judges them.
import ./closures { Closure }
import ./field_path { Step }
import ./history { Access }

// A place in a source file. The column counts bytes, as Go's own tools do.
pub data Position { file: Text, line: Int, column: Int }

Position is Ordered

// The first syntax or type error in some code.
pub data Problem { at: Position, message: Text }

// Where the original of a copy is.
pub type Holder =
  | receiver
  | parameter
  | memory  // somewhere that has an address: a variable, a field, a slice or behind a pointer
  | map     // an element of a map, which can be assigned but has no address
  | interface
  | getter     // behind a function that returns a copy of it
  | elsewhere  // out of reach, as what a channel or an iterator yields is
  | library    // behind an iterator from the standard library or a downloaded module

// A range statement. `key` is its name for the index or key, or else a name that's free.
pub data Loop { collection: Text, key: Text, is_array: Bool }

// The part of another of the function's variables that a node reads.
pub data Link { variable: Size, path: List<Step>, node: Size }

// Another of the function's variables, as it is at a node.
pub data Container { variable: Size, node: Size }

// A loop's variable that all of its rounds use, and the node at which the loop assigns it.
pub data SharedVariable { name: Text, node: Size }

// A stretch of source, as offsets in bytes.
pub data Span { from: Int, to: Int }

// One declaration of a name. It's in scope from `start` to the end of its block. A name from
// outside the function has a block that holds everything.
pub data Name { text: Text, block: Span, start: Int }

// Storage that's reached from a name of any type. Here a slice or a map is a pointer to an array,
// whose constant indexes are numbered only to tell them apart.
pub data Place { name: Name, path: List<Step> }

// What's in the store that would put a copy back, such as `byID[id] = t`.
pub data Destination {
  variable: Name,
  key: Name?,            // of the loop that made the copy, even if the repair has to declare it
  names: List<Name>,     // the others
  place: Place?,         // It's none if the address is computed.
  indexes: List<Place>,  // what its indexes and keys are worked out from, apart from the loop's key
  picked_at: Size,       // the node after which those were evaluated
}

pub type Change =
  | declaration
  | renewal  // The next round of a `for` gets a new variable, with the same value.
  | replacement
  | revision   // The new value is made from the old, as in `id++` or `t = t.Refueled()`.
  | extension  // a revision that leaves a slice's elements at their indexes: `s = append(s, t)`

// An index or a key that's just a name. `depth` is the size of the path to its element.
pub data Subscript { depth: Size, name: Name }

// What a node assigns to.
pub data Mutation {
  node: Size,
  place: Place,
  subscripts: List<Subscript>,
  change: Change,
  stored: Name?,  // the variable that's the whole value, unless the statement assigns to that too
}

pub data Statement {
  span: Span,
  last_node: Size,
  has_room: Bool = true,  // for a store to follow, as a `return` or a deferred call hasn't
}

// How a variable came to be a copy.
pub data Origin {
  holder: Holder,
  // an expression such as `trucks[i]`, or a function's name
  original: Text,
  is_repeatable: Bool,  // Evaluating `original` again has no effects, and the copy doesn't hide it.
  is_element: Bool,     // of a slice, an array or a map, which a loop or an index gives
  range: Loop?,
  taken_from: Link?,
  // what else the original may be inside, by way of a slice or a pointer in a local variable
  containers: List<Container>,
  // those that the original may be inside, of the loops that the copy is made in
  shared_variables: List<SharedVariable>,
  destination: Destination?,  // There's one if the holder is memory or a map.
}

// The nodes from one, up to but not including another.
pub data Nodes { from: Size, to: Size }

// A call that's given the address of a part of a variable.
pub data Call {
  at: Position,
  callee: Position,  // where its name is declared
  parameter: Size,   // 0 for the receiver, and then from 1
  path: List<Step>,
  text: Text,           // the callee, as it's spelled in the source
  is_for_effect: Bool,  // Its results are dropped, or it only returns an error.
  // those of the same expression, which Go may put off until after the call
  preceding: List<Nodes>,
}

// A call that's handed a part of a variable by value. Its fields are as in Call.
pub data Handover { callee: Position, parameter: Size, path: List<Step>, text: Text }

pub type Action =
  | bind(Origin?)         // The variable is declared or given a fresh value, which may be a copy.
  | access(Access, Text)  // The text is a write's target, as it's spelled in the source.
  | call(Call)
  | hand_over(Handover)

// What one node of a function does to a variable. It's delayed if it may run at any later time.
pub data Event {
  node: Size,
  line: Int,
  column: Int,
  is_delayed: Bool,
  is_marked: Bool,  // Its line ends with the marker, so any copy that it makes is on purpose.
  action: Action,
  statement: Statement?,  // the one that it's in, if it may be a write
}

// A variable that holds a struct or an array, a parameter, or else what a pointer parameter points
// to.
pub data Variable {
  name: Text,
  type_name: Text,
  events: List<Event>,
  whole_uses: List<Int>,  // the lines where its name stands alone, as in `print(t)` or `&t`
  // the nodes whose write to all of it may put another truck there, as `t = repo.Get(t.ID)` does
  substitutions: List<Size>,
  parameter: Size?,  // the number of the one that it is, or that points to it, as in Call
}

pub fn Variable.may_be_copy(self) -> Bool { @events.any(event => event.action is :bind(some(_))) }

// `next` lists, for each node, those that may run right after it. A node has at most one event.
pub data Function {
  at: Position,
  variables: List<Variable>,
  next: List<List<Size>>,
  names: List<Name>,          // the local ones that are spelled like one in a destination
  mutations: List<Mutation>,  // of the names that are spelled so
  closures: List<Closure>,
}

pub type RelianceKind =
  | assignment  // to an interface, which includes passing, returning, sending and converting
  | comparison
  | assertion
  | type_argument
  | no_address  // The method is used on a value that has no address, such as a map's element.

// Code that only compiles while some methods have value receivers.
pub data Reliance {
  at: Position,
  kind: RelianceKind,
  text: Text,
  from: Text,               // the type that has the methods
  to: Text,                 // the type that needs them
  methods: List<Position>,  // where their names are declared
}

// Code that has a problem gives no other facts.
pub data Facts { problem: Problem?, functions: List<Function>, reliances: List<Reliance> }
