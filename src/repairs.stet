// Chooses the repair that fits a copy, and puts both into words.
import ./facts { Holder, Origin, Position }

pub type Repair =
  | pointer_receiver
  | pointer_parameter
  | take_address
  | store_back
  | store_by_hand  // No store can be spelled, since the original is out of reach.
  | assert_pointer
  | return_pointer
  | hold_pointers
  | drop_copy

// One place where a variable becomes a copy.
pub data Copying {
  at: Position,
  node: Size,
  function: Position,  // where the name of the function that it's in is declared
  variable: Text,
  number: Size,  // its index in the function's variables
  type_name: Text,
  origin: Origin,
  is_only_value: Bool,  // The variable is given no other value, so it could be a pointer instead.
  is_of_whole_copy: Bool,  // The original is all of a variable that's a copy too, as in `t := t`.
  is_original_hidden: Bool,  // A name in the original is declared again in the variable's scope.
  whole_uses: List<Int>,  // the lines that use the variable, and not just a part of it
  is_substituted: Bool = false,  // Assigning through a pointer may overwrite it with another truck.
  is_overwritten: Bool = false,  // The original, or for a store a part, may be assigned first.
  is_store_safe: Bool = false,  // A store may be spelled out.
  is_index_safe: Bool = false,  // A loop's collection may be spelled again in each round.
  is_redeclared: Bool = false,  // A loop's body declares the same name, outside any inner block.
  is_displaced: Bool = false,  // An append may move it first, or its variable be replaced.
  is_used_late: Bool = false,  // The copy may be used once its whole original is overwritten.
  shared_variable: Text? = none,  // a loop's, which has the original, if the copy may be kept
}

table choose(
  holder: Holder,
  is_substituted: Bool,
  is_only_value: Bool,
  can_be_dropped: Bool,
) -> Repair {
  :receiver  | _     | _    | _     => :pointer_receiver
  :parameter | _     | _    | _     => :pointer_parameter
  :memory    | false | true | true  => :drop_copy
  :memory    | false | true | false => :take_address
  :memory    | _     | _    | _     => :store_back
  :map       | _     | _    | _     => :store_back
  :interface | false | _    | _     => :assert_pointer
  :getter    | false | _    | _     => :return_pointer
  :elsewhere | false | _    | _     => :hold_pointers
  :library   | _     | _    | _     => :store_by_hand
  _          | true  | _    | _     => :store_by_hand
}

pub fn Copying.repair(self) -> Repair {
  // Go allows neither of the first two otherwise.
  claim if result is :take_address { @origin.holder is :memory }
  claim if result is :store_back { @origin.holder is :memory | :map }
  claim (result is :pointer_receiver) == (@origin.holder is :receiver)
  claim (result is :pointer_parameter) == (@origin.holder is :parameter)

  // No pointer is given another truck, unless it's one that comes with a warning.
  claim if @is_substituted {
    result is :store_back | :store_by_hand | :pointer_receiver | :pointer_parameter
  }

  // Nobody is told to change a library.
  claim if @origin.holder is :library { result is :store_by_hand }

  can_be_dropped = @is_of_whole_copy and not @is_original_hidden
  choose(@origin.holder, @is_substituted, @is_only_value, can_be_dropped)
}

// Whether the repair has the copy's uses go straight to an original in the same function.
pub fn Copying.becomes_original(self) -> Bool { @repair() is :take_address | :drop_copy }

// Finishes the words "t is a copy of".
pub fn Copying.original(self) -> Text {
  if @origin.range is some(range) { return "an element of {range.collection}" }

  match @origin.holder {
    :receiver => "the {@type_name} that {@origin.original} is called on"
    :parameter => "the {@type_name} that's passed to {@origin.original}"
    :interface => "the {@type_name} in {@origin.original}"
    :getter => "the {@type_name} that {@origin.original} looks up"
    :memory | :map | :elsewhere | :library => @origin.original
  }
}

fn address_of(place: Str) -> Text {
  if place.strip_prefix("*") is some(pointer) { "{pointer}" } else { "&{place}" }
}

fn Copying.advice_to_take_address(self) -> Text {
  original = @origin.original
  range = @origin.range else return "point at the original: {@variable} := {address_of(original)}"
  if not @is_index_safe {
    // A variable that held the array itself would be one more copy.
    kept = if range.is_array { address_of(range.collection) } else { range.collection }
    return "keep {kept} in a variable, loop over it by index, and point {@variable} at each element"
  }

  "loop by index, and point at each element: for {range.key} := range {range.collection} \{ {@variable} := &{original}"
}

const may_be_gone = "but the original may have been changed or removed by then"

fn Copying.advice_to_store_by_hand(self) -> Text {
  "store {@variable} back where it came from, after the change"
}

fn Copying.advice_to_store_back(self) -> Text {
  if not @is_store_safe {
    vague = @advice_to_store_by_hand()
    return if @is_overwritten { "{vague} ({may_be_gone})" } else { vague }
  }

  store = "store it back after the change: {@origin.original} = {@variable}"
  range = @origin.range else return store
  "loop with {range.key}, {@variable}, and {store}"
}

fn Copying.advice_to_hold_pointers(self) -> Text {
  range = @origin.range
    else return "put pointers in the map, interface or channel that {@origin.original} comes from, and write through those"

  "have {range.collection} give pointers to the originals, of type *{@type_name}"
}

// Where a report's repairs put a variable's name alone, by the variable's number. They're made
// together, so it takes over the uses of a copy of it that's dropped, and a store may assign to it.
pub type NewUses { lines: Map<Size, List<Int>>, stored_to: Set<Size> }

// The number of the variable that's named as the whole original, as t is in `u := t`.
fn Copying.named_original(self) -> Size? {
  if @is_of_whole_copy and not @origin.original.starts_with("*") {
    @origin.taken_from?.variable
  } else {
    none
  }
}

pub fn NewUses.new(report: [Copying]) -> NewUses {
  var heirs = Map<Size, Size>(), found = NewUses { lines: Map(), stored_to: Set() }
  for copying in report {
    if copying.repair() is :drop_copy and copying.named_original() is some(original) {
      heirs[copying.number] = original
    }
  }

  for copying in report {
    // This ends, since a copy that's dropped is declared after its original.
    var heir = copying.named_original() else continue
    while heirs.get(heir) is some(next) { heir = next }

    if copying.repair() is :drop_copy {
      found.lines.get_or_insert(heir, []).extend(copying.whole_uses)
    }

    if copying.is_store_safe { found.stored_to.add(heir) }
  }

  found
}

fn Copying.may_lose_original(self) -> Bool { @is_displaced or @is_overwritten or @is_used_late }

fn Copying.advice_to_finish(self) -> Text {
  "finish with {@variable} before the original is replaced, or moved by an append"
}

// What else it takes to make the variable a pointer.
fn Copying.reminder(self, added: NewUses) -> Text {
  var jobs = List<Text>()

  // A use such as `print(t)` may still compile once t is a pointer, and mean something else.
  uses = Set.of(@whole_uses + (added.lines.get(@number) else [])).keys().sorted()
  if not uses.is_empty() {
    lines = if uses.size == 1 { "line" } else { "lines" }
    jobs.push("write *{@variable} on {lines} {uses.map(line => "{line}").join(", ")}")
  }

  if added.stored_to.has(@number) { jobs.push("write *{@variable} in the store") }

  if @is_redeclared {
    jobs.push("put the rest of the loop's body in a block, since it declares another {@variable}")
  }

  if @may_lose_original() { jobs.push(@advice_to_finish()) }

  if jobs.is_empty() { "" } else { " (then {jobs.join(", and ")})" }
}

// What may go wrong once the copy is a pointer, or is dropped.
fn Copying.warning(self) -> Text {
  if @is_substituted {
    " (but assigning to *{@variable} may put another value in the original's place)"
  } else if @shared_variable is some(name) {
    " (but all rounds share {name}, so whatever outlives its round needs its own copy)"
  } else {
    ""
  }
}

pub fn Copying.advice(self, added: NewUses) -> Text {
  claim if @repair() is :store_back {
    if @is_store_safe {
      result.ends_with("store it back after the change: {@origin.original} = {@variable}")
    } else if @is_overwritten {
      result == "store {@variable} back where it came from, after the change ({may_be_gone})"
    } else {
      result == "store {@variable} back where it came from, after the change"
    }
  }

  claim if @repair() is :store_by_hand {
    result == "store {@variable} back where it came from, after the change"
  }

  // The warnings come last.
  claim if @is_substituted and @repair() is :pointer_receiver | :pointer_parameter {
    result.ends_with(
      " (but assigning to *{@variable} may put another value in the original's place)"
    )
  }

  claim if @becomes_original() and @shared_variable is some(name) {
    result.ends_with(
      " (but all rounds share {name}, so whatever outlives its round needs its own copy)"
    )
  }

  original = @origin.original
  pointer = "*{@type_name}"
  notes = "{@reminder(added)}{@warning()}"
  match @repair() {
    :pointer_receiver => "use a pointer receiver: func ({@variable} {pointer}) {original}{notes}"
    :pointer_parameter => "pass a pointer to the original: {@variable} {pointer}{notes}"
    :take_address => "{@advice_to_take_address()}{notes}"
    :store_back => @advice_to_store_back()
    :store_by_hand => @advice_to_store_by_hand()
    :assert_pointer => "put a {pointer} in {original}, and assert that type{notes}"
    :hold_pointers => @advice_to_hold_pointers()
    :return_pointer => "store {@variable} back after the change, or have {original} return a {pointer} to the original"
    :drop_copy => {
      reminder = if @may_lose_original() { " (then {@advice_to_finish()})" } else { "" }
      "drop this copy, and write to {original} itself{reminder}{@warning()}"
    }
  }
}
