// The repairs that a copy can have, which of them fits it, and how they're put into words.
import ./copyings { Copying }
import ./facts { Holder, Loop }

// A repair that needs no more judging once it's chosen. If a variable is substituted, assigning
// through a pointer in its place may overwrite the original with another truck.
pub type Simple =
  | pointer_receiver(is_substituted: Bool)
  | pointer_parameter(is_substituted: Bool)
  | store_by_hand  // No store can be spelled, since the original is out of reach.
  | assert_pointer
  | return_pointer
  | hold_pointers

// A report's repairs are made together. So each is chosen first, and only then judged.
pub type Choice = simple(Simple) | store_back | take_address | drop_copy

pub data Plan { copying: Copying, choice: Choice }

pub type StoreVerdict =
  | safe             // It's spelled out.
  | may_undo_change  // The original, or a part of it, may be assigned first.
  | unsafe           // for some other reason

// What may go wrong once a copy's uses go straight to its original.
pub data Risks {
  is_replaced: Bool,       // All of the original may be overwritten before a write.
  is_used_late: Bool,      // The same goes for any other use of the copy.
  is_displaced: Bool,      // An append may move the original first, or its variable be replaced.
  shared_variable: Text?,  // a loop's, which has the original, if the copy may be kept
}

// How a loop can be made to point at each element.
pub data Indexing {
  range: Loop,
  can_index: Bool,      // Its collection may be spelled again in each round.
  is_redeclared: Bool,  // Its body declares the copy's name, outside any inner block.
}

// A choice that has been judged.
pub type Remedy =
  | simple(Simple)
  | store_back(StoreVerdict)
  | take_address(Indexing?, Risks)  // There's an Indexing if a loop makes the copy.
  | drop_copy(Risks)

pub data Repair { copying: Copying, remedy: Remedy }

table choice_for(
  holder: Holder,
  is_substituted: Bool,
  is_only_value: Bool,
  can_be_dropped: Bool,
) -> Choice {
  :receiver  | _     | _    | _     => :simple(:pointer_receiver(is_substituted))
  :parameter | _     | _    | _     => :simple(:pointer_parameter(is_substituted))
  :memory    | false | true | true  => :drop_copy
  :memory    | false | true | false => :take_address
  :memory    | _     | _    | _     => :store_back
  :map       | _     | _    | _     => :store_back
  :interface | false | _    | _     => :simple(:assert_pointer)
  :getter    | false | _    | _     => :simple(:return_pointer)
  :elsewhere | false | _    | _     => :simple(:hold_pointers)
  :library   | _     | _    | _     => :simple(:store_by_hand)
  _          | true  | _    | _     => :simple(:store_by_hand)
}

pub fn choose(copying: Copying, is_substituted: Bool) -> Choice {
  // Go allows neither of the first two otherwise.
  claim if result is :take_address { copying.origin.holder is :memory }
  claim if result is :store_back { copying.origin.holder is :memory | :map }
  claim (result is :simple(:pointer_receiver(_))) == (copying.origin.holder is :receiver)
  claim (result is :simple(:pointer_parameter(_))) == (copying.origin.holder is :parameter)

  // No pointer is given another truck, unless it's one that comes with a warning.
  claim if is_substituted {
    result is :store_back
      | :simple(:store_by_hand | :pointer_receiver(true) | :pointer_parameter(true))
  }

  // Nobody is told to change a library.
  claim if copying.origin.holder is :library { result is :simple(:store_by_hand) }

  can_be_dropped = copying.is_of_whole_copy and not copying.is_original_hidden
  choice_for(copying.origin.holder, is_substituted, copying.is_only_value, can_be_dropped)
}

pub fn Repair.is_pointer_receiver(self) -> Bool { @remedy is :simple(:pointer_receiver(_)) }

// Where a report's repairs put a variable's name alone, by the variable's number. They're made
// together, so it takes over the uses of a copy of it that's dropped, and a store may assign to it.
pub type NewUses { lines: Map<Size, List<Int>>, stored_to: Set<Size> }

// The number of the variable that's named as the whole original, as t is in `u := t`.
fn named_original(copying: Copying) -> Size? {
  if copying.is_of_whole_copy and not copying.origin.original.starts_with("*") {
    copying.origin.taken_from?.variable
  } else {
    none
  }
}

pub fn NewUses.new(report: [Repair]) -> NewUses {
  var heirs = Map<Size, Size>(), found = NewUses { lines: Map(), stored_to: Set() }
  for repair in report {
    if repair.remedy is :drop_copy(_) and named_original(repair.copying) is some(original) {
      heirs[repair.copying.number] = original
    }
  }

  for repair in report {
    // This ends, since a copy that's dropped is declared after its original.
    var heir = named_original(repair.copying) else continue
    while heirs.get(heir) is some(next) { heir = next }

    if repair.remedy is :drop_copy(_) {
      found.lines.get_or_insert(heir, []).extend(repair.copying.whole_uses)
    }

    if repair.remedy is :store_back(:safe) { found.stored_to.add(heir) }
  }

  found
}

// The places that need a star once the variable is a pointer.
fn NewUses.jobs_for(self, copying: Copying) -> List<Text> {
  var jobs = List<Text>()

  // A use such as `print(t)` may still compile once t is a pointer, and mean something else.
  uses = Set.of(copying.whole_uses + (@lines.get(copying.number) else [])).keys().sorted()
  if not uses.is_empty() {
    lines = if uses.size == 1 { "line" } else { "lines" }
    jobs.push("write *{copying.variable} on {lines} {uses.map(line => "{line}").join(", ")}")
  }

  if @stored_to.has(copying.number) { jobs.push("write *{copying.variable} in the store") }

  jobs
}

fn Indexing.jobs_for(self, copying: Copying) -> List<Text> {
  if not @is_redeclared { return [] }
  ["put the rest of the loop's body in a block, since it declares another {copying.variable}"]
}

fn Risks.jobs_for(self, copying: Copying) -> List<Text> {
  if not (@is_replaced or @is_used_late or @is_displaced) { return [] }
  ["finish with {copying.variable} before the original is replaced, or moved by an append"]
}

// What else the repair takes.
fn reminder(jobs: [Text]) -> Text {
  if jobs.is_empty() { "" } else { " (then {jobs.join(", and ")})" }
}

fn Risks.warning(self) -> Text {
  name = @shared_variable else return ""
  " (but all rounds share {name}, so whatever outlives its round needs its own copy)"
}

fn substitution_warning(copying: Copying, is_substituted: Bool) -> Text {
  if not is_substituted { return "" }
  " (but assigning to *{copying.variable} may put another value in the original's place)"
}

fn address_of(place: Str) -> Text {
  if place.strip_prefix("*") is some(pointer) { "{pointer}" } else { "&{place}" }
}

fn advice_to_take_address(copying: Copying, indexing: Indexing?) -> Text {
  Copying { variable, origin, .. } = copying
  Indexing { range, can_index, .. } =
    indexing else return "point at the original: {variable} := {address_of(origin.original)}"
  if not can_index {
    // A variable that held the array itself would be one more copy.
    kept = if range.is_array { address_of(range.collection) } else { range.collection }
    return "keep {kept} in a variable, loop over it by index, and point {variable} at each element"
  }

  "loop by index, and point at each element: for {range.key} := range {range.collection} \{ {variable} := &{origin.original}"
}

const may_be_gone = "but the original may have been changed or removed by then"

fn advice_to_store_by_hand(copying: Copying) -> Text {
  "store {copying.variable} back where it came from, after the change"
}

fn advice_to_store_back(copying: Copying, verdict: StoreVerdict) -> Text {
  match verdict {
    :unsafe => advice_to_store_by_hand(copying)
    :may_undo_change => "{advice_to_store_by_hand(copying)} ({may_be_gone})"
    :safe => {
      store = "store it back after the change: {copying.origin.original} = {copying.variable}"
      range = copying.origin.range else return store
      "loop with {range.key}, {copying.variable}, and {store}"
    }
  }
}

fn advice_to_hold_pointers(copying: Copying) -> Text {
  range = copying.origin.range
    else return "put pointers in the map, interface or channel that {copying.origin.original} comes from, and write through those"

  "have {range.collection} give pointers to the originals, of type *{copying.type_name}"
}

fn Simple.advice(self, copying: Copying, added: NewUses) -> Text {
  variable = copying.variable
  original = copying.origin.original
  pointer = "*{copying.type_name}"
  stars = reminder(added.jobs_for(copying))
  match self {
    :pointer_receiver(is_substituted) => {
      warning = substitution_warning(copying, is_substituted)
      "use a pointer receiver: func ({variable} {pointer}) {original}{stars}{warning}"
    }
    :pointer_parameter(is_substituted) => {
      warning = substitution_warning(copying, is_substituted)
      "pass a pointer to the original: {variable} {pointer}{stars}{warning}"
    }
    :store_by_hand => advice_to_store_by_hand(copying)
    :assert_pointer => "put a {pointer} in {original}, and assert that type{stars}"
    :hold_pointers => advice_to_hold_pointers(copying)
    :return_pointer => "store {variable} back after the change, or have {original} return a {pointer} to the original"
  }
}

pub fn Repair.advice(self, added: NewUses) -> Text {
  claim if @remedy is :store_back(:safe) {
    result.ends_with(
      "store it back after the change: {@copying.origin.original} = {@copying.variable}"
    )
  }

  claim if @remedy is :store_back(:may_undo_change) {
    result == "store {@copying.variable} back where it came from, after the change ({may_be_gone})"
  }

  claim if @remedy is :store_back(:unsafe) | :simple(:store_by_hand) {
    result == "store {@copying.variable} back where it came from, after the change"
  }

  // The warnings come last.
  claim if @remedy is :simple(:pointer_receiver(true) | :pointer_parameter(true)) {
    result.ends_with(
      " (but assigning to *{@copying.variable} may put another value in the original's place)"
    )
  }

  claim if @remedy is :take_address(_, risks) | :drop_copy(risks)
      and risks.shared_variable is some(name) {
    result.ends_with(
      " (but all rounds share {name}, so whatever outlives its round needs its own copy)"
    )
  }

  match @remedy {
    :simple(simple) => simple.advice(@copying, added)
    :store_back(verdict) => advice_to_store_back(@copying, verdict)
    :take_address(indexing, risks) => {
      var jobs = added.jobs_for(@copying)
      if indexing is some(by_index) { jobs.append(by_index.jobs_for(@copying)) }
      jobs.append(risks.jobs_for(@copying))
      "{advice_to_take_address(@copying, indexing)}{reminder(jobs)}{risks.warning()}"
    }
    :drop_copy(risks) => {
      notes = "{reminder(risks.jobs_for(@copying))}{risks.warning()}"
      "drop this copy, and write to {@copying.origin.original} itself{notes}"
    }
  }
}
