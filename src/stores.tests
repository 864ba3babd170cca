import ./repairs { NewUses }
import ./samples

const declarations = """
  package fleet
  type Key struct \{ A, B int }
  type Yard struct \{ byID map[int]Truck; first Truck; current, calls int }
  func (t *Truck) Drain() error \{ t.Fuel = 0; return nil }
  func (t Truck) Refueled() Truck \{ t.Fuel = 100; return t }
  func (w *Tire) Roll() \{ w.Wear++ }
  func drain(t *Truck) \{ t.Fuel = 0 }
  func find(miles int) Truck
  const zero = 0
  var home int
  func f(m map[int]Truck, all []Truck, p *Truck, y *Yard, k, n int, c bool, x any) (result int)
  """

const warning = "(but the original may have been changed or removed by then)"

fn store_in(advice: Str) -> Text {
  if advice.ends_with(warning) { "!" } else { advice.cut_text("after the change: ").1 else "?" }
}

// The stores in the reports on a function's body, with `?` for each that isn't spelled out, or `!`
// if that comes with the warning.
fn stores_in(body: Str) -> Text {
  findings = samples.findings_of("{declarations} \{ {body}; return }")
  findings
    .flat_map(finding => finding.all_repairs())
    .filter(repair => repair.remedy is :store_back(_))
    .map(repair => store_in(repair.advice(NewUses([]))))
    .join("; ")
}

test "each name has to mean the same after every write" {
  expect stores_in(`t := m[k]; { k := 0; use(k) }; t.Fuel--`) == "m[k] = t"
  expect stores_in(`t := m[k]; { t.Fuel--; k := 0; use(k) }`) == "m[k] = t"
  expect stores_in(`t := m[k]; t.Name = ""; { k := 0; t.Fuel = k }`) == "?"
  expect stores_in(`t := m[k]; { m := 0; t.Fuel = m }`) == "?"
  expect stores_in(`t := m[zero]; const zero = 1; t.Fuel--`) == "?"
  expect stores_in(`t := m[home]; home := 1; t.Fuel = home`) == "?"
  expect stores_in(`t := m[len(all)]; len := 1; t.Fuel = len`) == "?"
  expect stores_in(`t := m[int(k)]; type int bool; t.Fuel--`) == "?"
  expect stores_in(`t := m[k]; switch k := x.(type) { case int: t.Fuel = k }`) == "?"
  expect stores_in(`t := m[k]; func(k int) { t.Fuel-- }(1)`) == "?"
  expect stores_in(`t := y.byID[k]; byID := 0; t.Fuel = byID`) == "y.byID[k] = t"
  expect stores_in(`t := m[k]; k: for { t.Fuel--; break k }`) == "m[k] = t"
  expect stores_in(`switch { case c: id := 1; t := m[id]; t.Fuel-- }`) == "m[id] = t"
}

test "the store goes after the whole of the write's statement" {
  expect stores_in(`t := m[k]; { k := t.Drain(); use(k) }`) == "?"
  expect stores_in(`t := m[k]; { k := func() { t.Fuel-- }; k() }`) == "m[k] = t"
  expect stores_in(`t := m[k]; t.Fuel = func(k int) int { return k }(1)`) == "m[k] = t"
}

test "no store can follow a write in the head of an if, a for, a switch or a select" {
  head = each(
    `if t.Fuel--; c {}`,
    `if c {} else if t.Fuel--; c {}`,
    `for t.Fuel--; c; {}`,
    `for ; c; t.Fuel-- {}`,
    `for t.Fuel = range 3 { k := 0; use(k) }`,
    `switch t.Fuel--; k {}`,
    `switch t.Fuel--; x.(type) {}`,
    `select { case t.Fuel = <-make(chan int): k := 0; use(k) }`,
    `t.Miles++; if t.Fuel--; c {}`,
    `w := t.Spare; if w.Wear++; c {}`,
  )

  expect stores_in("t := m[k]; {head}") == "?"
  expect stores_in("t := m[k]; m[k] = *p; {head}") == "!"
}

test "but one can in their bodies, after them, and in a closure that's in a head or a return" {
  code = each(
    `if n++; c { t.Fuel-- }`,
    `for n = 0; c; n++ { t.Fuel-- }`,
    `switch n++; n { case 0: t.Fuel-- }`,
    `select { case n = <-make(chan int): t.Fuel-- }`,
    `select { case make(chan int) <- n: default: t.Fuel-- }`,
    `select { case make(chan func()) <- func() { t.Fuel-- }: }`,
    `for range all {}; t.Fuel--`,
    `if g := func() { t.Fuel-- }; c { g() }`,
    `return func() int { t.Fuel--; return 0 }()`,
  )

  expect stores_in("t := m[k]; {code}") == "m[k] = t"
  expect stores_in(`t := m[k]; if t.Fuel = func() int { return 1 }(); c {}`) == "?"
}

test "a loop's variables may hide its collection, and its key ends with it" {
  expect stores_in(`for m, t := range m { t.Fuel = m }`) == "?"
  expect stores_in(`var t Truck; for _, t = range m { goto done }; return; done: t.Fuel--`) == "?"
  expect stores_in(`var t Truck; for k, t = range m { goto done }; return; done: t.Fuel--`)
    == "m[k] = t"
}

test "the copy's own name has to be visible too" {
  expect stores_in(`t := m[k]; q := &t; { t := 1; q.Fuel = t }`) == "?"
  expect stores_in(`t := m[k]; for _, t := range t.Tires { t.Wear++ }`) == "?"
  expect stores_in(`var w Tire; { t := m[k]; w = t.Spare }; w.Wear++`) == "?; ?"
  expect stores_in(`t := m[k]; { t := t; { t := t; t.Fuel-- } }`) == "m[k] = t"
}

test "the index that an inner loop's repair declares may hide a name" {
  expect stores_in(`i := 0; t := m[i]; for _, w := range t.Tires { w.Wear++ }`) == "?"
  expect stores_in(`t := m[k]; for _, w := range t.Tires { w.Wear++ }`) == "m[k] = t"
}

test "the variable can't hold a value from elsewhere" {
  expect stores_in(`t := m[k]; if c { t = Truck{} }; t.Fuel--`) == "?"
  expect stores_in(`t := m[k]; if c { t = m[k] }; t.Fuel--`) == "?; ?"
  expect stores_in(`for k, t := range m { if c { t = m[0] }; t.Fuel = k }`) == "?"
  expect stores_in(`t := m[k]; t.Fuel, t = 0, m[n]`) == "?"
  expect stores_in(`switch t := x.(type) { case Truck: if c { t = m[k] }; t.Fuel-- }`) == "?"
  expect stores_in(`t := *p; { t := t.Refueled(); if c { t = m[k] }; t.Fuel-- }`) == "?"
  expect stores_in(`t := m[k]; t = t.Refueled(); t.Fuel--`) == "m[k] = t"
  expect stores_in(`t := m[k]; use(t); t = Truck{}`) == "m[k] = t"
  expect stores_in(`t := m[k]; if c { t = m[n]; use(t); return }; t.Fuel--`) == "m[k] = t"
}

type Fate = spelled | moved | overwritten

// What a change does to the store of a copy.
fn fate_of(original: Str, change: Str) -> Fate {
  locals = """
    var key Key; var ids []int; var name []byte; var cells [2]Truck; var grid [][]Truck
    var byKey map[Key]Truck; var byName map[string]Truck; var byPointer map[*Truck]Truck
    var yards map[string]*Yard; var outer struct\{ *Yard }; var t Truck
    """

  stores = stores_in("{locals}; t = {original}; {change}; t.Fuel--")
  if stores == "?" { return :moved }
  if stores == "!" { return :overwritten }
  expect stores == "{original} = t"
  :spelled
}

test fate_of {
  "m[k]", "k, n = n, k"                           => :moved
  "m[k]", "n++; m[n] = *p; m[k] = *p"             => :overwritten
  "m[k]", `for k = range 3 {}`                    => :moved
  "m[k]", `select { case k = <-make(chan int): }` => :moved
  "m[k]", "k, fresh := 1, 2; use(fresh)"          => :moved
  "m[-k + n]", "k--"                              => :moved
  "m[home]", "home++"                             => :moved
  "m[int(int8(k))]", "k++"                        => :moved
  "m[ids[0]]", "ids[1]++"                         => :spelled
  "m[ids[0]]", "ids[k]++"                         => :moved
  "m[ids[k]]", "k++"                              => :moved
  "m[len(m)]", "m[0] = *p"                        => :overwritten
  "all[len(m)]", "m[0] = *p"                      => :moved
  "m[p.Heat]", "p.Engine = nil"                   => :moved
  "all[len(all) - 1]", "all[0] = *p"              => :overwritten
  "all[len(all) - 1]", "all = all[1:]"            => :moved
  "all[k]", "all = append(all, *p)"               => :moved
  "all[k:][0]", "k++"                             => :moved
  "cells[k]", "cells[n] = *p"                     => :overwritten
  "cells[:][k]", "cells[n] = *p"                  => :overwritten
  "cells[len(cells) - 1]", "cells[0] = *p"        => :spelled
  "m[len(all)]", "all[0] = *p"                    => :spelled
  "cells[k]", `cells = [2]Truck{}`                => :overwritten
  "grid[0][k]", "grid[1] = nil; grid[0][n] = *p"  => :overwritten
  "grid[0][k]", "grid[n] = nil"                   => :moved
  "byKey[key]", "key.B++"                         => :moved
  "m[key.A]", "key.B++"                           => :spelled
  "m[key.A]", `key = Key{}`                       => :moved
  "byName[string(name)]", "name[0]++"             => :moved
  "byPointer[p]", "p.Fuel++"                      => :spelled
  "*p", "p = p.Towed"                             => :moved
  "*p", "p.Towed = nil"                           => :overwritten
  "*p.Towed", `*p = Truck{}`                      => :moved
  "y.first", "y = nil"                            => :moved
  "y.first", `*y = Yard{}`                        => :overwritten
  "outer.first", "outer.Yard = nil"               => :moved
  "outer.byID[k]", "outer.Yard.byID = nil"        => :moved
  "x.(*Yard).first", "x = nil"                    => :moved
  `yards["a"].first`, `yards["b"] = nil`          => :spelled
  `yards["a"].first`, `yards["a"] = nil`          => :moved
  "m[k]", "n++; y.byID[k] = *p"                   => :spelled
  "m[0]", "m[1] = *p"                             => :spelled
  "m[0]", "m[zero] = *p"                          => :overwritten
  "cells[0]", "cells[1] = *p"                     => :spelled
  "grid[0][k]", "grid[1] = nil; grid[1][k] = *p"  => :spelled
  "all[k]", "all[n].Tires[0].Wear++"              => :overwritten
  "all[k]", `all[k].Log = append(all[k].Log, "")` => :overwritten
  "all[k]", `all[k].Log[0] = ""; all[k].Heat++`   => :spelled
  "all[k]", "for _, all[n] = range m \{}"         => :overwritten
  "y.first", "y.calls++"                          => :spelled
  "outer.first", "outer.Yard.first.Seats = 2"     => :overwritten
  "m[k]", "m[k] = t; m[n] = (t)"                  => :spelled
  "m[k]", "m[k] = t.Refueled()"                   => :overwritten
  "m[k]", "\{ t := Truck\{}; m[k] = t }"          => :overwritten
  "y.first", "*y = Yard\{first: t}"               => :overwritten
}

test "delete assigns its key, and clear, copy and an append to a part assign every element" {
  expect fate_of("m[0]", "delete(m, k)") == :overwritten
  expect fate_of("m[0]", "delete(m, 1); delete(y.byID, 0)") == :spelled
  expect fate_of("m[0]", "delete(func() (map[int]Truck, int) \{ return nil, 0 }())") == :spelled
  expect fate_of("all[0]", "clear(all[1:])") == :overwritten
  expect fate_of("cells[0]", "use(copy(cells[:], all))") == :overwritten
  expect fate_of("all[0]", "copy(cells[:], all)") == :spelled
  expect fate_of("all[0]", "clear(all[0].Tires[:])") == :overwritten
  expect fate_of("all[0]", "clear(all[0].Trailers); delete(all[0].Cargo, `a`)") == :spelled
  expect fate_of("all[0]", "use(append((all[:k]), *p))") == :overwritten
  expect fate_of("all[0]", "use(append(all, all[:k]...))") == :spelled
  expect fate_of("m[0]", "clear := use; clear(m)") == :spelled
}

test "those may also move an original, or be put off" {
  expect fate_of("m[ids[0]]", "copy(ids, ids[1:])") == :moved
  expect fate_of(`yards["a"].first`, `delete(yards, "a")`) == :moved
  expect stores_in(`defer delete(m, k); t := m[k]; t.Fuel--`) == "!"
  expect stores_in(`t := m[k]; t.Fuel--; go clear(m)`) == "m[k] = t"
}

test "an overwritten original has its warning, whatever else is wrong with the store" {
  expect stores_in(`t := m[k]; k++; m[k] = *p; t.Fuel--`) == "!"
  expect stores_in(`t := m[<-make(chan int)]; m[0] = *p; t.Fuel--`) == "!"
  expect stores_in(`var t Truck; if c { t = m[k]; m[k] = *p }; t.Fuel--`) == "!"
}

test "only what comes between the copy and a write overwrites it" {
  expect stores_in(`m[k] = *p; t := m[k]; t.Fuel--; m[k] = *p`) == "m[k] = t"
  expect stores_in(`var t Truck; m[k] = *p; if c { t = m[k] } else { m[k] = *p }; t.Fuel--`) == "?"
  expect stores_in(`t := m[k]; for c { t.Fuel--; m[k] = *p }`) == "!"
  expect stores_in(`t := m[k]; t.Fuel, m[k] = 0, *p`) == "!"
  expect stores_in(`var t Truck; m[k], t = *p, m[k]; t.Fuel--`) == "!"
  expect stores_in(`var t Truck; t, m[k] = m[k], t; t.Fuel--`) == "!"
  expect stores_in(`t := m[k]; w := t.Spare; m[k] = *p; w.Wear++`) == "!"
  expect stores_in(`var t Truck; for c { var u Truck; u.Miles++; t = u }; t.Fuel--`) == "?"
}

// A loop copies all of an array before its first round, and a slice a round at a time.
fn store_in_loop(collection: Str, body: Str) -> Text {
  stores_in("var cells [2]Truck; var t Truck; for k, t = range {collection} \{ {body} }")
}

test store_in_loop {
  "cells", "t.Fuel--; cells[1] = *p"            => "!"
  "cells", "t.Fuel--; cells[n].Tires[k].Wear++" => "!"
  "cells", "t.Fuel--; cells[1:][k] = *p"        => "!"
  "cells", "t.Fuel--; k++; cells[k] = *p"       => "!"
  "cells", "cells[1] = t; t.Fuel--"             => "!"
  "cells", "cells[k] = t; t.Fuel--"             => "cells[k] = t"
  "cells", "t.Fuel--; cells[k].Miles++"         => "cells[k] = t"
  "cells", "t.Fuel--; cells[1] = *p; break"     => "cells[k] = t"
  "&cells", "t.Fuel--; cells[1] = *p"           => "(&cells)[k] = t"
  "all", "t.Fuel--; all[1] = *p"                => "all[k] = t"
}

test "a store only counts if the variable may no longer be the copy" {
  expect stores_in(`t := m[k]; if c { t = all[0] }; m[k] = t; t.Fuel--`) == "!; ?"
  expect stores_in(`var t Truck; if c { t = m[k] }; m[k] = t; t.Fuel--`) == "?"
  expect stores_in(`var t Truck; defer func() { m[k] = t }(); t = m[k]; w := t.Spare; w.Wear++`)
    == "m[k] = t"

  // The closure of an earlier round stores that round's truck.
  expect stores_in(`for k, t := range m { use(func() { m[0] = t }); w := t.Spare; w.Wear = k }`)
    == "!"
}

test "a copy in a field of its own original is a change to that" {
  expect stores_in(
    `var boxes []struct{ V any }; b := boxes[0]; b = boxes[1]; boxes[1].V = b; b.V = 1`
  ) == "!"
}

test "a closure may overwrite the original, make the copy or put off the write" {
  expect stores_in(`g := func() { m[k] = *p }; t := m[k]; g(); t.Fuel--`) == "!"
  expect stores_in(`t := m[k]; t.Fuel--; func() { m[k] = *p }()`) == "m[k] = t"
  expect stores_in(`t := m[k]; defer t.Drain(); m[k] = *p`) == "!"
  expect stores_in(`var t Truck; func() { t = m[k]; m[k] = *p }(); t.Fuel--`) == "!"
  expect stores_in(`var t Truck; func() { t = m[k] }(); m[k] = *p; t.Fuel--`) == "!"
  expect stores_in(`var t Truck; m[k] = *p; func() { t = m[k] }(); t.Fuel--`) == "?"
  expect stores_in(`func() { m[k] = *p; t := m[k]; t.Fuel--; m[k] = *p }(); m[k] = *p`)
    == "m[k] = t"
}

test "all of a statement's assignments come after its copy, and before its store" {
  expect stores_in(`var t Truck; t, k = m[k], n; t.Fuel--`) == "?"
  expect stores_in(`var t Truck; k, t = n, m[k]; t.Fuel--`) == "?"
  expect stores_in(`t := m[k]; t.Fuel, k = 0, n`) == "?"
  expect stores_in(`k++; t := m[k]; t.Fuel--; k++`) == "m[k] = t"
  expect stores_in(`t := m[k]; k++; _ = t.Drain()`) == "?"
}

test "a loop keeps to the collection that it began with" {
  expect stores_in(`for k, t := range m { t.Fuel = k; m = nil }`) == "?"
  expect stores_in(`for k, t := range m { t.Fuel = k; m = nil; break }`) == "m[k] = t"
  expect stores_in(`for k, t := range m { k++; t.Fuel-- }`) == "?"
  expect stores_in(`for k, t := range m { t.Fuel--; k++; m[k] = *p }`) == "m[k] = t"
  expect stores_in(`for range 2 { for _, t := range m { t.Fuel-- }; m = nil }`) == "m[key] = t"
  expect stores_in(`var t Truck; for k, t = range all[k:] { t.Fuel-- }`) == "?"
}

test "an outer copy is judged at the inner one's writes" {
  expect stores_in(`t := m[k]; w := t.Spare; k++; w.Wear++`) == "?"
  expect stores_in(`t := m[k]; w := t.Spare; t = m[n]; w.Wear++`) == "?"
  expect stores_in(`t := m[k]; w := t.Spare; w.Wear++; k++; w = p.Spare; w.Size++`)
    == "t.Spare = w; p.Spare = w; m[k] = t"
}

test "so is a copy that has lost writes of its own too" {
  expect stores_in(`t := m[k]; if c { t.Miles++; return }; w := t; k++; t = w; t.Fuel--`)
    == "?; w = t"
}

test "a closure may assign at any time once it's made" {
  expect stores_in(`g := func() { k++ }; t := m[k]; g(); t.Fuel--`) == "?"
  expect stores_in(`t := m[k]; g := func() { t = m[n] }; g(); t.Fuel--`) == "?"
  expect stores_in(`t := m[k]; g := func() { t = m[n]; t.Miles++ }; g(); t.Fuel--`) == "?; ?"
  expect stores_in(`t := m[k]; t.Fuel--; func() { k++ }()`) == "m[k] = t"
  expect stores_in(`func() { k++; t := m[k]; t.Fuel--; k++ }(); k++`) == "m[k] = t"
  expect stores_in(`for k := range m { t := m[k]; t.Fuel--; func() { k++ }() }`) == "m[k] = t"
}

test "no store can follow a call that's itself made by defer or go" {
  call = each("t.Drain()", "t.Spare.Roll()", "(&t).Drain()", "drain(&t)", "q.Drain()")
  start = "t := m[k]; q := &t; {each("defer", "go")} {call}"
  expect stores_in(start) == "?"
  expect stores_in("{start}; m[k] = *p") == "!"
  expect stores_in("use(func() \{ {start} })") == "?"
}

test "nor an outer copy's, but one can follow a call in its arguments or in its closure" {
  expect stores_in(`t := m[k]; w := t.Spare; defer w.Roll()`) == "?"
  expect stores_in(`t := m[k]; defer use(t.Drain())`) == "m[k] = t"
  expect stores_in(`t := m[k]; go func() { t.Drain() }()`) == "m[k] = t"
}

test "a write in a closure may come after any later assignment" {
  expect stores_in(`t := m[k]; g := func() { t.Fuel-- }; k++; g()`) == "?"
  expect stores_in(`t := m[k]; g := func() { t.Fuel--; k++ }; g(); g()`) == "?"
  expect stores_in(`t := m[k]; g := func() { t.Fuel-- }; t = m[n]; t.Miles++; g()`) == "?; ?"
  expect stores_in(`t := m[k]; defer func() { t.Drain() }(); k++`) == "?"
  expect stores_in(`t := m[result]; defer func() { t.Fuel-- }(); return 1`) == "?"
  expect stores_in(`func() { t := m[k]; use(func() { t.Fuel-- }) }(); k++`) == "?"
  expect stores_in(`k++; t := m[k]; defer func() { t.Drain() }()`) == "m[k] = t"
  expect stores_in(`t := m[k]; if c { use(func() { t.Fuel-- }) } else { k++ }`) == "m[k] = t"
  expect stores_in(`use(func(k int) { k++; t := m[k]; defer func() { t.Drain() }() })`)
    == "m[k] = t"
  expect stores_in(`t := m[k]; t.Miles++; t = m[n]; defer func() { t.Drain() }()`)
    == "m[k] = t; m[n] = t"
}

test "a closure keeps the variables of its own round of a loop" {
  expect stores_in(`for k, t := range m { go func() { t.Fuel = k }() }`) == "m[k] = t"
  expect stores_in(`for k := 0; k < n; k++ { t := m[k]; defer func() { t.Drain() }() }`)
    == "m[k] = t"
  expect stores_in(`for ; k < n; k++ { t := m[k]; defer func() { t.Drain() }() }`) == "?"
  expect stores_in(`var t Truck; for k := range m { t = m[k]; defer func() { t.Drain() }() }`)
    == "?"
  expect stores_in(`for t := m[k]; c; { t.Fuel-- }`) == "m[k] = t"
}

test "a goroutine runs alongside the code that follows it" {
  expect stores_in(`go func() { t := m[k]; t.Fuel-- }(); k++`) == "?"
  expect stores_in(`for c { go func() { t := m[k]; t.Fuel--; k++ }() }`) == "?"
  expect stores_in(`k++; go func() { t := m[k]; t.Fuel--; k++ }()`) == "m[k] = t"
  expect stores_in(`for k := range m { go func() { k++; t := m[k]; t.Fuel-- }() }`) == "m[k] = t"
}

// A model of the rules, for functions whose lines may jump anywhere.
const line_count = 8

type Line = Size where it < line_count
type Key = k | n

type Deed =
  | copy_by(Key)
  | copy_by_inner_key
  | start_afresh
  | look_up_another
  | assign(Key)
  | assign_inner_key
  | replace_map
  | set_element
  | delete_element
  | set_elsewhere
  | write
  | write_with_inner_key
  | may_jump(Line)

fn code_of(deed: Deed) -> Text {
  match deed {
    :copy_by(key) => "t = m[{key.name}]"
    :copy_by_inner_key => `{ k := 0; t = m[k] }`
    :start_afresh => `t = Truck{}`
    :look_up_another => "t = find(t.Miles); use(t.Miles)"
    :assign(key) => "{key.name}++"
    :assign_inner_key => `{ k := 0; k++ }`
    :replace_map => "m = nil"
    :set_element => `m[-1] = Truck{}`
    :delete_element => "delete(m, n)"
    :set_elsewhere => `y.byID[k] = Truck{}`
    :write => "t.Fuel = 1"
    :write_with_inner_key => `{ k := 0; t.Fuel = k }`
    :may_jump(line) => "if c \{ goto L{line} }"
  }
}

// The original of the latest copy that a line has made.
type Original = not_copied | intact | overwritten

// What t holds as a run comes to a line, and whether its store would now go elsewhere.
data Run {
  line: Size = 0,
  copied_on: Size? = none,
  has_moved: Bool = false,
  originals: [Original; line_count] = [:not_copied; line_count],
}

fn steps_from(run: Run, deeds: [Deed]) -> List<Run> {
  var next = Run { ..run, line: run.line + 1 }
  match deeds[run.line] {
    :copy_by(_) | :copy_by_inner_key => {
      next.originals[run.line] = :intact
      [Run { ..next, copied_on: run.line, has_moved: false }]
    }
    :set_element | :delete_element => {
      for edit original in next.originals {
        if original is :intact { original = :overwritten }
      }

      [next]
    }
    :start_afresh => [Run { ..next, copied_on: none }]
    :assign(key) if run.copied_on is some(line) and deeds[line] == :copy_by(key) => [
      Run { ..next, has_moved: true },
    ]
    :replace_map | :look_up_another => [Run { ..next, has_moved: true }]
    :may_jump(line) => [next, Run { ..run, line }]
    else => [next]
  }
}

fn model_stores(deeds: [Deed]) -> Text {
  var runs: List<Run> = [Run {}], seen = Set<Run>(), done = 0
  while done < runs.size {
    if runs[done].line < deeds.size {
      for next in steps_from(runs[done], deeds) {
        if seen.add(next) { runs.push(next) }
      }
    }

    done += 1
  }

  writes = runs.filter(run => deeds.get(run.line) is some(:write | :write_with_inner_key))
  var stores = List<Text>()
  for line, deed in deeds {
    reached = writes.filter(run => run.copied_on == line).map(run => run.line)
    if reached.is_empty() { continue }
    if writes.any(run => reached.has(run.line) and run.originals[line] is :overwritten) {
      stores.push("!")
      continue
    }

    is_safe = writes
      .filter(run => reached.has(run.line))
      .all(
        run => run.copied_on == line
          and not run.has_moved
          and not (deed is :copy_by(:k) and deeds[run.line] is :write_with_inner_key)
      )

    stores.push(if is_safe and deed is :copy_by(key) { "m[{key.name}] = t" } else { "?" })
  }

  stores.join("; ")
}

test "a store is spelled out exactly if it's safe on every run" (
  first: Deed,
  key: Key,
  middle: [Deed; 5],
) {
  deeds = [first, Deed.copy_by(key)] + middle[..] + [Deed.write]
  var body = "var t Truck"
  for line, deed in deeds { body.add("\nL{line}: {code_of(deed)}") }
  expect stores_in(body) == model_stores(deeds)
}
