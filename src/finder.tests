import ./samples

const calls: [u8] = embed "../testdata/calls.go"
const copies: [u8] = embed "../testdata/copies.go"
const flow: [u8] = embed "../testdata/flow.go"
const foreign_code: [u8] = embed "../testdata/unsafe.go"
const handovers: [u8] = embed "../testdata/handovers.go"
const pointers: [u8] = embed "../testdata/pointers.go"
const receivers: [u8] = embed "../testdata/receivers.go"

fn reported_lines(code: [u8]) -> List<Int> {
  writes = samples.findings_of(code).flat_map(finding => finding.writes)
  var lines = writes.map(write => write.at.line).sorted()
  lines.dedup()
  lines
}

fn marked_lines(code: [u8]) -> List<Int> { samples.marked_lines(code, "// lost") }

test "writes to value receivers and parameters" {
  expect reported_lines(receivers) == marked_lines(receivers)
}

test "branches, loops, jumps and closures" { expect reported_lines(flow) == marked_lines(flow) }

test "copies made by loops and assignments" {
  expect reported_lines(copies) == marked_lines(copies)
}

test "code that uses unsafe or C" {
  expect reported_lines(foreign_code) == marked_lines(foreign_code)
}

test "local pointers into a copy" { expect reported_lines(pointers) == marked_lines(pointers) }

test "calls that are given a copy's address" { expect reported_lines(calls) == marked_lines(calls) }

test "calls that are handed a copy by value" {
  expect reported_lines(handovers) == marked_lines(handovers)
}

test "a call's report names the fields that it loses" {
  expect samples.findings_of(calls)[0].writes[0].target
    == "t.Fuel, t.Tires[_].Wear in the call to t.Drive"
}

// Most damage is a problem, and the rest makes code that nobody would have thought to write.
test "damaged code doesn't crash either side" (from: u16, to: u16, size: u8) {
  for sample in [calls, copies, flow, foreign_code, handovers, pointers, receivers] {
    var contents = copy sample
    start = Int(to) % sample.size
    for offset, byte in sample[Int(from) % sample.size..].first_items(Int(size) % 8) {
      contents.insert(start + offset, byte)
    }

    facts = samples.check(samples.with_fleet(contents))
    expect (facts.problem is none) == (facts.functions.size > 0)
    _ = samples.findings_from(facts)
  }
}

// Whether a write to the result of `get`, which has this body, is reported.
fn is_getter(body: Str) -> Bool {
  code = """
    package fleet
    type Depot struct\{ cur Truck; all []Truck; byID map[int]Truck }
    var spare Truck
    func (d *Depot) get() (n int, named Truck) \{ {body} }
    func (d *Depot) first() Truck \{ return d.all[0] }
    func (d *Depot) pair() (Truck, Truck) \{ return Truck\{}, d.cur }
    func (d *Depot) later(n int) Truck \{ if n > 0 \{ return d.later(n - 1) }; return d.first() }
    func built() Truck \{ t := Truck\{}; return t }
    func f(d *Depot) \{ _, t := d.get(); t.Fuel-- }
    """

  reported_lines(code).size > 0
}

test "a result is a copy if its value is kept, whichever way that gets to the return" {
  (value, is_kept) = each(
    ("d.cur", true),
    ("(d.all[0])", true),
    ("d.byID[1]", true),
    ("*d.cur.Towed", true),
    ("spare", true),
    ("d.first()", true),
    ("d.later(2)", true),
    ("Truck\{}", false),
    ("built()", false),
    ("Truck\{Fuel: d.cur.Fuel}", false),
  )

  way = each(
    "return 0, @",
    "t := @; return 0, t",
    "var t = @; return 0, t",
    "_, t := 0, @; return 0, t",
    "named = @; return",
    "n, named = 1, @; return n, named",
    "var a, b Truck; for n > 0 \{ b = a; a = @ }; return 0, b",
    "func() \{ named = @ }(); return",
  )

  expect is_getter(way.replace("@", value)) == is_kept
}

test is_getter {
  `t := d.byID[n]; t.Miles = n; return 0, t`             => true
  `t := spare; t.Miles = n; return 0, t`                 => false
  `t := d.cur; t.Tires[n].Wear++; return 0, t`           => false
  `_, t := d.pair(); return 0, t`                        => true
  `t, _ := d.pair(); return 0, t`                        => false
  `return d.get()`                                       => false
  `for _, named = range d.all {}; return`                => true
  `t := d.cur; return t.Fuel, Truck{}`                   => false
  `use(func() (int, Truck) { return 0, d.cur }); return` => false
}

// Statements that use a value of type error, with @ in its place.
const error_uses: List<Text> = [
  "use(@)",
  "err := (@); use(err)",
  "_, err := 1, @; use(err)",
  "var _ = []error\{@}",
  "errs <- @",
  "go use(@)",
  "defer use(@)",
  "select \{ case <-errs: use(@) }",
]

// The same, where no store can follow.
const cramped_uses: List<Text> = [
  "if @ != nil \{ k++ }",
  "if err := @; err != nil \{ k++ }",
  "if k > 0 \{} else if @ == nil \{ k++ }",
  "for @ != nil \{ use() }",
  "for range []error\{@} \{ k++ }",
  "switch @ \{ default: k++ }",
  "switch \{ case @ != nil: k++ }",
  "switch @.(type) \{ default: k++ }",
  "select \{ case errs <- @: k++ }",
  "select \{ case _ = <-find(@): k++ }",
  "select \{ case <-find(@): k++ }",
  "select \{ case map[error]int\{}[@] = <-find(nil): k++ }",
  "use(func() error \{ return @ })",
]

fn findings_with_refuel(statement: Str) -> List<Finding> {
  samples.findings_of("""
    package fleet
    func (t *Truck) Refuel() error \{ t.Fuel = 100; return nil }
    func find(error) chan int
    func f(m map[int]Truck, k int, errs chan error) \{ t := m[k]; {statement} }
    """)
}

test "a call that only gives an error loses its writes wherever it stands" {
  statement = each(error_uses + cramped_uses)
  [finding] =
    findings_with_refuel(statement.replace("@", "t.Refuel()")) else panic("expected one finding")

  // If there's room, a store could follow at once, before the rest of the statement changes its
  // key.
  expect (finding.repairs[0].remedy is :store_back(:safe)) == error_uses.has(statement)
}

test "but not if the same expression reads them, on either side of the call" {
  value = each(
    "func(any, error) error \{ return nil }(t.Fuel, t.Refuel())",
    "func(error, any) error \{ return nil }(t.Refuel(), t)",
  )

  expect findings_with_refuel(each(error_uses + cramped_uses).replace("@", value)).is_empty()
}

// The calls that are named in the reports on a function's body.
fn bystanders_in(body: Str) -> Text {
  findings = samples.findings_of("""
    package fleet
    func a(t Truck) bool \{ return t.Name == "" }
    func b(t Truck) bool \{ return a(t) }
    func two(t, u Truck, others ...bool) \{ use(t.Name, u.Name) }
    func (w Tire) IsLarge() bool \{ return w.Size > 20 }
    func (t Truck) Level() int \{ return t.Fuel }
    func (t Truck) Next() *Truck \{ return t.Towed }
    func (t *Truck) Meet(u Truck) \{ use(u.Name) }
    func (t *Truck) Refuel() error \{ t.Fuel = 100; return nil }
    func f(all []Truck, c bool) \{ t := all[0]; {body} }
    """)

  expect findings.size == 1
  findings[0].bystanders.map(call => call.text).join(" ")
}

test bystanders_in {
  `a(t); t.Fuel--; b(t)`                          => "b"
  `t.Fuel--; a(t); t.Miles++; a(t)`               => "a a"
  `t.Fuel--; two(t, t, b(t), a(t))`               => "two b a"
  `t.Fuel--; t.Next().Meet(t)`                    => "t.Next t.Next().Meet"
  `t.Fuel--; t.Spare.IsLarge()`                   => ""
  `t.Tires[0].Wear++; t.Tires[1].IsLarge(); t.Tires[0].IsLarge()` => "t.Tires[0].IsLarge"
  `t.Fuel--; t.Level(); t.Miles++`                => ""
  `t.Fuel--; t.Miles++; t.Level()`                => "t.Level"
  `if c { t.Fuel-- } else { a(t) }`               => ""
  `for c { a(t); t.Fuel-- }`                      => "a"
  `t.Fuel--; t = all[1]; a(t)`                    => ""
  `t.Fuel--; t = *new(Truck); t.Miles++; a(t)`    => "a"
  `t.Fuel--; t = func() Truck { return Truck{} }(); t.Miles++; a(t)` => ""
  `t.Fuel--; p := &t; p.Next(); t.Meet(all[1])`   => "p.Next"
  `defer func() { a(t) }(); defer b(t); t.Fuel--` => "a"
  `use(func() { t.Fuel-- }); a(t)`                => "a"
  `t.Refuel(); a(t)`                              => "a"
  `two(t, all[1], b(t), t.Refuel() == nil)`       => "two"
  `w := t.Spare; w.Wear++; a(t); w.IsLarge()`     => "w.IsLarge"
}
