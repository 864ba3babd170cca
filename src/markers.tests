import random
import ./repairs { Repair }
import ./samples

const declarations = """
  package fleet
  func (t *Truck) Burn() bool \{ t.Fuel--; return true }
  func first(all []Truck) Truck \{ return all[0] }
  func f(all []Truck, m map[int]Truck, p *Truck, x any, ch chan Truck, c bool)
  """

fn source_of(repair: Repair) -> Text {
  origin = repair.copying.origin
  origin.range?.collection else origin.original
}

// The originals of the copies that are reported in a function's body, and after a `<` those of any
// outer copies. In the body, `#` is a marker and the end of its line, and `~` is just the end.
fn originals_in(body: Str) -> Text {
  code = body.replace("#", "//lostwrite:scratch\n").replace("~", "\n")
  samples.findings_of("{declarations} \{ {code} }")
    .flat_map(
      finding => finding.repairs.map(repair => source_of(repair))
        + finding.outer_repairs.map(repair => "< {source_of(repair)}")
    )
    .join(" ")
}

test "a marker is a line comment whose first word is just that" {
  (comment, is_marker) = each(
    ("//lostwrite:scratch", true),
    ("// \t lostwrite:scratch\ta reason", true),
    ("//lostwrite:scratch\r", true),
    ("/* a trial */ //lostwrite:scratch", true),
    ("//lostwrite:scratch, a trial", false),
    ("//lostwrite:scratch//", false),
    ("//lostwrite: scratch", false),
    ("//Lostwrite:scratch", false),
    ("///lostwrite:scratch", false),
    ("// a trial //lostwrite:scratch", false),
    ("/*lostwrite:scratch */", false),
    ("/* //lostwrite:scratch\n*/", false),
    ("; use(`//lostwrite:scratch\n`)", false),
    ("//\n//lostwrite:scratch", false),
  )

  expect originals_in("t := *p {comment}\nt.Fuel--") == if is_marker { "" } else { "*p" }
}

test "every kind of copy can be marked" {
  code = each(
    `var t = *p #@`,
    `var t Truck; t = m[0] #@`,
    `if t, ok := m[0]; ok { #@ }`,
    `t := first(all) #@`,
    `t := x.(Truck) #@`,
    `switch t := x.(type) {~ case Truck: #@ }`,
    `select {~ case t := <-ch: #@ }`,
    `for _, t := range m { #@ }`,
    `for t := range ch { #@ }`,
    `use(func(t Truck) { #@ })`,
    `var t Truck; func() { t = *p #}(); @`,
  )

  body = code.replace("@", each("t.Fuel--", "defer t.Burn()", "q := &t; q.Fuel = 0"))
  expect originals_in(body) == "" and originals_in(body.replace("#", "~")) != ""
}

test originals_in {
  // Only the line that a report gives counts.
  `a, #b := m[0], m[1]; a.Fuel--; b.Fuel--`            => "m[1]"
  `a,~b := m[0], m[1] #a.Fuel--; b.Fuel--`             => "m[0]"
  `t := m[~0] #t.Fuel--`                               => "m[0]"
  `use(func(a, #b Truck) { a.Fuel--; b.Fuel-- })`      => "the function literal"
  `switch t := x.(type) { #case Truck: t.Fuel-- }`     => "x"
  `switch t := x.(type) { case Cab: t.Seats-- #case Truck: t.Fuel-- }` => "x"
  `~//line other.go:1~t := m[0] #t.Fuel--`             => ""

  // It marks a copy, and not its variable.
  `t := m[0] #t.Fuel--; t = m[1]; t.Fuel--`            => "m[1]"
  `t := m[0]~t.Fuel--; t = m[1] #t.Fuel--`             => "m[0]"
  `t := m[0]~t = m[1] #t.Fuel--`                       => ""
  `t := m[0] #if c { t = m[1] }; t.Fuel--`             => "m[1]"
  `t := m[0] #func() { t = m[1] }(); t.Fuel--`         => "m[1]"
  `t := m[0] #defer func() { t.Fuel-- }(); t = m[1]`   => "m[1]"
  `var t Truck #t = m[1]; t.Fuel--`                    => "m[1]"

  // It's still a copy.
  `t := m[0] #u := t; u.Fuel--`                        => "t < m[0]"
  `t := m[0] #func() { t = m[1] }(); u := t; u.Fuel--` => "t < m[0]"
  `t := m[0] #s := t.Tires[:]; w := s[0]; w.Wear++`    => "s[0] < m[0]"
  `t := m[0]~if c { t = *p #}; use(t.Burn())`          => ""
  `t := m[0]~if c { t = m[1] #}; use(t.Burn())`        => "m[0]"
}

test "a comment doesn't get into the code that a repair spells" {
  expect originals_in(`t := m[~struct{ n int #}{1}.n]; t.Fuel--`) == `m[struct{ n int }{1}.n]`
}

const calls: [u8] = embed "../testdata/calls.go"
const copies: [u8] = embed "../testdata/copies.go"
const flow: [u8] = embed "../testdata/flow.go"
const pointers: [u8] = embed "../testdata/pointers.go"
const receivers: [u8] = embed "../testdata/receivers.go"

// Puts a marker on the chosen lines, by their numbers, in place of any other comment.
fn with_markers(code: [u8], is_chosen: fn(Int) -> Bool) -> Text {
  var marked = ""
  for index, line in code.utf8_lossy().lines() {
    marked.add(line.cut_text("//").0)
    marked.add(if is_chosen(index + 1) { " //lostwrite:scratch\n" } else { "\n" })
  }

  marked
}

test "with every line marked, nothing is reported" {
  expect samples.findings_of(
    with_markers(each(calls, copies, flow, pointers, receivers), _ => true)
  ).is_empty()
}

test "markers silence their own copies, hide no other, and add no write" (seed: u64) {
  var rng = random.new(seed)
  code = [calls, copies, flow, pointers, receivers][rng.below(5)]
  is_marked = List.filled_by(code.size, _ => rng.below(3) == 0)
  before = samples.findings_of(code)
  after = samples.findings_of(with_markers(code, line => is_marked[line]))

  named = after.flat_map(finding => finding.repairs.map(repair => repair.copying.at))
  writes = after.flat_map(finding => finding.writes.map(write => write.at))
  expect named.all(at => not is_marked[at.line])
  expect writes.all(at => before.any(finding => finding.writes.any(write => write.at == at)))
  for finding in before {
    copied_at = finding.repairs.map(repair => repair.copying.at)
    expect copied_at.all(at => is_marked[at.line] or named.has(at))
    if copied_at.all(at => not is_marked[at.line]) {
      expect finding.writes.all(write => writes.has(write.at))
    }
  }
}
