import ./samples

const helpers = """
  package fleet
  var saved Truck
  type Keeper interface\{ Keep(Truck) }
  func (t Truck) Label() string \{ return t.Name }
  func (t Truck) Level() int \{ return t.Fuel }
  func (t *Truck) Fill() bool \{ t.Fuel = 100; return true }
  func (t *Truck) Burn() \{ t.Fuel-- }
  func (t *Truck) Show() \{ use(t.Label()) }
  func (t *Truck) Watch() \{ use(t) }
  func wear(w Tire) int \{ return w.Wear }
  func stub(t Truck) \{}
  func unnamed(Truck) \{}
  func pointerStub(t *Truck) \{}
  func bodiless(t Truck)
  func boxed(v any) \{ v = nil }
  func several(ts ...Truck) \{ ts = nil }
  func generic[T any](v T) \{ v = *new(T) }
  """

const written: List<Text> = [
  "Name", "Fuel", "Spare.Wear", "Tires[1].Wear", "Engine", "Log", "Cargo",
]

// The parts that a function with this body reads of its parameter t, as its caller's report shows.
fn read_in(body: Str) -> Text {
  writes = written.map(part => "t.{part} = saved.{part}").join("; ")
  code = """
    {helpers}
    func callee(t Truck, hook func(Truck), keeper Keeper) (result any) \{ {body}; return }
    func caller(all []Truck) \{ t := all[0]; {writes}; callee(t, nil, nil) }
    """

  findings =
    samples.findings_of(code).filter(finding => finding.repairs[0].copying.origin.holder is :memory)
  lost = findings.flat_map(finding => finding.writes).map(write => write.target)
  if lost.is_empty() { return "all" }
  written.filter(part => not lost.has("t.{part}")).join(" ")
}

test read_in {
  `use(t.Miles)`                              => ""
  `use(t.Name, t.Spare)`                      => "Name Spare.Wear"
  `use(t.Label(), wear(t.Tires[0]))`          => "Name"
  `use(wear(t.Tires[len(t.Name)]))`           => "Name Tires[1].Wear"
  `t.Fuel = 1; t.Log = nil`                   => ""
  `t = Truck{}`                               => ""
  `t.Fuel--`                                  => "Fuel"
  `t.Fuel = 1; use(t.Fuel)`                   => "Fuel"
  `t.Heat = 1; t.Log[0] = ""`                 => "Engine Log"
  `t.Cargo["sand"] = 1`                       => "Cargo"
  `w := t.Spare; use(w.Size)`                 => "Spare.Wear"
  `for _, w := range t.Tires { use(w.Size) }` => "Tires[1].Wear"
  `use(t.Spare == Tire{})`                    => "Spare.Wear"
  `use(&t.Fuel, t.Tires[:])`                  => "Fuel Tires[1].Wear"
  `p := &t; use(p.Fuel)`                      => "Fuel"
  `return func() int { return t.Level() }`    => "Fuel"
  `use(t.Fill())`                             => ""
  `t.Burn(); t.Show()`                        => "Name Fuel"
}

test "some uses read all of a value" {
  body = each(
    `return t`,
    `saved = t`,
    `u := t; use(u.Name)`,
    `result = &t`,
    `t.Watch()`,
    `use(t.Label)`,
    `use(Truck.Label(t))`,
    `hook(t)`,
    `keeper.Keep(t)`,
    `stub(t)`,
    `unnamed(t)`,
    `pointerStub(&t)`,
    `bodiless(t)`,
    `boxed(t)`,
    `several(t)`,
    `generic(t)`,
    `use(t.Name); callee(t, nil, nil)`,
    `use()`,
  )

  expect read_in(body) == "all"
}

type Member = Size where it < 5

test "a call is recursive exactly if its function may lead back to the caller" (
  calls: List<(Member, Member)>,
) {
  var leads = [[false; 5]; 5]
  for (from, to) in calls { leads[from][to] = true }
  for by in 0..5 {
    for from in 0..5 {
      for to in 0..5 {
        if leads[from][by] and leads[by][to] { leads[from][to] = true }
      }
    }
  }

  var code = "package fleet\nvar all []Truck"
  for member in 0..5 {
    code.add("\nfunc f{member}(t Truck) \{ use(t.Name)")
    for (from, to) in calls {
      if from != member { continue }
      marker = if leads[to][from] { "" } else { " // lost" }
      code.add("\n\{ u := all[0]; u.Fuel--; f{to}(u) }{marker}")
    }

    code.add("\n}")
  }

  lines = samples.findings_of(code).map(finding => finding.writes[0].at.line)
  expect lines == samples.marked_lines(code, "// lost")
}

// A model of the rules, for functions that each only call later ones.
type Part = name | wear | size
type Passing = by_value | by_pointer
type Deed = look_at(Part) | set(Part) | pass_on(Member) | pass_spare | keep

data Callee { passing: Passing, is_method: Bool, deeds: [Deed?; 2] }

table spelled(part: Part) -> Str {
  :name => "t.Miles"
  :wear => "t.Spare.Wear"
  :size => "t.Spare.Size"
}

fn deeds_of(callees: [Callee], number: Size) -> List<Deed> {
  callees[number].deeds
    .filter_map(deed => deed)
    .filter(deed => deed is not :pass_on(to) or to > number)
}

fn model_reads(callees: [Callee], number: Size, part: Part) -> Bool {
  deeds = deeds_of(callees, number)
  if deeds.is_empty() { return not callees[number].is_method }
  deeds.any(deed => match deed {
    :look_at(other) => other == part
    :set(_) => false
    :pass_on(to) => model_reads(callees, to, part)
    :pass_spare => part is :size
    :keep => true
  })
}

// Calls a function with the truck that `value` spells.
fn call_of(callees: [Callee], number: Size, value: Str) -> Text {
  if callees[number].is_method { return "{value}.f{number}()" }
  if callees[number].passing is :by_value { "f{number}({value})" } else { "f{number}(&{value})" }
}

fn declaration_of(callees: [Callee], number: Size) -> Text {
  callee = callees[number]
  (parameter, value) = if callee.passing is :by_value {
    ("t Truck", "t")
  } else {
    ("t *Truck", "(*t)")
  }

  body = deeds_of(callees, number).map(deed => match deed {
    :look_at(part) => "use({spelled(part)})"
    :set(part) => "{spelled(part)} = 1"
    :pass_on(to) => call_of(callees, to, value)
    :pass_spare => "t.Spare.IsLarge()"
    :keep => "all[0] = {value}"
  })

  head = if callee.is_method { "({parameter}) f{number}()" } else { "f{number}({parameter})" }
  "func {head} \{ {body.join("; ")} }"
}

test "a write is reported, with its call, exactly if no function down the line may read it" (
  callees: [Callee; 5],
  part: Part,
) {
  var code = """
    package fleet
    func f() \{ t := all[0]; {spelled(part)}++; hand(t) }
    func hand(t Truck) \{ {call_of(callees, 0, "t")} }
    func (w Tire) IsLarge() bool \{ return w.Size > 20 }
    var all []Truck
    """

  for number in 0..callees.size { code.add("\n{declaration_of(callees, number)}") }
  findings = samples.findings_of(code).filter(finding => finding.writes[0].at.line == 2)
  named = findings.flat_map(finding => finding.bystanders).map(call => call.text)
  expect named.join(" ") == if model_reads(callees, 0, part) { "" } else { "hand" }
  expect findings.size == named.size
}
