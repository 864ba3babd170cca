import ./samples

// The advice for the only finding in some declarations.
fn advice_for_code(code: Str) -> List<Text> {
  samples.advice_in(samples.only_finding_of("package fleet\n{code}"))
}

fn advice_for(body: Str) -> List<Text> {
  parameters = "all []Truck, m map[int]Truck, p *Truck, x any, c chan Truck, list func() []Truck"
  advice_for_code("func f({parameters}, ps *[]Truck) \{ {body} }")
}

test "a receiver or a parameter becomes a pointer" {
  expect advice_for_code("func (t Truck) Drive() \{ t.Fuel-- }")
    == ["use a pointer receiver: func (t *Truck) Drive"]

  expect advice_for_code("type Box[T any] struct\{ v T }\nfunc (b Box[U]) Put(v U) \{ b.v = v }")
    == ["use a pointer receiver: func (b *Box[U]) Put"]

  expect advice_for_code("func drain(t Truck) \{\nuse(t)\nt = Truck\{} }")
    == ["pass a pointer to the original: t *Truck (then write *t on lines 3, 4)"]
}

test advice_for {
  `t := all[0]; t.Fuel--`              => ["point at the original: t := &all[0]"]
  `t := *p; t.Fuel--`                  => ["point at the original: t := p"]
  `t := m[1]; t.Fuel--`                => ["store it back after the change: m[1] = t"]
  `t := m[<-make(chan int)]; t.Fuel--` => ["store t back where it came from, after the change"]
  `s := m[1].Spare; s.Wear++`          => ["put pointers in the map, interface or channel that m[1].Spare comes from, and write through those"]
  `t := x.(Truck); t.Fuel--`           => ["put a *Truck in x, and assert that type"]
  `for t := range c { t.Fuel-- }`      => ["have c give pointers to the originals, of type *Truck"]
}

test "an original is spelled in full, on one line" {
  expect advice_for(`var yard map[Tire][]Truck; t := yard[Tire{1, 2}][0]; t.Fuel--`)
    == ["point at the original: t := &yard[Tire\{1, 2}][0]"]

  search = "func(t Truck) bool \{\nif t.Fuel > 0 \{\nreturn true\n}\nreturn false\n}"
  expect advice_for("var find func(any) int; t := all[find({search})]; t.Fuel--") == [
    `point at the original: t := &all[find(func(t Truck) bool { if t.Fuel > 0 { return true }; return false })]`,
  ]

  expect advice_for("var named map[string]Truck; t := named[\"a\tb\"+`c\nd`]; t.Fuel--")
    == [`store it back after the change: named["a\tb" + "c\nd"] = t`]
}

// Whether the store of `t := yard[key]` is spelled out, with some code before the write.
fn is_stored(key: Str, between: Str) -> Bool {
  locals = "type Spot struct\{ a, b int }; var yard map[any]Truck; var a, b int"
  [advice] = advice_for("{locals}; t := yard[{key}]; {between}; t.Fuel--") else panic("one copy")
  advice == "store it back after the change: yard[{key}] = t"
}

test is_stored {
  `Spot{a, b}`, ""         => true
  `Spot{a: a, b: b}`, ""   => true
  `[2]Spot{1: {a, 0}}`, "" => true
  `Spot{a: a}`, "b++"      => true
  `Spot{a: b}`, "b++"      => false
  `[1]Spot{{a, b}}`, "a++" => false
  `&Spot{a, b}`, ""        => false
  `[1]*Spot{{a, b}}`, ""   => false
}

test "a pointer comes with each line that has the copy's name alone" {
  use = each("use((t))", "q := &t; use(q.Fuel)", "use(&t)", "(t) = Truck\{}")
  expect advice_for("t := all[0]\n{use}\nw := t.Spare; w.Wear++").last()
    == "point at the original: t := &all[0] (then write *t on line 3)"
}

test "a loop uses its own key, or a name that's free" {
  by_index = "loop by index, and point at each element: for"
  expect advice_for(`for n, t := range all { t.Fuel = n }`)
    == ["{by_index} n := range all \{ t := &all[n]"]

  expect advice_for(`i := 0; for _, t := range *ps { t.Fuel = i }`)
    == ["{by_index} j := range *ps \{ t := &(*ps)[j]"]

  expect advice_for(`for _, t := range m { t.Fuel-- }`)
    == ["loop with key, t, and store it back after the change: m[key] = t"]

  expect advice_for(`for _, t := range list() { t.Fuel-- }`)
    == ["keep list() in a variable, loop over it by index, and point t at each element"]
}

test "a loop's body needs a block of its own if it declares the copy's name" {
  by_index = "loop by index, and point at each element: for i := range all \{ t := &all[i]"
  block = "put the rest of the loop's body in a block, since it declares another t"
  expect advice_for(`for _, t := range all { t.Fuel--; t := 1; use(t) }`)
    == ["{by_index} (then {block})"]

  expect advice_for(`for _, t := range all { use(t); t := t.Spare; t.Wear++ }`).last()
    == "{by_index} (then write *t on line 2, and {block})"

  expect advice_for(`for _, t := range all { t.Fuel--; { t := 1; use(t) }}`) == [by_index]
  expect advice_for(`t := 1; use(t); for _, t := range all { t.Fuel-- }`) == [by_index]
  expect advice_for(`for _, t := range all { t := t; t.Fuel-- }`).last()
    == "{by_index} (then write *t on line 2)"
}

// Whether a loop's repair spells its collection again. Otherwise that's to be kept in a variable.
fn is_indexed(header: Str, body: Str) -> Bool {
  locals = "var k int; var grid [][]Truck; var yard struct\{ all []Truck }"
  advice = advice_for("{locals}; for {header} \{ t.Fuel--; {body} }")[0]
  expect advice.starts_with("loop by index") or advice.starts_with("keep ")
  advice.starts_with("loop by index")
}

test is_indexed {
  "_, t := range all", "all = all[1:]"                        => false
  "_, t := range all", "all = nil; break"                     => true
  "_, t := range all", "all[0] = *p"                          => true
  "_, t := range all", "all = append(all, *p)"                => true
  "k, t := range all", "all = append(all[:k], all[k+1:]...)"  => false
  "k, t := range all", "k++"                                  => true
  "all, t := range all", ""                                   => false
  "_, t := range yard.all", "yard.all = append(yard.all, *p)" => true
  "_, t := range yard.all", "yard.all = append(all, *p)"      => false
  "_, t := range *ps", "ps = &all"                            => false
  "_, t := range grid[k]", "k++"                              => false
  "_, t := range grid[k]", `defer func() { k++ }()`           => false
  "k, t := range grid[k]", ""                                 => false
  "_, t := range grid[0]", "grid[1] = nil"                    => true
  "_, t := range grid[len(all)]", "all = append(all, *p)"     => false
}

// Whether some copy's advice is to finish with it while its original is still in place.
fn is_hurried(body: Str) -> Bool {
  words = " before the original is replaced, or moved by an append"
  advice_for(body).any(advice => advice.contains(words))
}

test is_hurried {
  `t := all[0]; all = append(all, *p); t.Fuel--`               => true
  `t := all[0]; t.Fuel--; all = append(all, *p)`               => false
  `t := all[0]; for { t.Fuel--; all = append(all, *p) }`       => true
  `t := all[0]; *ps = append(*ps, *p); t.Fuel--`               => false
  `t := all[0]; all = all[1:]; t.Fuel--`                       => false
  `t := *p; p = p.Towed; t.Fuel--`                             => false
  `t := *p; p.Log = append(p.Log, ""); t.Fuel--`               => false
  `t := all[0]; w := t.Spare; all = append(all, *p); w.Wear++` => true
  `for _, t := range all { all = append(all, *p); t.Fuel-- }`  => true
  `for _, t := range all { t.Fuel--; all = append(all, *p) }`  => false
  `t := all[0]; last := t; t = all[1]; last.Fuel--`            => true
  `t := all[0]; last := t; last.Fuel--; t = all[1]`            => false
  `t := all[0]; w := t.Spare; t = all[1]; w.Wear++`            => true
  `t := all[0]; w := t.Trailers[0]; t = all[1]; w.Wear++`      => false
}

test "a pointer comes with the reminder if all of its original may be replaced first" {
  expect is_hurried(`t := *p; *p = m[0]; t.Fuel--`)
  expect is_hurried(`w := p.Tires[0]; p.Tires = [4]Tire{}; w.Wear++`)
  expect is_hurried(`t := all[0]; clear(all); t.Fuel--`)
  expect is_hurried(`t := all[0]; defer func() { t.Fuel-- }(); all[0] = *p`)
  expect is_hurried(`t := all[0]; w := t.Spare; all[0] = *p; w.Wear++`)
  expect is_hurried(`for _, w := range p.Tires { w.Wear++; p.Tires[1] = p.Spare }`)
  expect is_hurried(`for _, t := range all[len(list()):] { all[0] = *p; t.Fuel-- }`)
}

test "but not for a part of it, another element, its slice or the copy itself" {
  expect not is_hurried(`t := all[0]; all[0].Spare = p.Spare; t.Fuel--`)
  expect not is_hurried(`t := all[0]; all[1] = *p; t.Fuel--`)
  expect not is_hurried(`w := p.Trailers[0]; *p = m[0]; w.Wear++`)
  expect not is_hurried(`t := all[0]; all[0] = t; t.Fuel--`)
  expect not is_hurried(`for i, t := range all { t.Fuel--; all[i+1] = *p }`)
  expect not is_hurried(`for i, w := range p.Tires { w.Wear++; p.Tires[i] = p.Spare }`)
}

test "it also comes if the copy is used in any way after that" {
  use = each(
    `use(t.Name)`,
    `t.Trailers[0].Wear++`,
    `t.Miles = 0; use(t.Miles)`,
    `defer use(t.Name)`,
    `use(q.Name)`,
  )

  start = "t := all[0]; q := &t; t.Fuel--"
  expect is_hurried("{start}; all[0] = *p; {use}")
  expect is_hurried("{start}; for x != nil \{ {use}; clear(all) }")
  expect is_hurried("{start}; defer func() \{ {use} }(); all[0] = *p")
  expect not is_hurried("{start}; {use}; all[0] = *p")
  expect not is_hurried("{start}; if x == nil \{ all[0] = *p } else \{ {use} }")
  expect not is_hurried("{start}; all = append(all, *p); all[1] = *p; all[0].Miles++; {use}")
}

test "or by a call that's put off, an address that's kept, or a pointer that's taken from it" {
  show = "func (w *Tire) Show() Tire \{ return Tire\{Size: w.Size} }; func f(p *Truck)"
  (code, is_late) = each(("defer w.Show(); p.Spare = Tire\{}", true), ("p.Spare = w.Show()", false))
  advice = advice_for_code("{show} \{ w := p.Spare; w.Wear++; {code} }")
  expect advice[0].contains("finish with w") == is_late

  expect is_hurried(`t := all[0]; s := t.Tires[:]; t.Fuel--; all[0] = *p; use(s[0])`)
  expect not is_hurried(`all[0] = *p; t := all[0]; use(&t.Miles); t.Fuel--`)
  expect is_hurried(`t := all[0]; w := t.Spare; w.Wear++; all[0] = *p; use(w.Size)`)
  expect not is_hurried(`t := all[0]; w := t.Spare; w.Wear++; t.Towed.Spare = p.Spare; use(t.Name)`)
}

test "the next round of a loop only counts for a copy that's made outside it" {
  expect is_hurried(`t := m[0]; u := t; u.Fuel--; for _, t = range all {}; use(u.Name)`)
  expect not is_hurried(`var t Truck; for _, t = range all { u := t; u.Fuel--; use(&u.Miles) }`)
}

test "the same goes for a copy that's dropped" {
  expect is_hurried(`t := m[0]; last := t; last.Fuel--; t = m[1]; use(last.Name)`)
  expect is_hurried(`t := m[0]; last := t; t = Truck{Fuel: t.Miles}; use(t); last.Fuel--`)
  expect not is_hurried(`t := m[0]; last := t; t = last; last.Fuel--`)
}

test "an array that can't be spelled again is kept by its address" {
  rest = "in a variable, loop over it by index, and point w at each element"
  expect advice_for(`for _, w := range list()[0].Tires { w.Wear++ }`)
    == ["keep &list()[0].Tires {rest}"]

  expect advice_for(`var get func() *[2]Tire; for _, w := range *get() { w.Wear++ }`)
    == ["keep get() {rest}"]
}

test "a variable that has several values is stored back" {
  expect advice_for(`t := all[0]; if x == nil { t = m[1] }; t.Fuel--`)
    == List.filled(2, "store t back where it came from, after the change")

  expect advice_for(`t := all[0]; t.Fuel--; t = m[1]; t.Fuel--`)
    == ["store it back after the change: all[0] = t", "store it back after the change: m[1] = t"]
}

test "an original that the copy's name hides isn't spelled out" {
  expect advice_for(`t := m; { t := t[1]; t.Fuel-- }`)
    == ["store t back where it came from, after the change"]
}

test "a copy isn't dropped if its original's name may be hidden where it's used" {
  expect advice_for(`t := m[1]; lead := t; for _, t := range all { lead.Fuel -= t.Fuel }`)[0]
    == "point at the original: lead := &t"

  elsewhere = each(`{ t := 1; use(t) }; lead := t`, `lead := t; { u := 1; use(u) }`)
  expect advice_for("t := m[1]; {elsewhere}; lead.Fuel--")[0]
    == "drop this copy, and write to t itself"
}

test "an original that's inside another copy needs that one repaired too" {
  by_index = "loop by index, and point at each element: for"
  outer = "{by_index} i := range all \{ t := &all[i]"
  expect advice_for(`for _, t := range all { for _, w := range t.Tires { w.Wear++ } }`)
    == ["{by_index} j := range t.Tires \{ w := &t.Tires[j]", outer]

  expect advice_for(`for _, t := range all { for _, w := range t.Trailers { w.Wear++ } }`)
    == ["{by_index} j := range t.Trailers \{ w := &t.Trailers[j]"]

  expect advice_for(`t := m[1]; w := t.Towed.Spare; w.Wear++`)
    == ["point at the original: w := &t.Towed.Spare"]

  expect advice_for(`t := m[1]; { t := t; t.Fuel-- }`)
    == ["drop this copy, and write to t itself", "store it back after the change: m[1] = t"]
}

test "so does one that a loop gets to by a slice of an array, or by its address" {
  tires = each("t.Tires[:]", "(t.Tires[1:])", "&t.Tires", "q", "q[:2]")
  advice = advice_for("t := m[1]; q := &t.Tires; for _, w := range {tires} \{ w.Wear++ }")
  expect advice[1..] == ["store it back after the change: m[1] = t"]
  expect advice_for(`t := m[1]; for _, w := range t.Towed.Tires[:] { w.Wear++ }`).size == 1
}

// The outer copies in the report on a write to w.
fn outer_copies(body: Str) -> Text {
  code = "package fleet\nfunc f(t, u Truck, s []Tire, c bool) \{ {body}; w.Wear++ }"
  samples.only_finding_of(code).outer_repairs.map(repair => repair.copying.variable).join(" ")
}

test outer_copies {
  `s = t.Tires[:]; w := s[0]`                               => "t"
  `w := t.Tires[1:][0]`                                     => "t"
  `a := t.Tires[:]; b := (a[1:]); b = b[1:]; w := b[0]`     => "t"
  `q := &t.Tires; s = q[:]; w := s[0]`                      => "t"
  `s = t.Tires[:]; q := &s[0]; w := *q`                     => "t"
  `s = append(t.Tires[:0], Tire{}); w := s[0]`              => "t"
  `type Set []Tire; set := Set(t.Tires[:]); w := set[0]`    => "t"
  `pair := [2]Truck{t, u}; all := pair; some := all[:]; w := some[0].Tires[1]` => "all"
  `if c { s = u.Tires[:] } else if !c { s = t.Tires[:] }; w := s[0]` => "t u"
  `for a := s; c; a = t.Tires[:] { s = a }; w := s[0]`      => "t"
  `a := t.Tires[:]; a, s = s, a; w := s[0]`                 => "t"
  `g := func() { s = t.Tires[:] }; s = nil; g(); w := s[0]` => "t"
  `func() { v := u; s = v.Tires[:] }(); w := s[0]`          => "v u"
  `s = t.Trailers[:1]; w := s[0]`                           => ""
  `s = t.Towed.Tires[:]; w := s[0]`                         => ""
  `pair := [1]Truck{t}; all := pair; some := all[:]; w := some[0].Trailers[0]` => ""
  `fresh := Truck{}; s = fresh.Tires[:]; w := s[0]`         => ""
  `s = append(s, t.Tires[:]...); w := s[0]`                 => ""
  `s = t.Tires[:]; s = t.Trailers; w := s[0]`               => ""
  `w := s[0]; s = t.Tires[:]`                               => ""
  `a := t.Tires[:]; a, s = s, a; w := a[0]`                 => ""
  `type Rig struct{ *Truck }; rig := Rig{&t}; v := rig; s = v.Tires[:]; w := s[0]` => ""
}

test "so does one in a variable that a closure makes a copy" {
  expect advice_for(`var t Truck; use(func() { t = m[1] }); w := t.Spare; w.Wear++`) == [
    "point at the original: w := &t.Spare (then finish with w before the original is replaced, or moved by an append)",
    "store t back where it came from, after the change",
  ]
}

test "a pointer comes with the uses that the report's other repairs give it" {
  point = "point at the original: t := &all[0] (then write *t on"
  expect advice_for("t := all[0]; u := t; v := u\nuse(v); v.Fuel--").last() == "{point} lines 2, 3)"
  expect advice_for("t := all[0]; q := &t; u := *q\nuse(u); u.Fuel--").last() == "{point} line 2)"
  expect advice_for(`t := all[0]; var u Truck; u = t; u.Fuel--`)
    == ["store it back after the change: t = u", "{point} line 2, and write *t in the store)"]
}

test "a getter's result is stored back, or becomes a pointer" {
  code = `func first(all []Truck) Truck { return all[0] }; func f() { t := first(nil); t.Fuel-- }`
  expect advice_for_code(code)
    == ["store t back after the change, or have first return a *Truck to the original"]
}

fn original_in(body: Str) -> Text {
  code =
    "package fleet\nfunc get() Truck \{ return all[0] }\nvar all []Truck\nfunc f(x any) \{ {body} }"
  samples.findings_of(code)[0].repairs[0].copying.original()
}

test original_in {
  `t := all[0]; t.Fuel--`              => "all[0]"
  `t := x.(Truck); t.Fuel--`           => "the Truck in x"
  `t := get(); t.Fuel--`               => "the Truck that get looks up"
  `func(t Truck) { t.Fuel-- }(all[0])` => "the Truck that's passed to the function literal"
}

const lookups = """
  type Repo interface\{ Get(int) Truck; Find(Truck) (bool, Truck) }
  type Rig Truck
  func (t Truck) Refueled() Truck \{ t.Fuel = 100; return t }
  func (t *Truck) Checked() Truck \{ return *t }
  func (t Truck) Key() int \{ return t.Miles }
  func (t Truck) Pair() [2]Truck \{ return [2]Truck\{t} }
  func (c Cab) Owner() Truck \{ return Truck\{Cab: c} }
  func load(t Truck, n int) (Truck, error) \{ return t, nil }
  func first(all []Truck) Truck \{ return all[0] }
  func must(t Truck, _ error) Truck \{ return t }
  func f(t Truck, all []Truck, m map[int]Truck, repo Repo, x any, ch chan Truck, c bool)
  """

const by_hand = "store t back where it came from, after the change"

// The last advice in the report on the last copy in a body that may look trucks up.
fn last_advice(body: Str) -> Text {
  findings = samples.findings_of("package fleet\n{lookups} \{ {body} }")
  advice = samples.advice_in(findings[findings.size - 1])
  advice[advice.size - 1]
}

// Whether an assignment may put another truck in t. Then no kind of repair may ignore it.
fn is_substitution(assignment: Str) -> Bool {
  code = "{assignment}; t.Fuel--"
  is_vague = last_advice("for _, t := range all \{ {code} }") == by_hand
  expect last_advice("for _, t := range m \{ {code} }") == by_hand or not is_vague
  expect (last_advice("for t := range ch \{ {code} }") == by_hand) == is_vague
  expect last_advice(code).ends_with("may put another value in the original's place)") == is_vague
  is_vague
}

test is_substitution {
  `t = all[t.Miles]`               => true
  `t, c = m[0]`                    => true
  `(t) = repo.Get(t.Miles)`        => true
  `t = repo.Get(t.Key())`          => true
  `t = t.Towed.Refueled()`         => true
  `t = t.Owner()`                  => true
  `t = t.Pair()[1]`                => true
  `t = repo.Get(0).Refueled()`     => true
  `c, t = repo.Find(all[0])`       => true
  `for _, t = range all {}`        => true
  `select { case t = <-ch: }`      => true
  `p := &t; *p = all[0]`           => true
  `use(func() { t = all[0] })`     => true
  `t = t.Refueled().Refueled()`    => false
  `t = (t.Checked())`              => false
  `t = Truck.Refueled(t)`          => false
  `t = must(load(t, 1))`           => false
  `t = Truck(Rig(t))`              => false
  `c, t = repo.Find(t.Refueled())` => false
  `t = Truck{Miles: t.Miles}`      => false
  `p := &t; *p = p.Refueled()`     => false
  `t.Spare = all[0].Spare`         => false
}

test "no kind of copy that may have become another truck gets a store, a pointer or a drop" {
  code = each(
    `t := all[0]; @; t.Fuel--`,
    `t := m[0]; for c { t.Fuel--; @ }`,
    `t := m[0]; t.Fuel, t = 0, repo.Get(t.Miles)`,
    `t := m[0]; defer func() { t.Fuel-- }(); @; use(t.Name)`,
    `t := x.(Truck); @; t.Fuel--`,
    `t := first(all); @; t.Fuel--`,
    `t := all[0]; @; w := t.Spare; w.Wear++`,
  )

  expect last_advice("\{ {code.replace("@", "t = repo.Get(t.Miles)")} }") == by_hand
}

test "nor is such a copy of a copy dropped" {
  code = `var get func(int) Truck; u := m[0]; t := u; t = get(t.Miles); t.Fuel--`
  expect advice_for(code) == [by_hand, "store it back after the change: m[0] = u"]
}

test last_advice {
  // The lost assignment is the change that was meant, unless another lost write may follow it.
  `{ t := all[0]; t = repo.Get(t.Miles) }`                      => "point at the original: t := &all[0] (then write *t on line 12)"
  `{ t := m[0]; t = repo.Get(t.Miles) }`                        => "store it back after the change: m[0] = t"
  `for _, t := range all { t.Fuel--; t = all[0] }`              => "loop by index, and point at each element: for i := range all \{ t := &all[i] (then write *t on line 12)"
  `for _, t := range all { t = all[0]; t = all[1] }`            => by_hand

  // One that's read was meant for the variable. A store can still come before it.
  `{ t := m[0]; t.Fuel--; t = repo.Get(t.Miles); use(t.Name) }` => "store it back after the change: m[0] = t"
  `for _, t := range all { t.Fuel--; t = all[0]; use(t.Name) }` => "loop with i, t, and store it back after the change: all[i] = t"
  `t.Fuel--; t = all[0]; use(t.Name)`                           => "pass a pointer to the original: t *Truck (then write *t on line 12) (but assigning to *t may put another value in the original's place)"

  `{ t := m[0]; t = repo.Get(t.Miles); m[0] = t; t.Fuel-- }`    => "{by_hand} ({may_be_gone})"
}

// The variables that a report says all rounds share, each after the name of the copy that it warns
// about. The body is in a file for some version of Go.
fn shared_in(version: Str, body: Str) -> Text {
  finding = samples.only_finding_of("""
    //go:build go{version}

    package fleet
    var lead Truck
    var kept *int
    func (t *Truck) Show() \{ use(t.Name) }
    func (t *Truck) Keep() \{ kept = &t.Miles }
    func f(all []Truck, m map[int]Truck, ps []*Truck, ch chan Truck, c bool) \{ {body} }
    """)

  report = finding.all_repairs()
  var warnings = List<Text>()
  for at, advice in samples.advice_in(finding) {
    rest = advice.cut_text("(but all rounds share ").1 else continue
    warnings.push("{report[at].copying.variable}: {rest.cut(',').0}")
  }

  warnings.join("; ")
}

// Whether some code may keep u, a copy of an old loop's variable, beyond its round.
fn may_keep(code: Str) -> Bool {
  shared_in("1.21", "for _, t := range m \{ u := t; u.Fuel--; {code} }") == "u: t"
}

test may_keep {
  `use(func() { use(u.Name) })` => true
  `defer u.Show()`              => true
  `kept = &u.Miles`             => true
  `u.Keep()`                    => true
  `use(u.Tires[:])`             => true
  `u.Show()`                    => false
  `defer use(u.Name)`           => false
  `p := &u; p.Show()`           => false
  `kept = &u.Towed.Miles`       => false
  `use(func() { use(t.Name) })` => false
}

// The same for a loop that begins so, and keeps w.
fn shared_by(version: Str, start: Str) -> Text {
  closings = "}".repeat(start.count("\{") - start.count("}"))
  shared_in(version, "{start}; w.Wear++; use(func() \{ use(w.Size) }) {closings}")
}

test shared_by {
  "1.21", `for _, t := range m { w := t.Spare`                       => "w: t"
  "1.22", `for _, t := range m { w := t.Spare`                       => ""
  "1.21", `for _, t := range all { w := t.Spare`                     => ""
  "1.21", `for _, t := range all { t = m[0]; w := t.Spare`           => "w: t"
  "1.21", `for t := range ch { w := t.Spare`                         => "w: t"
  "1.21", `for _, t := range m { w := t.Trailers[0]`                 => ""
  "1.21", `for _, t := range ps { w := t.Spare`                      => ""
  "1.21", `for _, t := range m { s := t.Tires[:]; w := s[0]`         => "w: t"
  "1.21", `for _, t := range m { u := t; w := u.Spare`               => "u: t"
  "1.21", `for _, t := range m { for _, v := range t.Tires { w := v` => "v: t"
  "1.21", `for k := range m { t := m[k]; w := t.Spare`               => ""
  "1.21", `for t := (Truck{}); c; t = m[0] { w := t.Spare`           => "w: t"
  "1.22", `for t := (Truck{}); c; t = m[0] { w := t.Spare`           => ""
  "1.22", `var t Truck; for _, t = range all { w := t.Spare`         => "w: t"
  "1.22", `for _, lead = range all { w := lead.Spare`                => "w: lead"
  "1.22", `var t Truck; for _, t = range all {}; w := t.Spare`       => ""
}
