import ./samples

// Whether a function with this body has a lost write in a call.
fn is_reported(body: Str) -> Bool {
  findings = samples.findings_of("""
    package fleet
    type Depot struct\{ Lead Truck; Bays [2]Truck }
    func (t *Truck) Burn() bool \{ t.Fuel--; return true }
    func (t *Truck) Drive() \{ use(t.Burn()) }
    func (t *Truck) Haul() \{ t.Drive() }
    func (t *Truck) Split() (Truck, bool) \{ return *t, t.Burn() }
    func (t *Truck) Check() \{ use(t.Burn(), t.Fuel) }
    func (t *Truck) Try() bool \{ return t.Fuel > 0 && t.Burn() }
    func (t *Truck) Refuel() error \{ t.Fuel = 100; return nil }
    func (t Truck) Label() string \{ return t.Name }
    func (t Truck) Level() int \{ return t.Fuel }
    func burn(t *Truck) int \{ t.Fuel--; return 0 }
    func first(all []Truck) Truck \{ return all[0] }
    func f(all []Truck, m map[int]Truck, depots map[int]Depot, d *Depot, p *Truck, c bool) \{ {body} }
    """)

  findings.any(finding => finding.writes.any(write => write.target.contains("in the call to")))
}

test "using a call's result only excuses a copy that isn't an element's" {
  (copying, is_element) = each(
    (`for _, t := range all { @ }`, true),
    (`for _, t := range m { @ }`, true),
    (`for _, t := range d.Bays { @ }`, true),
    (`for _, t := range &d.Bays { @ }`, true),
    (`for _, t := range depots[0].Bays { @ }`, true),
    (`for _, t := range []Truck{*p} { @ }`, true),
    (`t := (all[0]); @`, true),
    (`t, _ := m[0]; @`, true),
    (`t := depots[0].Bays[1]; @`, true),
    (`var t Truck; if c { t = all[0] }; @`, true),
    (`t := all[0]; if c { t = m[0] }; @`, true),
    (`t := *p; t = all[0]; @`, true),
    (`t := all[0]; @; t = *p`, true),
    (`var t Truck; func() { t = all[0] }(); @`, true),
    (`t := *p; @`, false),
    (`t := d.Lead; @`, false),
    (`t := depots[0].Lead; @`, false),
    (`t := first(all); @`, false),
    (`u := all[0]; t := u; @`, false),
    (`t := any(all[0]).(Truck); @`, false),
    (`for t := range make(chan Truck) { @ }`, false),
    (`for _, t := range func(func(int, Truck) bool) {} { @ }`, false),
    (`use(func(t Truck) { @ })`, false),
    (`t := all[0]; if c { t = *p }; @`, false),
    (`t := all[0]; t = *p; @`, false),
    (`t := all[0]; for c { @; t = *p }`, false),
    (`t := all[0]; func() { t = *p }(); @`, false),
    (`t := all[0]; defer func() { @ }(); t = *p`, false),
  )

  call = each("use(t.Burn())", "if burn(&t) > 0 \{}", "t.Drive()", "t.Haul()")
  expect is_reported(copying.replace("@", call)) == is_element
}

test "one function may be called on both kinds of copy" {
  expect is_reported(`u := *p; u.Haul(); t := all[0]; t.Haul()`)
  expect not is_reported(`t := all[0]; t.Haul(); use(t); u := *p; u.Haul()`)
}

test is_reported {
  `t := all[0]; t.Check()`                     => false
  `t := all[0]; t.Split()`                     => false
  `t := all[0]; use(t.Burn()); use(t.Level())` => false
  `t := all[0]; use(t.Burn()); use(t.Label())` => true
  `t := all[0]; use(t, t.Burn())`              => false
  `t := all[0]; use(t.Fuel, t.Burn())`         => false
  `t := all[0]; use(t.Level(), t.Burn())`      => false
  `t := all[0]; use(t.Name, t.Burn())`         => true
  `t := all[0]; use(t.Label(), t.Burn())`      => true
  `t := *p; use(t.Name, t.Refuel())`           => false
  `t := *p; use(t.Label(), t.Refuel())`        => true
}

test "the left side of && or || excuses no call on its right side" {
  (copying, call) =
    each(("t := all[0]", "t.Burn()"), ("t := m[0]", "t.Try()"), ("t := *p", "(t.Refuel() == nil)"))

  (code, is_lost) = each(
    (`if t.Fuel > 0 && @ {}`, true),
    (`use(t.Fuel <= 0 || !@)`, true),
    (`use(t.Level() > 0 && @)`, true),
    (`use(t.Name != "" && @)`, true),
    (`use(t.Fuel > 0 && c && @)`, true),
    (`use(t.Fuel > 0 && (t.Fuel > 9 || @))`, true),
    (`use(t.Fuel > 0 && (c || c) == @)`, true),
    (`use(t.Fuel > 0 && @ || c)`, true),
    (`use(t.Fuel, c && c); use(c && @)`, true),
    // These read it outside that left side, or after the call.
    (`use(t, t.Fuel > 0 && @)`, false),
    (`use(t.Fuel, c && (c || @))`, false),
    (`use(t.Fuel, @ && c)`, false),
    (`use(t.Fuel, c && c, @)`, false),
    (`use(t.Fuel, c && func() bool { return c || c }() == @)`, false),
    (`use(t.Fuel > 0 && c, @)`, false),
    (`use(c && t.Fuel > 0 == @)`, false),
    (`use(c && t.Fuel > 0 == (c || @))`, false),
    (`use(@ && t.Fuel > 0)`, false),
    (`use(t.Fuel > 0 && @, t)`, false),
    (`use(func() bool { return t.Fuel > 0 }() && @)`, false),
    (`for t.Fuel > 0 && @ {}`, false),
  )

  expect is_reported("{copying}; {code.replace("@", call)}") == is_lost
}

test "but using the result still excuses a copy that isn't an element's" {
  expect not is_reported(`t := *p; if t.Fuel > 0 && t.Burn() {}`)
}
