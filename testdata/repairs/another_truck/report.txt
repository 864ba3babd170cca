fleet.go:12:3: lost write to t.Fuel
  fleet.go:8:9: t is a copy of an element of trucks
  repair: store t back where it came from, after the change

fleet.go:21:2: lost write to t.Fuel
  fleet.go:17:2: t is a copy of byID[0]
  repair: store t back where it came from, after the change

fleet.go:29:2: lost write to t.Fuel
  fleet.go:25:2: t is a copy of trucks[0]
  repair: store t back where it came from, after the change

fleet.go:36:2: lost write to t.Fuel
  fleet.go:32:7: t is a copy of the Truck that Tow is called on
  repair: use a pointer receiver: func (t *Truck) Tow (then write *t on line 34) (but assigning to *t may put another value in the original's place)
  that breaks no interface assignment in the code that was checked
