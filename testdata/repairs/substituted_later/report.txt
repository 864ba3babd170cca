fleet.go:7:3: lost write to t.Fuel
  fleet.go:6:9: t is a copy of an element of trucks
  repair: loop with i, t, and store it back after the change: trucks[i] = t

fleet.go:14:2: lost write to t.Fuel
  fleet.go:13:10: t is a copy of the Truck that's passed to One
  repair: pass a pointer to the original: t *Truck (then write *t on line 15) (but assigning to *t may put another value in the original's place)
