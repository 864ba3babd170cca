fleet.go:8:2: lost write to u.Fuel
  fleet.go:7:2: u is a copy of t
  repair: store it back after the change: t = u
  fleet.go:5:12: t is itself a copy of the Truck that's passed to Drain
  so unless t is returned or stored back, also pass a pointer to the original: t *Truck (then write *t on line 7, and write *t in the store)
