fleet.go:14:2: lost write to t.Fuel
  fleet.go:13:2: t is a copy of the Truck in x
  repair: put a *Truck in x, and assert that type

fleet.go:19:2: lost write to t.Fuel
  fleet.go:18:2: t is a copy of the Truck that first looks up
  repair: store t back after the change, or have first return a *Truck to the original

fleet.go:24:2: lost write to w.Wear
  fleet.go:23:2: w is a copy of byID[1].Spare
  repair: put pointers in the map, interface or channel that byID[1].Spare comes from, and write through those
