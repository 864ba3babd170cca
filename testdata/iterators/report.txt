fleet.go:17:3: lost write to t.Fuel
  fleet.go:16:9: t is a copy of an element of slices.All(trucks)
  repair: store t back where it came from, after the change

fleet.go:23:3: lost write to t.Fuel
  fleet.go:22:6: t is a copy of an element of maps.Values(byID)
  repair: store t back where it came from, after the change

fleet.go:29:3: lost write to t.Fuel
  fleet.go:28:6: t is a copy of an element of d.All()
  repair: have d.All() give pointers to the originals, of type *Truck
