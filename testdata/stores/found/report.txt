fleet.go:18:2: lost write to found.Fuel
  fleet.go:14:4: found is a copy of t
  repair: store found back where it came from, after the change
  fleet.go:12:9: t is itself a copy of an element of trucks
  so unless t is returned or stored back, also loop by index, and point at each element: for i := range trucks { t := &trucks[i] (then write *t on line 14)
