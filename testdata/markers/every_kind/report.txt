fleet.go:29:3: lost write to t.Fuel
  fleet.go:28:9: t is a copy of an element of trucks
  repair: loop by index, and point at each element: for i := range trucks { t := &trucks[i]
