fleet.go:12:20: lost write to t.Fuel in the call to t.Burn
  fleet.go:11:9: t is a copy of an element of trucks
  repair: loop by index, and point at each element: for i := range trucks { t := &trucks[i]

fleet.go:20:25: lost write to t.Fuel in the call to t.Burn
  fleet.go:19:2: t is a copy of trucks[0]
  repair: point at the original: t := &trucks[0]
