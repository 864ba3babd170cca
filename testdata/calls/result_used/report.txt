fleet.go:20:7: lost write to t.Fuel in the call to t.Burn
  fleet.go:19:9: t is a copy of an element of trucks
  repair: loop by index, and point at each element: for i := range trucks { t := &trucks[i]

fleet.go:28:8: lost write to t.Fuel in the call to t.Burn
  fleet.go:27:2: t is a copy of byID[id]
  repair: store it back after the change: byID[id] = t
