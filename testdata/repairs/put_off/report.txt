fleet.go:9:8: lost write to t.Fuel in the call to t.Burn
  fleet.go:8:2: t is a copy of byID[id]
  repair: store t back where it came from, after the change

fleet.go:14:6: lost write to t.Fuel in the call to t.Burn
  fleet.go:13:9: t is a copy of an element of byID
  repair: store t back where it came from, after the change

fleet.go:21:3: lost write to t.Fuel in the call to t.Burn
  fleet.go:19:2: t is a copy of byID[id]
  repair: store it back after the change: byID[id] = t

fleet.go:27:8: lost write to t.Fuel in the call to t.Burn
  fleet.go:26:2: t is a copy of trucks[0]
  repair: point at the original: t := &trucks[0]
