fleet.go:14:3: lost write to t.Fuel
  fleet.go:12:3: t is a copy of byID[id]
  repair: store t back where it came from, after the change

fleet.go:21:3: lost write to t.Fuel
  fleet.go:20:3: t is a copy of byID[id]
  repair: store it back after the change: byID[id] = t
