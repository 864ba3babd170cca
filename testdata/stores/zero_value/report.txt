fleet.go:15:2: lost write to t.Fuel
  fleet.go:13:3: t is a copy of trucks[0]
  repair: store t back where it came from, after the change

fleet.go:21:2: lost write to t.Fuel
fleet.go:23:2: lost write to t.Fuel
  fleet.go:20:2: t is a copy of trucks[0]
  repair: store it back after the change: trucks[0] = t
  fleet.go:22:2: t is a copy of trucks[1]
  repair: store it back after the change: trucks[1] = t
