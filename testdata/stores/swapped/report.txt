fleet.go:13:2: lost write to t.Fuel
  fleet.go:11:2: t is a copy of byID[a]
  repair: store t back where it came from, after the change (but the original may have been changed or removed by then)

fleet.go:20:2: lost write to t.Fuel
  fleet.go:17:2: t is a copy of byID[id]
  repair: store it back after the change: byID[id] = t

fleet.go:26:2: lost write to t.Fuel
  fleet.go:24:2: t is a copy of byID[1]
  repair: store it back after the change: byID[1] = t

fleet.go:31:2: lost write to t.Fuel
  fleet.go:30:2: t is a copy of byID[id]
  repair: store it back after the change: byID[id] = t
