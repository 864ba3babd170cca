fleet.go:15:3: lost write to t.Fuel
  fleet.go:11:10: t is a copy of an element of byID
  repair: store t back where it came from, after the change (but the original may have been changed or removed by then)

fleet.go:25:3: lost write to t.Fuel
  fleet.go:20:10: t is a copy of an element of byID
  repair: loop with id, t, and store it back after the change: byID[id] = t

fleet.go:32:2: lost write to t.Fuel
  fleet.go:30:2: t is a copy of byID[id]
  repair: store t back where it came from, after the change (but the original may have been changed or removed by then)
