fleet.go:13:2: lost write to t.Fuel
  fleet.go:12:2: t is a copy of byName["a"]
  repair: store it back after the change: byName["a"] = t

fleet.go:18:2: lost write to t.Fuel
  fleet.go:17:2: t is a copy of byName["b"]
  repair: store it back after the change: byName["b"] = t
