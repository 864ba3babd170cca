fleet.go:12:2: lost write to t.Fuel
  fleet.go:11:2: t is a copy of byName["//lostwrite:scratch"]
  repair: store it back after the change: byName["//lostwrite:scratch"] = t

fleet.go:17:2: lost write to t.Fuel
  fleet.go:16:2: t is a copy of byName["a"]
  repair: store it back after the change: byName["a"] = t

fleet.go:22:2: lost write to t.Fuel
  fleet.go:21:2: t is a copy of byName["b"]
  repair: store it back after the change: byName["b"] = t

fleet.go:27:2: lost write to t.Fuel
  fleet.go:26:2: t is a copy of byName["c"]
  repair: store it back after the change: byName["c"] = t
