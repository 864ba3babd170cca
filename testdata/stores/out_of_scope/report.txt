fleet.go:16:2: lost write to t.Fuel
  fleet.go:14:3: t is a copy of trucks[i]
  repair: store t back where it came from, after the change

fleet.go:22:2: lost write to t.Fuel
  fleet.go:20:2: t is a copy of trucks[i]
  repair: point at the original: t := &trucks[i]
