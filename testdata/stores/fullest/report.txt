fleet.go:17:2: lost write to best.Fuel
  fleet.go:11:2: best is a copy of trucks[0]
  repair: store best back where it came from, after the change
  fleet.go:14:4: best is a copy of trucks[i]
  repair: store best back where it came from, after the change
