fleet.go:31:2: lost write to t.Fuel in the call to t.Drive
  fleet.go:30:2: t is a copy of trucks[0]
  repair: point at the original: t := &trucks[0]
