fleet.go:13:15: lost write to t.Fuel in the call to t.Burn
  fleet.go:11:2: t is a copy of byID[1]
  repair: store t back where it came from, after the change
