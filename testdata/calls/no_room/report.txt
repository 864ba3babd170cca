fleet.go:25:9: lost write to t.Fuel in the call to t.Burn
  fleet.go:24:2: t is a copy of byID[id]
  repair: store t back where it came from, after the change

fleet.go:30:6: lost write to t.Fuel in the call to t.Burn
  fleet.go:29:10: t is a copy of an element of byID
  repair: store t back where it came from, after the change

fleet.go:39:12: lost write to t.Fuel in the call to t.Fill
  fleet.go:38:2: t is a copy of byID[id]
  repair: store t back where it came from, after the change
