fleet.go:14:4: lost write to t.Fuel
  fleet.go:11:9: t is a copy of an element of byID
  repair: store t back where it came from, after the change

fleet.go:21:3: lost write to t.Fuel
  fleet.go:20:9: t is a copy of an element of byID
  repair: loop with k, t, and store it back after the change: byID[k] = t
