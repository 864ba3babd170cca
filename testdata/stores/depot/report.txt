fleet.go:19:2: lost write to t.Fuel
  fleet.go:16:2: t is a copy of d.byID[d.current]
  repair: store t back where it came from, after the change (but the original may have been changed or removed by then)

fleet.go:25:2: lost write to t.Fuel
  fleet.go:23:2: t is a copy of d.byID[d.current]
  repair: store t back where it came from, after the change

fleet.go:31:2: lost write to t.Fuel
  fleet.go:29:2: t is a copy of d.byID[7]
  repair: store t back where it came from, after the change
