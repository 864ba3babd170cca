fleet.go:15:2: lost write to last.Fuel
  fleet.go:13:2: last is a copy of t
  repair: store last back where it came from, after the change (but the original may have been changed or removed by then)

fleet.go:23:2: lost write to t.Fuel
  fleet.go:21:2: t is a copy of trucks[0]
  repair: store t back where it came from, after the change (but the original may have been changed or removed by then)
