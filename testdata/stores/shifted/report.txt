fleet.go:13:2: lost write to t.Fuel
  fleet.go:11:2: t is a copy of trucks[i]
  repair: point at the original: t := &trucks[i] (then finish with t before the original is replaced, or moved by an append)

fleet.go:20:2: lost write to t.Fuel
  fleet.go:18:2: t is a copy of trucks[i]
  repair: point at the original: t := &trucks[i] (then finish with t before the original is replaced, or moved by an append)

fleet.go:26:2: lost write to t.Fuel
  fleet.go:24:2: t is a copy of trucks[i]
  repair: point at the original: t := &trucks[i]
