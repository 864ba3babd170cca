fleet.go:18:2: lost write to t.Fuel
  fleet.go:16:2: t is a copy of trucks[0]
  repair: point at the original: t := &trucks[0] (then finish with t before the original is replaced, or moved by an append)

fleet.go:24:2: lost write to t.Fuel
  fleet.go:22:2: t is a copy of d.current
  repair: point at the original: t := &d.current (then finish with t before the original is replaced, or moved by an append)

fleet.go:30:2: lost write to t.Fuel
  fleet.go:28:2: t is a copy of d.current
  repair: point at the original: t := &d.current

fleet.go:36:2: lost write to t.Fuel
  fleet.go:34:2: t is a copy of d.queue[0]
  repair: point at the original: t := &d.queue[0]
