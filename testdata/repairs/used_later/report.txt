fleet.go:7:2: lost write to t.Fuel
  fleet.go:6:2: t is a copy of q[0]
  repair: point at the original: t := &q[0] (then finish with t before the original is replaced, or moved by an append)

fleet.go:16:3: lost write to t.Fuel
  fleet.go:14:9: t is a copy of an element of q
  repair: loop by index, and point at each element: for i := range q { t := &q[i] (then write *t on line 15, and finish with t before the original is replaced, or moved by an append)

fleet.go:24:3: lost write to t.Fuel
  fleet.go:23:9: t is a copy of an element of q
  repair: loop by index, and point at each element: for i := range q { t := &q[i]

fleet.go:32:2: lost write to t.Fuel
  fleet.go:31:2: t is a copy of q[0]
  repair: point at the original: t := &q[0]
