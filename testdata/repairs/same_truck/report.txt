fleet.go:13:2: lost write to t.Miles
  fleet.go:11:2: t is a copy of byID[0]
  repair: store it back after the change: byID[0] = t

fleet.go:19:4: lost write to t
  fleet.go:17:9: t is a copy of an element of trucks
  repair: loop by index, and point at each element: for i := range trucks { t := &trucks[i] (then write *t on line 19)

fleet.go:27:3: lost write to t.Miles
  fleet.go:25:9: t is a copy of an element of trucks
  repair: loop by index, and point at each element: for i := range trucks { t := &trucks[i] (then write *t on line 26)
