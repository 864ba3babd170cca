fleet.go:17:3: lost write to t.Fuel
  fleet.go:18:14: t.Speed is handed the change, but never reads it
  fleet.go:19:3: report is handed the change, but never reads it
  fleet.go:16:9: t is a copy of an element of trucks
  repair: loop by index, and point at each element: for i := range trucks { t := &trucks[i] (then write *t on line 19)
