replaced/app.go:7:3: lost write to t.Fuel
  replaced/app.go:8:3: api.Send is handed the change, but never reads it
  replaced/app.go:6:9: t is a copy of an element of trucks
  repair: loop by index, and point at each element: for i := range trucks { t := &trucks[i] (then write *t on line 8)
