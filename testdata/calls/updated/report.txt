fleet.go:8:27: lost write to t.Fuel
  fleet.go:8:7: t is a copy of the Truck that Idle is called on
  repair: use a pointer receiver: func (t *Truck) Idle
  that breaks no interface assignment in the code that was checked

fleet.go:15:3: lost write to t.Miles
  fleet.go:16:3: t.Idle is handed the change, but never reads it
  fleet.go:17:3: t.Unload is handed the change, but never reads it
  fleet.go:12:9: t is a copy of an element of trucks
  repair: loop by index, and point at each element: for i := range trucks { t := &trucks[i]
