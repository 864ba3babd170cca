fleet.go:12:3: lost write to t.Fuel
  fleet.go:11:9: t is a copy of an element of list()
  repair: keep list() in a variable, loop over it by index, and point t at each element

fleet.go:18:3: lost write to w.Wear
  fleet.go:17:9: w is a copy of an element of lead().Tires
  repair: keep &lead().Tires in a variable, loop over it by index, and point w at each element

fleet.go:24:3: lost write to t.Fuel
  fleet.go:23:9: t is a copy of an element of trucks
  repair: loop by index, and point at each element: for i := range trucks { t := &trucks[i] (then put the rest of the loop's body in a block, since it declares another t)
