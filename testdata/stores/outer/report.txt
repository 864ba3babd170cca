fleet.go:14:3: lost write to tire.Wear
  fleet.go:13:9: tire is a copy of an element of t.Tires
  repair: loop by index, and point at each element: for i := range t.Tires { tire := &t.Tires[i]
  fleet.go:11:2: t is itself a copy of byID[id]
  so unless t is returned or stored back, also store t back where it came from, after the change
