fleet.go:16:4: lost write to tire.Wear
  fleet.go:15:10: tire is a copy of an element of s
  repair: loop by index, and point at each element: for j := range s { tire := &s[j]
  fleet.go:13:9: t is itself a copy of an element of trucks
  so unless t is returned or stored back, also loop by index, and point at each element: for i := range trucks { t := &trucks[i]

fleet.go:25:2: lost write to tire.Wear
  fleet.go:24:2: tire is a copy of s[0]
  repair: point at the original: tire := &s[0]
  fleet.go:22:2: t is itself a copy of byID[id]
  so unless t is returned or stored back, also store it back after the change: byID[id] = t

fleet.go:32:4: lost write to tire.Wear
  fleet.go:31:10: tire is a copy of an element of s
  repair: loop by index, and point at each element: for j := range s { tire := &s[j]
