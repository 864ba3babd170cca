new/fleet.go:8:3: lost write to t.Fuel
  new/fleet.go:7:3: t is a copy of t
  repair: drop this copy, and write to t itself
  new/fleet.go:6:9: t is itself a copy of an element of byID
  so unless t is returned or stored back, also loop with key, t, and store it back after the change: byID[key] = t

old/fleet.go:8:3: lost write to t.Fuel
  old/fleet.go:7:3: t is a copy of t
  repair: drop this copy, and write to t itself (but all rounds share t, so whatever outlives its round needs its own copy)
  old/fleet.go:6:9: t is itself a copy of an element of byID
  so unless t is returned or stored back, also loop with key, t, and store it back after the change: byID[key] = t

old/fleet.go:17:3: lost write to t.Fuel
  old/fleet.go:16:3: t is a copy of t
  repair: drop this copy, and write to t itself
  old/fleet.go:15:9: t is itself a copy of an element of byID
  so unless t is returned or stored back, also loop with key, t, and store it back after the change: byID[key] = t

old/fleet.go:24:3: lost write to t.Fuel
  old/fleet.go:23:3: t is a copy of t
  repair: drop this copy, and write to t itself
  old/fleet.go:22:9: t is itself a copy of an element of trucks
  so unless t is returned or stored back, also loop by index, and point at each element: for i := range trucks { t := &trucks[i] (then write *t on line 23)
