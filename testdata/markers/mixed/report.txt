fleet.go:15:2: lost write to t.Fuel
  fleet.go:13:3: t is a copy of byID[1]
  repair: store t back where it came from, after the change

fleet.go:22:2: lost write to tank.Level
  fleet.go:21:2: tank is a copy of t.Tank
  repair: point at the original: tank := &t.Tank
  fleet.go:19:2: t is itself a copy of trucks[0]
  so unless t is returned or stored back, also point at the original: t := &trucks[0]
