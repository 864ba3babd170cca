fleet.go:8:2: lost write to t.Fuel
  fleet.go:7:7: t is a copy of the Truck that Drive is called on
  repair: use a pointer receiver: func (t *Truck) Drive
  that would break:
    fleet.go:14:11: t, of type Truck, is compared with a value of type Vehicle
    fleet.go:15:9: a value of type Vehicle is asserted to hold Truck
    fleet.go:16:2: run is given the type Truck, which has to satisfy Vehicle
    fleet.go:17:2: byID[0].Drive is used with no Truck to take the address of
