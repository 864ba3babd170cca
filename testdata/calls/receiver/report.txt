fleet.go:17:2: lost write to t.Miles
fleet.go:19:2: lost write to t.Tank.Level
  fleet.go:21:10: t.Tank.IsLarge is handed the change, but never reads it
  fleet.go:16:7: t is a copy of the Truck that Step is called on
  repair: use a pointer receiver: func (t *Truck) Step
  that would break:
    fleet.go:12:21: Truck{}, of type Truck, is assigned to Stepper
