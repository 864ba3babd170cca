package fleet

// The marked lines stop compiling if Truck.Drive and Bike.Ride are given pointer receivers.

type Vehicle interface{ Drive() }

type Named interface{ Title() string }

func (t Truck) Drive() {
	t.Fuel-- // lost
}

func (t Truck) Title() string { return t.Name }

type Tanker struct{ Truck }

type Rental struct{ *Truck }

type Bus struct{ Truck }

func (Bus) Drive() {}

type Garage struct {
	name   string
	parked Vehicle
}

type Convoy[V Vehicle] []V

var _ Vehicle = Truck{} // breaks

func park(int, Vehicle, ...Vehicle) {}

func spare() (int, Truck) { return 0, Truck{} }

func drive[V Vehicle](V) {}

func assignments(t Truck, v Vehicle, byName map[string]Truck, c chan Vehicle, miles map[Vehicle]int) {
	v = t                      // breaks
	_, v = spare()             // breaks
	v, _ = byName["a"]         // breaks
	v = Tanker{}               // breaks
	_ = Vehicle(t)             // breaks
	c <- t                     // breaks
	miles[t]++                 // breaks
	delete(miles, t)           // breaks
	park(0, t)                 // breaks
	park(0, nil, nil, t)       // breaks
	park(spare())              // breaks
	_ = append([]Vehicle{}, t) // breaks
	for _, v = range byName {  // breaks
	}
	for v = range func(func(Truck) bool) {} { // breaks
	}
}

func literals(t Truck) {
	_ = []Vehicle{t}            // breaks
	_ = [...]Vehicle{1: t}      // breaks
	_ = map[int]Vehicle{1: t}   // breaks
	_ = map[Vehicle]int{t: 1}   // breaks
	_ = Garage{parked: t}       // breaks
	_ = []*Garage{{"north", t}} // breaks
}

func results(t Truck) (int, Vehicle) {
	_ = func() Truck { return t }
	_ = func() Vehicle { return t } // breaks
	if t.Fuel == 0 {
		return spare() // breaks
	}
	return 0, t // breaks
}

func others(t Truck, v Vehicle, byName map[string]Truck) {
	_ = v.(Truck) // breaks
	switch v.(type) {
	case Truck: // breaks
	case *Truck:
	}
	drive(t)            // breaks
	_ = Convoy[Truck]{} // breaks
	byName["a"].Drive() // breaks
	_ = Truck.Drive     // breaks
}

type Bike struct{ miles int }

func (b Bike) Ride() { b.miles++ } // lost

func comparisons(b Bike, r interface{ Ride() }) {
	_ = r == b // breaks
	switch r {
	case b: // breaks
	}
}

func unaffected(t Truck, v Vehicle, all []Truck, x any) {
	v = &t
	v = Rental{}
	v = Bus{}
	v = &Tanker{}
	var _ Named = t
	x = t
	_ = x.(Truck)
	park(0, &t, []Vehicle{}...)
	drive(&t)
	t.Drive()
	all[0].Drive()
	Rental{}.Drive()
	_ = (*Truck).Drive
}
