package fleet

func loops(trucks []Truck, byName map[string]Truck, arriving chan Truck, pointers []*Truck) {
	for _, t := range trucks {
		use(t)
		t.Fuel-- // lost
		t.Trailers[0].Wear++
		for _, tire := range t.Tires {
			tire.Wear++ // lost
		}
	}
	for _, t := range trucks {
		t = trucks[0] // lost
		continue
		use(t)
	}
	for _, t := range byName {
		t.Fuel-- // lost
	}
	for t := range arriving {
		t.Fuel-- // lost
	}
	for _, t := range pointers {
		t.Fuel--
	}
}

func loopsThatKeep(trucks []Truck) (kept []Truck, last Truck) {
	for i, t := range trucks {
		t.Fuel--
		trucks[i] = t
	}
	for i, t := range trucks {
		t.Fuel--
		t.Miles++ // lost
		trucks[i].Fuel = t.Fuel
	}
	for _, t := range trucks {
		t.Fuel--
		kept = append(kept, t)
	}
	var t Truck
	for _, t = range trucks {
		t.Fuel--
	}
	return kept, t
}

var depot Truck

func assignments(trucks []Truck, byName map[string]Truck, p *Truck, x any, c chan Truck) {
	a, b := trucks[0], *p
	a.Fuel-- // lost
	b.Fuel-- // lost
	var global = depot
	global.Fuel-- // lost
	if t, ok := byName["a"]; ok {
		t.Fuel-- // lost
	}
	spare := byName["a"].Spare
	spare.Wear++ // lost
	asserted := x.(Truck)
	asserted.Fuel-- // lost
	switch t := x.(type) {
	case Truck:
		t.Fuel-- // lost
	case *Truck:
		t.Fuel--
	}
	select {
	case t := <-c:
		t.Fuel-- // lost
	}
}

func (t Truck) Refueled() Truck {
	t.Fuel = 100
	return t
}

func reusedVariables(trucks []Truck, byName map[string]Truck) {
	t := trucks[0]
	t.Fuel-- // lost
	t = trucks[1]
	t.Fuel--
	byName["a"] = t
	t = t.Refueled() // lost
}

func replacedByALiteral(byName map[string]Truck) {
	t := byName["a"]
	use(t)
	t = Truck{} // lost

	var cursor Truck
	cursor = byName["a"]
	use(cursor)
	cursor = Truck{}
}

func newTruck() Truck { return Truck{Fuel: 100} }

func freshValuesHaveNoOriginal(trucks []Truck) {
	var a Truck
	b, c := Truck{}, newTruck()
	a.Fuel, b.Fuel, c.Fuel = 1, 2, 3
	t := trucks[0]
	use(t)
	t = newTruck()
	t.Fuel--
}

func capturedByAClosure(trucks []Truck, later func(func())) {
	for _, t := range trucks {
		go func() {
			t.Fuel-- // lost
		}()
	}
	t := trucks[0]
	later(func() { t.Fuel-- })
	t = trucks[1]
	use(t)
}

func generic[Trucks ~[]Truck](trucks Trucks) {
	for _, t := range trucks {
		t.Fuel-- // lost
	}
}

type Depot struct {
	trucks []Truck
	byName map[string]Truck
}

func (d *Depot) First() Truck { return d.trucks[0] }

func (d *Depot) Named(name string) (Truck, bool) {
	t, ok := d.byName[name]
	return t, ok
}

func (d *Depot) Emptiest() Truck {
	for _, t := range d.trucks {
		if t.Fuel == 0 {
			return t
		}
	}
	return Truck{}
}

func getters(d *Depot) {
	first := d.First()
	first.Fuel-- // lost
	if named, ok := d.Named("a"); ok {
		named.Fuel-- // lost
	}
	emptiest := d.Emptiest()
	emptiest.Fuel++ // lost
	derived := d.First().Refueled()
	derived.Fuel--
}

func (d *Depot) Default() Truck { return d.First() }

func (d *Depot) Lookup(name string) (t Truck, ok bool) {
	t, ok = d.byName[name]
	return
}

func (d *Depot) Last() (int, Truck) { return len(d.trucks) - 1, d.trucks[len(d.trucks)-1] }

func otherGetters(d *Depot) {
	passedOn := d.Default()
	passedOn.Fuel-- // lost
	named, _ := d.Lookup("a")
	named.Fuel-- // lost
	_, second := d.Last()
	second.Fuel-- // lost
	part := d.First().Spare
	part.Wear++ // lost
}
