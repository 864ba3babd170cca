package fleet

func throughALocalPointer(trucks []Truck) {
	for _, t := range trucks {
		for i := range t.Tires {
			tire := &t.Tires[i]
			tire.Wear++ // lost
		}
		whole := &t
		same := whole
		if same != nil {
			same.Fuel-- // lost
		}
		whole.Miles++
		use(t.Miles)
		t.Seats++
		use(whole.Seats)
	}
}

func (t Truck) PointsIntoSharedStorage(trailers []Tire) {
	t.Trailers = trailers
	trailer, engine := &t.Trailers[0], t.Engine
	trailer.Wear++
	engine.Heat++
}

func (t Truck) PointerEscapes() *Tire {
	spare := &t.Spare
	spare.Wear++
	t.Fuel-- // lost
	return spare
}

func (t Truck) PointerIsChanged(original *Truck) {
	p := &t
	p = original
	p.Fuel--
}

func (t Truck) PointerIsChangedLater(all []*Truck) {
	p := &t
	for range 2 {
		p.Fuel--
		for _, p = range all {
		}
	}
}

func (t Truck) PointerIsCaptured() func() int {
	p := &t
	fuel := func() int { return p.Fuel }
	t.Fuel--
	return fuel
}

func (t Truck) PointerIsInAnInterface() any {
	var x any = &t
	t.Fuel--
	return x
}
