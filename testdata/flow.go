package fleet

func (t Truck) Branches(isLow bool) {
	if isLow {
		t.Fuel = 1 // lost
	} else {
		use(t.Fuel)
		t.Miles = 1
	}
	if !isLow {
		use(t.Miles)
	}
}

func (t Truck) LeavesEarly(n int) Truck {
	if n == 0 {
		t.Fuel = 0 // lost
		return Truck{}
	}
	if n == 1 {
		t.Fuel = 1 // lost
		panic("stalled")
	}
	return t
}

func (t Truck) Loops(n int) {
	for t.Fuel > 0 {
		t.Fuel--
		t.Miles++                           // lost
		t.Miles = min(t.Miles+t.Miles/2, n) // lost
		t.Log = append(t.Log, "a mile")     // lost
	}
	for i := range t.Tires {
		t.Tires[i].Wear++ // lost
	}
	for t.Seats = range n { // lost
	}
}

func (t Truck) Jumps(n int) {
outer:
	for i := 0; i < n; use(t.Miles) {
		for {
			switch {
			case n == 1:
				t.Miles = 1
				continue outer
			case n == 2:
				t.Miles = 2 // lost
				t.Fuel = 2
				break outer
			case n == 3:
				t.Seats = 3
				break
			default:
				return
			}
			use(t.Seats)
		}
	}
again:
	use(t.Fuel)
	if t.Fuel = 4; n > 4 {
		goto again
	}
	t.Fuel = 5 // lost
}

func (t Truck) Switches(n int, x any) {
	t.Seats = 1
	switch n {
	case 0:
		t.Miles = 1 // lost
	case t.Seats:
		t.Fuel = 1
		fallthrough
	default:
		use(t.Fuel, t.Miles)
	}
	switch x.(type) {
	case int:
		t.Name = "a" // lost
	case string:
		use(t.Name)
	}
}

func (t Truck) Selects(c chan int) {
	t.Miles = 1
	select {
	case t.Fuel = <-c: // lost
	case c <- t.Miles:
		use(t.Fuel)
	}
}

func (t Truck) Closures() {
	defer func() { use(t.Fuel) }()
	defer use(t.Miles)
	t.Fuel = 0
	t.Miles = 0 // lost
	rename := func() {
		t.Name = "new"
		t.Seats++ // lost
	}
	rename()
	use(t.Name)
}

var refuel = func(t Truck) {
	t.Fuel = 100 // lost
}

func copiedInClosure(all []Truck) {
	var t Truck
	use(func() { t = all[0] })
	t.Fuel-- // lost
}

func copiedAfterClosure(all []Truck) {
	var t Truck
	drain := func() {
		t.Fuel-- // lost
	}
	t = all[0]
	drain()
}

func copiedAfterDefer(all []Truck) {
	var t Truck
	defer t.Empty() // lost
	t = all[0]
}

func (t *Truck) Empty() { t.Fuel = 0 }

func copiedTooLate(all []Truck) {
	var t Truck
	t.Fuel = 1
	use(func() { t = all[0] })
}
