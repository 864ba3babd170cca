package fleet

func (t Truck) Label() string { return t.Name }

func (t Truck) Level() int { return t.Fuel }

func (c Cab) Room() int { return c.Seats }

func (tire Tire) IsLarge() bool { return tire.Size > 20 }

func report(n int, t Truck) { use(n, t.Label(), t.Miles, t.Spare.IsLarge()) }

func (t Truck) ReadInPart() {
	t.Fuel--  // lost
	t.Seats++ // lost
	t.Miles++
	t.Name = "a"
	t.Spare.Wear++ // lost
	t.Spare.Size++
	report(1, t)
}

func (t Truck) HandedInPart(i int) {
	t.Seats++
	t.Tires[0].Size++
	t.Tires[0].Wear++ // lost
	t.Tires[1].Size++ // lost
	use(t.Room(), t.Tires[0].IsLarge())
}

func (t Truck) HandedThroughAPointer() {
	p := &t
	t.Fuel-- // lost
	t.Miles++
	report(p.Room(), *p)
}

func (t Truck) HandedAtOnceToADeferredCall() {
	t.Name = "a"
	defer report(1, t)
	t.Miles++ // lost
}

func (t Truck) HandedOnByAClosure() {
	defer func() { report(1, t) }()
	t.Miles++
	t.Fuel-- // lost
}

func (t *Truck) Drive() {
	t.Fuel--
	use(t.Label())
}

func (t *Truck) Rename() {
	t.Name = "a"
	use(t.Label())
}

func handedOnByAPointerMethod(trucks []Truck) {
	for _, t := range trucks {
		t.Drive() // lost
	}
	for _, t := range trucks {
		t.Rename()
	}
}

func (t Truck) Speed() int { return 80 }

func (Truck) Axles() int { return 2 }

func (_ Truck) Doors() int { return 2 }

func (t *Truck) Wheels() int { return 4 }

func (t Truck) MethodsThatIgnoreIt() {
	t.Fuel-- // lost
	use(t.Speed(), t.Axles(), t.Doors(), t.Wheels())
}

func (t Truck) External() int

func (t *Truck) ExternalByPointer() int

func (t Truck) MethodsWithNoBody(c bool) {
	t.Fuel--
	t.External()
}

func (t Truck) PointerMethodsWithNoBody() {
	t.Fuel--
	t.ExternalByPointer()
}

func (t Truck) HandsOverWhatIsShared(other *Truck, trailers []Tire) {
	t.Towed, t.Trailers = other, trailers
	use(t.Towed.Speed(), t.Trailers[0].IsLarge())
}

func both(before Truck, after *Truck) { after.Fuel = before.Fuel - 1 }

func (t Truck) HandedBeforeTheSameCallWrites() {
	both(t, &t) // lost
}

func (t *Truck) Refuel() error {
	t.Fuel = 100
	return nil
}

func gauge(t Truck, err error) { use(t.Fuel, err) }

func sign(t Truck, err error) { use(t.Name, err) }

func inTheSameExpression(trucks []Truck) {
	a, b, c, d := trucks[0], trucks[1], trucks[2], trucks[3]
	gauge(a, a.Refuel())
	sign(b, b.Refuel()) // lost
	use(c.Level(), c.Refuel())
	use(d.Label(), d.Refuel()) // lost
}

type Box[T any] struct {
	value T
	count int
}

func (b Box[T]) Count() int { return b.count }

func countOf[T any](b Box[T]) int { return b.count }

func generics(b Box[Truck]) {
	b.value.Fuel-- // lost
	b.count++
	use(b.Count(), countOf(b), countOf[Truck](b))
}

func walk(t Truck, convoy []Truck) {
	use(t.Name)
	for _, next := range convoy {
		next.Fuel--
		walk(next, nil)
	}
}

// The recursive call isn't handed this copy.
func (t Truck) CallsARecursiveFunction() {
	t.Fuel-- // lost
	walk(t, nil)
}

func rotate(first, second Truck) {
	use(first.Name)
	use(func() { relay(second) })
}

func relay(t Truck) { restart(t) }

func restart(t Truck) { rotate(t, Truck{}) }

func handedToARecursiveCall(trucks []Truck) {
	a, b, c := trucks[0], trucks[1], trucks[2]
	a.Fuel-- // lost
	b.Fuel--
	c.Fuel--
	rotate(a, b)
	relay(c)
}

type Liters int

type Loads []int

type Tanker struct {
	Fuel, Water Liters
	Loads, Bags Loads
}

func (Liters) Unit() string { return "l" }

func (n Liters) IsEmpty() bool { return n == 0 }

func (loads Loads) Kind() string { return "loads" }

func (loads Loads) Empty() { loads[0] = 0 }

func unitOf(n Liters) string { return n.Unit() }

func reset(n Liters) { n = 0 }

func weigh(n Liters) {}

func partsThatAreNotStructs(tankers []Tanker, loads Loads) {
	for _, t := range tankers {
		t.Fuel-- // lost
		t.Water--
		use(t.Fuel.Unit(), unitOf(t.Fuel), t.Water.IsEmpty())
	}
	for _, t := range tankers {
		t.Fuel-- // lost
		t.Water--
		reset(t.Fuel)
		weigh(t.Water)
	}
	for _, t := range tankers {
		t.Loads = loads // lost
		t.Bags = loads
		use(t.Loads.Kind())
		t.Bags.Empty()
	}
}
