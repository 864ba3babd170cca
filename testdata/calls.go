package fleet

func (t *Truck) Drive() {
	if t.Fuel > 0 {
		t.Fuel--
	}
	for i := range t.Tires {
		t.Tires[i].wear()
	}
}

func (tire *Tire) wear() { tire.Wear++ }

func (t *Truck) Refuel() error {
	t.Fuel = 100
	return nil
}

func decrease[N ~int](amount int, n *N) { *n -= N(amount) }

func lostInTheCallee(trucks []Truck) error {
	for _, t := range trucks {
		t.Drive() // lost
	}
	for _, t := range trucks {
		go t.Refuel() // lost
	}
	for _, t := range trucks {
		decrease(1, &t.Miles) // lost
		t.Spare.wear()        // lost
		t.Trailers[0].wear()
		t.Towed.Drive()
		if err := t.Refuel(); err != nil { // lost
			return err
		}
	}
	for i, t := range trucks {
		t.Drive()
		trucks[i] = t
	}
	return nil
}

func (t *Truck) fuel() int { return t.Fuel }

func (t Truck) ReadByTheCallee() int {
	t.Fuel--
	t.Miles++ // lost
	return t.fuel()
}

func (t *Truck) logMiles() {
	t.Miles++
	use(t.Miles)
}

func (t Truck) TheCalleeReadsItsOwnWrite() { t.logMiles() }

func (t *Truck) heat() { t.Heat++ }

func (t Truck) TheCalleeReachesSharedStorage(engine *Engine) {
	t.Engine = engine
	t.heat()
}

func (t *Truck) nextMile() int {
	mile := t.Miles
	t.Miles++
	return mile
}

func (t Truck) PeeksOnPurpose() int { return t.nextMile() }

var watched *Truck

func (t *Truck) watch() { watched = t }

func (t *Truck) gauge() func() int { return func() int { return t.Fuel } }

func (t *Truck) heatLater() func() { return func() { t.Heat++ } }

func (t Truck) TheCalleeKeepsThePointer() {
	t.watch()
	t.Fuel--
}

func (t Truck) TheCalleeKeepsAClosure(engine *Engine) {
	gauge, heat := t.gauge(), t.heatLater()
	t.Fuel--
	t.Engine = engine
	t.Miles++ // lost
	heat()
	use(gauge())
}

func (t *Truck) show() { use(t.Fuel) }

func (t Truck) ReadByADeferredCall() {
	defer t.show()
	t.Fuel--
}

func transfer(from, to *Truck) {
	to.Fuel = 1
	use(from.Fuel)
}

func (t Truck) PassedTwice() { transfer(&t, &t) }

func (t *Truck) countDown(n int) {
	use(t.Fuel)
	if n > 0 {
		t.Fuel--
		t.countDown(n - 1)
	}
}

func (t Truck) Recursive() { t.countDown(3) }

func stub(t *Truck) {}

func (t Truck) PassedToAStub() {
	t.Fuel--
	stub(&t)
}

func (t Truck) PassedToUnknownCode(save func(*Truck)) {
	t.Fuel--
	save(&t)
}

func (t Truck) PassedByAMethodExpression() {
	t.Fuel--
	(*Truck).show(&t)
}

func elsewhere(t *Truck)

func (t Truck) PassedToCodeWithNoBody() {
	t.Fuel--
	elsewhere(&t)
}

type Store interface{ Save(*Truck) }

func (t Truck) PassedToAnInterfaceMethod(store Store) {
	t.Fuel--
	store.Save(&t)
}

func logAll(values ...any) { use(values...) }

func (t Truck) PassedAsAnInterface() {
	t.Fuel--
	logAll(1, &t)
}

func errorsThatAreUsedAtOnce(trucks []Truck) (errs []error) {
	for _, t := range trucks {
		if t.Refuel() != nil { // lost
			return nil
		}
	}
	for _, t := range trucks {
		errs = append(errs, t.Refuel()) // lost
	}
	return errs
}

// Go may read t before the call or after it, and its compiler does so after.
func (t Truck) ReadInTheSameStatement() (Truck, error) { return t, t.Refuel() }
