package fleet

func (t Truck) Drive(miles int) {
	t.Fuel -= miles                // lost
	t.Tires[0].Wear++              // lost
	t.Seats = 2                    // lost
	(*&t).Spare.Wear = 1           // lost
	t.Log = append(t.Log, "drove") // lost
}

func (t Truck) Reset() {
	t = Truck{} // lost
}

func drain(t Truck, tires [4]Tire) {
	t.Fuel = 0        // lost
	tires[1].Wear = 0 // lost
}

func (t *Truck) ByPointer() { t.Fuel = 0 }

func (t Truck) Shared() {
	t.Heat++
	t.Engine.Heat = 0
	*t.Engine = Engine{}
	t.Towed.Tires[0].Wear++
	t.Trailers[0].Wear++
	t.Cargo["sand"]++
}

func (t Truck) ReplacesWhatIsShared() {
	t.Engine = nil   // lost
	t.Trailers = nil // lost
	t.Cargo = nil    // lost
}

func (t Truck) WritesThroughWhatItSet(engine *Engine) {
	t.Engine = engine
	t.Heat++
}

func (t Truck) Returned() Truck {
	t.Fuel = 0
	return t
}

func (t Truck) StoredBack(original *Truck) {
	t.Fuel = 0
	*original = t
}

func (t Truck) PartlyRead() (int, Tire) {
	t.Fuel = 0
	t.Miles++ // lost
	t.Tires[0].Wear++
	t.Tires[1].Wear++ // lost
	return t.Fuel, t.Tires[0]
}

func (t Truck) ReadAtAnyIndex(i int) int {
	t.Tires[1].Wear++
	t.Tires[1].Size++ // lost
	return t.Tires[i].Wear
}

func (t Truck) ReadTooEarly() {
	use(t)
	t.Fuel, t.Miles = t.Miles, t.Fuel // lost
}

func (t Truck) UpdatedTwice() {
	t.Fuel -= 1
	t.Fuel -= 2 // lost
}

func (t Truck) AddressTaken() (*int, []Tire) {
	fuel, tires := &t.Fuel, t.Tires[:]
	t.Fuel = 0
	t.Tires[2].Wear++
	t.Miles++ // lost
	return fuel, tires
}

func namedResult(other Truck) (t Truck) {
	t = other
	t.Fuel = 0
	return
}

type Stack[T any] struct{ items []T }

func (s Stack[T]) Push(item T) {
	s.items = append(s.items, item) // lost
}

type Table[Row ~[]int | ~[2]int] struct{ row Row }

func (t Table[Row]) MayBeShared() { t.row[0] = 1 }
