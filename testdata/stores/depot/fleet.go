package fleet

type Tire struct{ Wear int }

type Truck struct {
	ID, Fuel int
	Tires    [2]Tire
}

type Depot struct {
	byID           map[int]Truck
	current, calls int
}

func (d *Depot) unrelated() {
	t := d.byID[d.current]
	d.calls++
	d.byID[-1] = Truck{}
	t.Fuel--
}

func (d *Depot) moved() {
	t := d.byID[d.current]
	d.current++
	t.Fuel--
}

func (d *Depot) replaced(other map[int]Truck) {
	t := d.byID[7]
	d.byID = other
	t.Fuel--
}
