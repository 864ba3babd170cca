package fleet

type Tire struct{ Wear int }

type Truck struct {
	ID, Fuel int
	Tires    [2]Tire
}

type Depot struct {
	current Truck
	queue   []Truck
}

func filled(trucks []Truck) {
	t := trucks[0]
	trucks[0] = trucks[len(trucks)-1]
	t.Fuel--
}

func (d *Depot) reset(other Depot) {
	t := d.current
	*d = other
	t.Fuel--
}

func (d *Depot) renumbered() {
	t := d.current
	d.current.ID = 4
	t.Fuel--
}

func (d *Depot) popped() {
	t := d.queue[0]
	d.queue = d.queue[1:]
	t.Fuel--
}
