package fleet

type Tire struct{ Wear int }

type Truck struct {
	ID, Fuel int
	Tires    [2]Tire
}

func movedOn(next Truck) Truck {
	var last Truck
	t := Truck{ID: 1}
	last = t
	t = next
	last.Fuel--
	return t
}

func renumbered(trucks []Truck) {
	var t Truck
	t = trucks[0]
	trucks[0].ID = 4
	t.Fuel--
}
