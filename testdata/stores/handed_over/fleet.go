package fleet

type Tire struct{ Wear int }

type Truck struct {
	ID, Fuel int
	Tires    [2]Tire
}

func wear(byID map[int]Truck, id int, other Truck) {
	t := byID[id]
	byID[id] = other
	for _, tire := range t.Tires {
		tire.Wear++
	}
}

func handOver(trucks []Truck, other Truck) {
	for i, t := range trucks {
		trucks[i] = other
		t.Fuel--
	}
}
