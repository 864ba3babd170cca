package fleet

type Tire struct{ Wear int }

type Truck struct {
	ID, Fuel int
	Tires    [2]Tire
}

func siphon(trucks []Truck) {
	best := trucks[0]
	for i := range trucks {
		if trucks[i].Fuel > best.Fuel {
			best = trucks[i]
		}
	}
	best.Fuel -= 10
}
