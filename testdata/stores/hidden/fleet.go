package fleet

type Tire struct{ Wear int }

type Truck struct {
	ID, Fuel int
	Tires    [2]Tire
}

func hidden(byID map[int]Truck) {
	for k, t := range byID {
		println(k)
		for k := range 3 {
			t.Fuel -= k
		}
	}
}

func visible(byID map[int]Truck) {
	for k, t := range byID {
		t.Fuel -= k
	}
}
