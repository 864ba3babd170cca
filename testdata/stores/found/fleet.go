package fleet

type Tire struct{ Wear int }

type Truck struct {
	ID, Fuel int
	Tires    [2]Tire
}

func refuel(trucks []Truck, id int) {
	var found Truck
	for _, t := range trucks {
		if t.ID == id {
			found = t
			break
		}
	}
	found.Fuel = 100
}
