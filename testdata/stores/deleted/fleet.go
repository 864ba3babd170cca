package fleet

type Tire struct{ Wear int }

type Truck struct {
	ID, Fuel int
	Tires    [2]Tire
}

func retired(byID map[int]Truck) {
	for id, t := range byID {
		if t.ID < 0 {
			delete(byID, id)
		}
		t.Fuel--
	}
}

func skipped(byID map[int]Truck) {
	for id, t := range byID {
		if t.ID < 0 {
			delete(byID, id)
			continue
		}
		t.Fuel--
	}
}

func cleared(byID map[int]Truck, id int) {
	t := byID[id]
	clear(byID)
	t.Fuel--
}
