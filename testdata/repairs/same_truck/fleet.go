package fleet

type Truck struct{ ID, Fuel, Miles, TowedBy int }

func (t Truck) Refueled() Truck {
	t.Fuel = 100
	return t
}

func Same(byID map[int]Truck) {
	t := byID[0]
	t = t.Refueled().Refueled()
	t.Miles++
}

func Replace(trucks []Truck, spare Truck) {
	for _, t := range trucks {
		if t.Fuel == 0 {
			t = spare
		}
	}
}

func Renew(trucks []Truck) {
	for _, t := range trucks {
		t = Truck{ID: t.ID}
		t.Miles++
	}
}
