package fleet

type Truck struct{ ID, Fuel, Miles, TowedBy int }

func (t *Truck) Burn(n int) { t.Fuel -= n }

func Deferred(byID map[int]Truck, id int) {
	t := byID[id]
	defer t.Burn(5)
}

func Started(byID map[int]Truck) {
	for _, t := range byID {
		go t.Burn(5)
	}
}

func Inside(byID map[int]Truck, id int) {
	t := byID[id]
	defer func() {
		t.Burn(5)
	}()
}

func Pointed(trucks []Truck) {
	t := trucks[0]
	defer t.Burn(5)
}
