package fleet

type Tank struct{ Level, Size int }

type Truck struct {
	ID, Fuel, Miles int
	Tank            Tank
}

func (t *Truck) Burn(n int) bool {
	if t.Fuel < n {
		return false
	}
	t.Fuel -= n
	return true
}

func all(trucks []Truck) {
	for _, t := range trucks {
		if !t.Burn(5) {
			println(t.ID)
		}
	}
}

func one(byID map[int]Truck, id int) bool {
	t := byID[id]
	ok := t.Burn(5)
	return ok
}

func (t *Truck) CanBurn(n int) bool {
	trial := *t
	return trial.Burn(n)
}

func (t Truck) WouldBurn(n int) bool { return t.Burn(n) }
