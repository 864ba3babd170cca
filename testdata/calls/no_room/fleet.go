package fleet

type Tank struct{ Level, Size int }

type Truck struct {
	ID, Fuel, Miles int
	Tank            Tank
}

func (t *Truck) Burn(n int) bool {
	if t.Fuel < n {
		return false
	}
	t.Fuel -= n
	return true
}

func (t *Truck) Fill() error {
	t.Fuel = 100
	return nil
}

func returned(byID map[int]Truck, id int) bool {
	t := byID[id]
	return t.Burn(5)
}

func tested(byID map[int]Truck) {
	for id, t := range byID {
		if t.Burn(5) {
			continue
		}
		println(id)
	}
}

func filled(byID map[int]Truck, id int) error {
	t := byID[id]
	if err := t.Fill(); err != nil {
		return err
	}
	return nil
}
