package fleet

type Truck struct{ ID, Fuel int }

func (t *Truck) Burn(n int) bool {
	t.Fuel -= n
	return true
}

func Drive(trucks []Truck) {
	for _, t := range trucks {
		if t.Fuel > 0 && t.Burn(5) {
			println("moved")
		}
	}
}

func Stuck(trucks []Truck) bool {
	t := trucks[0]
	return t.Fuel <= 0 || !t.Burn(5)
}

func Next(trucks []Truck) (Truck, bool) {
	t := trucks[0]
	return t, t.Fuel > 0 && t.Burn(5)
}
