package fleet

type Truck struct{ ID, Fuel int }

func (t *Truck) Burn(n int) bool {
	t.Fuel -= n
	return true
}

func Compare(trucks []Truck, byID map[int]Truck) {
	a, b := trucks[0], byID[1] //   lostwrite:scratch
	a.Fuel = 0
	b.Fuel = 0
}
