package fleet

type Truck struct{ ID, Fuel int }

func (t *Truck) Burn(n int) bool {
	t.Fuel -= n
	return true
}

func Above(byName map[string]Truck) {
	//lostwrite:scratch
	t := byName["a"]
	t.Fuel = 0
}

func OnTheWrite(byName map[string]Truck) {
	t := byName["b"]
	t.Fuel = 0 //lostwrite:scratch
}
