package fleet

type Truck struct{ ID, Fuel int }

func (t *Truck) Burn(n int) bool {
	t.Fuel -= n
	return true
}

func InString(byName map[string]Truck) {
	t := byName["//lostwrite:scratch"]
	t.Fuel = 0
}

func InBlock(byName map[string]Truck) {
	t := byName["a"] /* lostwrite:scratch */
	t.Fuel = 0
}

func Later(byName map[string]Truck) {
	t := byName["b"] // not lostwrite:scratch
	t.Fuel = 0
}

func Longer(byName map[string]Truck) {
	t := byName["c"] //lostwrite:scratchy
	t.Fuel = 0
}
