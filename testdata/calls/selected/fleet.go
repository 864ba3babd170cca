package fleet

type Truck struct{ ID, Fuel int }

func (t *Truck) Burn(n int) bool {
	t.Fuel -= n
	return true
}

func Send(byID map[int]Truck, done chan bool) {
	t := byID[1]
	select {
	case done <- t.Burn(5):
	default:
	}
}
