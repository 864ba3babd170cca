package fleet

type Truck struct{ ID, Fuel int }

func (t *Truck) Burn(n int) bool {
	t.Fuel -= n
	return true
}

func CanGo(trucks []Truck) (n int) {
	for _, t := range trucks { //lostwrite:scratch only a trial
		if t.Burn(5) {
			n++
		}
	}
	return n
}

func (t Truck) Rehearse() { //lostwrite:scratch
	t.Fuel = 0
}

func Rehearse(t Truck) { //lostwrite:scratch
	t.Burn(1)
}

func Drive(trucks []Truck) {
	for _, t := range trucks {
		t.Fuel--
	}
}
