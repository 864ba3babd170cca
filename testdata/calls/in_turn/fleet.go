package fleet

type Tank struct{ Level, Size int }

type Truck struct {
	ID, Fuel, Miles int
	Tank            Tank
}

func (t *Truck) Burn(n int) bool {
	if t.Fuel < n {
		return false
	}
	t.Fuel -= n
	return true
}

func (t *Truck) Drive() {
	if !t.Burn(1) {
		println(t.ID)
	}
}

func (t *Truck) Leak() int {
	t.Fuel--
	return t.Fuel
}

func deep(trucks []Truck) {
	t := trucks[0]
	t.Drive()
}

func read(trucks []Truck) {
	t := trucks[0]
	println(t.Leak())
}

func both(trucks []Truck) (Truck, bool) {
	t := trucks[0]
	return t, t.Burn(5)
}

func mixed(trucks []Truck, lead *Truck) bool {
	t := trucks[0]
	if lead != nil {
		t = *lead
	}
	return t.Burn(5)
}
