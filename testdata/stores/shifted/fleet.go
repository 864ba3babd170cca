package fleet

type Tire struct{ Wear int }

type Truck struct {
	ID, Fuel int
	Tires    [2]Tire
}

func cut(trucks []Truck, i int) []Truck {
	t := trucks[i]
	trucks = append(trucks[:i], trucks[i+1:]...)
	t.Fuel--
	return trucks
}

func shifted(trucks []Truck, i int) {
	t := trucks[i]
	copy(trucks[i:], trucks[i+1:])
	t.Fuel--
}

func saved(trucks, backup []Truck, i int) {
	t := trucks[i]
	copy(backup, trucks)
	t.Fuel--
}
