package fleet

type Truck struct{ Fuel int }

type Vehicle interface{ Drive() }

func (t Truck) Drive() {
	t.Fuel--
}

func run[V Vehicle](v V) { v.Drive() }

func Use(v Vehicle, t Truck, byID map[int]Truck) {
	_ = v == t
	_ = v.(Truck)
	run(t)
	byID[0].Drive()
	v = &t
}
