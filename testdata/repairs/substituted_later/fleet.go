package fleet

type Truck struct{ ID, Fuel int }

func Each(trucks []Truck) {
	for _, t := range trucks {
		t.Fuel--
		t = trucks[0]
		println(t.ID)
	}
}

func One(t Truck, trucks []Truck) {
	t.Fuel--
	t = trucks[0]
	println(t.ID)
}
