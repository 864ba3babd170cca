package fleet

type Truck struct{ ID, Fuel, Miles, TowedBy int }

func Swap(q []Truck) {
	t := q[0]
	t.Fuel--
	q[0], q[1] = q[1], q[0]
	t.Miles += 5
	println(t.ID, t.Miles)
}

func Retire(q []Truck, spare Truck, log func(any)) {
	for i, t := range q {
		log(t)
		t.Fuel--
		q[i] = spare
		println(t.ID)
	}
}

func Finished(q []Truck, spare Truck) {
	for i, t := range q {
		t.Fuel--
		println(t.ID)
		q[i] = spare
	}
}

func Grown(q []Truck, spare Truck) []Truck {
	t := q[0]
	t.Fuel--
	q = append(q, spare)
	println(t.ID)
	return q
}
