package fleet

type Truck struct{ ID, Fuel, Miles, TowedBy int }

func Queue(byID map[int]Truck) (jobs []func()) {
	for _, t := range byID {
		t := t
		t.Fuel--
		jobs = append(jobs, func() { println(t.ID) })
	}
	return jobs
}

func Plain(byID map[int]Truck) {
	for _, t := range byID {
		t := t
		t.Fuel--
	}
}

func Listed(trucks []Truck) (jobs []func()) {
	for _, t := range trucks {
		t := t
		t.Fuel--
		jobs = append(jobs, func() { println(t.ID) })
	}
	return jobs
}
