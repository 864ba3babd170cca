package fleet

type Tire struct{ Wear int }

type Truck struct {
	ID, Fuel int
	Tires    [2]Tire
}

func before(byID map[int]Truck, n int) {
	for id := 0; id < n; {
		t := byID[id]
		id++
		t.Fuel--
	}
}

func after(byID map[int]Truck, n int) {
	for id := 0; id < n; id++ {
		t := byID[id]
		t.Fuel--
	}
}
