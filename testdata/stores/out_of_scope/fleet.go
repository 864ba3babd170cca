package fleet

type Tire struct{ Wear int }

type Truck struct {
	ID, Fuel int
	Tires    [2]Tire
}

func last(trucks []Truck) {
	var t Truck
	{
		i := len(trucks) - 1
		t = trucks[i]
	}
	t.Fuel--
}

func pointed(trucks []Truck, i int) {
	t := trucks[i]
	i++
	t.Fuel--
}
