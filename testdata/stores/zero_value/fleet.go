package fleet

type Tire struct{ Wear int }

type Truck struct {
	ID, Fuel int
	Tires    [2]Tire
}

func maybe(trucks []Truck, isKnown bool) {
	var t Truck
	if isKnown {
		t = trucks[0]
	}
	t.Fuel--
}

func inTurn(trucks []Truck) {
	var t Truck
	t = trucks[0]
	t.Fuel--
	t = trucks[1]
	t.Fuel--
}
