package fleet

type Tank struct{ Level int }

type Truck struct {
	Fuel int
	Tank Tank
}

func either(byID map[int]Truck, spare Truck, isKnown bool) {
	t := spare //lostwrite:scratch
	if isKnown {
		t = byID[1]
	}
	t.Fuel--
}

func takenFromMarked(trucks []Truck) {
	t := trucks[0] //lostwrite:scratch
	t.Fuel--
	tank := t.Tank
	tank.Level--
}

func takenFromUnmarked(trucks []Truck) {
	t := trucks[0]
	tank := t.Tank //lostwrite:scratch
	tank.Level--
}
