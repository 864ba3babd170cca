package fleet

type Tire struct{ Wear int }

type Truck struct {
	Fuel  int
	Spare Tire
}

func first(trucks []Truck) Truck { return trucks[0] }

func Boxed(x any) {
	t := x.(Truck)
	t.Fuel--
}

func Looked(trucks []Truck) {
	t := first(trucks)
	t.Fuel--
}

func Nested(byID map[int]Truck) {
	w := byID[1].Spare
	w.Wear++
}
