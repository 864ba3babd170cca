package fleet

type Truck struct{ Fuel int }

func Drain(t Truck) {
	var u Truck
	u = t
	u.Fuel--
}
