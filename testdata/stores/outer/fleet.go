package fleet

type Tire struct{ Wear int }

type Truck struct {
	ID, Fuel int
	Tires    [2]Tire
}

func wear(byID map[int]Truck, id int) {
	t := byID[id]
	id++
	for _, tire := range t.Tires {
		tire.Wear++
	}
}
