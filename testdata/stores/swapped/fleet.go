package fleet

type Tire struct{ Wear int }

type Truck struct {
	ID, Fuel int
	Tires    [2]Tire
}

func swapped(byID map[int]Truck, a, b int) {
	t := byID[a]
	byID[a], byID[b] = byID[b], byID[a]
	t.Fuel--
}

func storedTooSoon(byID map[int]Truck, id int) {
	t := byID[id]
	t.ID = id
	byID[id] = t
	t.Fuel--
}

func another(byID map[int]Truck) {
	t := byID[1]
	byID[2] = Truck{}
	t.Fuel--
}

func afterwards(byID map[int]Truck, id int) {
	t := byID[id]
	t.Fuel--
	byID[id+1] = Truck{}
}
