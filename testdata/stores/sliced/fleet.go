package fleet

type Tire struct{ Wear int }

type Truck struct {
	ID, Fuel int
	Tires    [2]Tire
}

type Trailer struct{ Spares []Tire }

func all(trucks []Truck) {
	for _, t := range trucks {
		s := t.Tires[:]
		for _, tire := range s {
			tire.Wear++
		}
	}
}

func rear(byID map[int]Truck, id int) {
	t := byID[id]
	s := t.Tires[1:]
	tire := s[0]
	tire.Wear++
}

func spares(trailers []Trailer) {
	for _, t := range trailers {
		s := t.Spares[:1]
		for _, tire := range s {
			tire.Wear++
		}
	}
}
