package fleet

type Tank struct{ Level, Size int }

type Truck struct {
	ID, Fuel, Miles int
	Tank            Tank
}

func (t Truck) Name() int  { return t.ID }
func (t Truck) Speed() int { return 80 }

func report(t Truck) { println(t.Name(), t.Miles) }

func drive(trucks []Truck) {
	for _, t := range trucks {
		t.Fuel -= t.Speed()
		t.Miles += t.Speed()
		report(t)
	}
}
