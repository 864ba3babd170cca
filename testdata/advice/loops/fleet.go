package fleet

type Tire struct{ Wear int }

type Truck struct {
	Fuel  int
	Tires [4]Tire
}

func Called(list func() []Truck) {
	for _, t := range list() {
		t.Fuel--
	}
}

func Array(lead func() *Truck) {
	for _, w := range lead().Tires {
		w.Wear++
	}
}

func Redeclared(trucks []Truck) {
	for _, t := range trucks {
		t.Fuel--
		t := 1
		println(t)
	}
}
