package fleet

type Tank struct{ Level, Size int }

type Truck struct {
	ID, Fuel, Miles int
	Tank            Tank
}

var saved []Truck

func keep(t Truck)          { saved = append(saved, t) }
func relay(t Truck)         { keep(t) }
func (t Truck) Same() Truck { return t }
func stub(t Truck) bool     { return false }
func boxed(v any)           { println(v == nil) }
func several(ts ...Truck)   { println(len(ts)) }
func generic[T any](v T) T  { return v }

func later(t Truck) func() int { return func() int { return t.Fuel } }

func again(t Truck, n int) int {
	if n == 0 {
		return t.ID
	}
	return again(t, n-1)
}

func drive(trucks []Truck, hook func(Truck)) {
	for i, t := range trucks {
		switch i {
		case 0:
			t.Fuel--
			relay(t)
		case 1:
			t.Fuel--
			println(t.Same().ID)
		case 2:
			t.Fuel--
			stub(t)
		case 3:
			t.Fuel--
			boxed(t)
		case 4:
			t.Fuel--
			several(t)
		case 5:
			t.Fuel--
			generic(t)
		case 6:
			t.Fuel--
			later(t)
		case 7:
			t.Fuel--
			again(t, 3)
		case 8:
			t.Fuel--
			hook(t)
		}
	}
}
