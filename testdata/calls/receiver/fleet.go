package fleet

type Tank struct{ Level, Size int }

type Truck struct {
	ID, Fuel, Miles int
	Tank            Tank
}

type Stepper interface{ Step() }

var first Stepper = Truck{}

func (k Tank) IsLarge() bool { return k.Size > 100 }

func (t Truck) Step() {
	t.Miles++
	println(t.Tank.IsLarge())
	t.Tank.Level--
	t.Tank.Size = 200
	println(t.Tank.IsLarge())
}
