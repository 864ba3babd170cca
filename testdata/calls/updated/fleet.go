package fleet

type Truck struct {
	Fuel, Miles int
	Loads       []int
}

func (t Truck) Idle()   { t.Fuel-- }
func (t Truck) Unload() { t.Loads[0] = 0 }

func drive(trucks []Truck, loads []int) {
	for _, t := range trucks {
		t.Fuel = 100
		t.Loads = loads
		t.Miles = 0
		t.Idle()
		t.Unload()
	}
}
