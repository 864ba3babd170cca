// The types that the other files here share. Each of those is checked along with this one, and a
// line in it that ends with "// lost" has to be reported. No other line may be.
package fleet

type Tire struct{ Wear, Size int }

type Engine struct{ Heat int }

type Cab struct{ Seats int }

type Truck struct {
	Cab
	*Engine
	Name     string
	Fuel     int
	Miles    int
	Spare    Tire
	Tires    [4]Tire
	Trailers []Tire
	Cargo    map[string]int
	Log      []string
	Towed    *Truck
}

func use(...any) {}
