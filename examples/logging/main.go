// Each truck is logged after its drive, but the log doesn't have its fuel.
package main

import "fmt"

type Truck struct {
	Name string
	Fuel int
}

func report(t Truck) { fmt.Println(t.Name, "is back") }

func main() {
	trucks := []Truck{{Name: "Mack", Fuel: 100}}
	for _, t := range trucks {
		t.Fuel -= 10
		report(t)
	}
	fmt.Println(trucks)
}
