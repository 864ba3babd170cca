// A drive is tried out on a copy, so that the real truck keeps its fuel.
package main

import "fmt"

type Truck struct{ Fuel int }

func (t *Truck) Drive(miles int) bool {
	if miles > t.Fuel {
		return false
	}
	t.Fuel -= miles
	return true
}

func main() {
	trucks := []Truck{{Fuel: 100}}
	trial := trucks[0] //lostwrite:scratch only to see if it gets there
	fmt.Println(trial.Drive(60), trucks)
}
