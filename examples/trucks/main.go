// A truck simulation in which fuel never drops and tires never wear.
package main

import "fmt"

type Tire struct{ Wear int }

type Truck struct {
	Name  string
	Fuel  int
	Tires [4]Tire
	Stops map[string]int
}

type Vehicle interface{ Drive(miles int) }

func (t Truck) Drive(miles int) {
	t.Fuel -= miles
	t.Stops["depot"]++ // This one isn't lost, since the copy shares the map.
}

func (t *Truck) WearTires() {
	for i := range t.Tires {
		t.Tires[i].Wear++
	}
}

func main() {
	fleet := []Truck{{Name: "Mack", Fuel: 100, Stops: map[string]int{}}}

	var lead Vehicle = fleet[0]
	lead.Drive(10)
	for _, truck := range fleet {
		truck.WearTires()
	}
	fmt.Println(fleet[0])
}
