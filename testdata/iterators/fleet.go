package fleet

import (
	"iter"
	"maps"
	"slices"
)

type Truck struct{ ID, Fuel, Miles, TowedBy int }

type Depot struct{ trucks []Truck }

func (d *Depot) All() iter.Seq[Truck] { return slices.Values(d.trucks) }

func Listed(trucks []Truck) {
	for _, t := range slices.All(trucks) {
		t.Fuel--
	}
}

func Mapped(byID map[int]Truck) {
	for t := range maps.Values(byID) {
		t.Fuel--
	}
}

func Own(d *Depot) {
	for t := range d.All() {
		t.Fuel--
	}
}
