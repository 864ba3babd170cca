// The fixed part of each random program. Every depot, truck and tire has an ID of its own, and counts
// in N the writes that have arrived in it.
package main

import (
	"fmt"
	"os"
	"reflect"
	"slices"
)

type Tire struct{ ID, N int }

type Parts[T any] struct {
	One   T
	Arr   [2]T
	Slice []T
	Map   map[int]T // It has one key, so that a loop over it has one order.
}

type Truck struct {
	ID, N int
	Parts[Tire]
}

type Depot struct {
	ID, N int
	Parts[Truck]
}

func (t *Tire) Bump()         { t.N++ }
func (t *Truck) Bump()        { t.N++ }
func (d *Depot) Bump()        { d.N++ }
func (t Tire) Bumped() Tire   { t.N++; return t }
func (t Truck) Bumped() Truck { t.N++; return t }
func (d Depot) Bumped() Depot { d.N++; return d }

func (t *Tire) Tried() int  { t.N++; return t.ID }
func (t *Truck) Tried() int { t.N++; return t.ID }
func (d *Depot) Tried() int { d.N++; return d.ID }
func (t Tire) Name() int    { return t.ID }
func (t Truck) Name() int   { return t.ID }
func (d Depot) Name() int   { return d.ID }

func (t Tire) Checked() Tire   { return t }
func (t Truck) Checked() Truck { return t }
func (d Depot) Checked() Depot { return d }

func findTire(int) Tire   { return find(newTire) }
func findTruck(int) Truck { return find(newTruck) }
func findDepot(int) Depot { return find(newDepot) }

func find[T any](fresh func() T) T {
	value := fresh()
	found = append(found, value)
	return value
}

func (t *Tire) SeeLater()  { seeLater(&t.ID) }
func (t *Truck) SeeLater() { seeLater(&t.ID) }
func (d *Depot) SeeLater() { seeLater(&d.ID) }

func logTire(t Tire)   { see(t.Name()) }
func logTruck(t Truck) { see(t.Name()) }
func logDepot(d Depot) { see(d.Name()) }

func bumpTire(t *Tire)   { t.N++ }
func bumpTruck(t *Truck) { t.N++ }
func bumpDepot(d *Depot) { d.N++ }

var (
	all, others []Depot
	pair        [2]Depot
	byID        map[int]Depot
	grid        [][]Depot
	p           *Depot
	yard, annex *Parts[Depot]
	found       []any
	k           int

	isUnordered bool // The function loops over a map that has several keys.

	made      int
	seen      []string
	later     []func() // They run after the function.
	written   map[int]int // by ID
	isSkipped bool        // The report left some repair to the reader.
)

func newID() int {
	made++
	return made
}

func newParts[T any](fresh func() T) Parts[T] {
	return Parts[T]{fresh(), [2]T{fresh(), fresh()}, []T{fresh(), fresh()}, map[int]T{0: fresh()}}
}

func newTire() Tire     { return Tire{ID: newID()} }
func newTruck() Truck   { return Truck{ID: newID(), Parts: newParts(newTire)} }
func newDepot() Depot   { return Depot{ID: newID(), Parts: newParts(newTruck)} }
func newSlice() []Depot { return []Depot{newDepot(), newDepot()} }

func reset() {
	made, seen, found, written, isSkipped, k = 0, nil, nil, map[int]int{}, false, 0
	later, isUnordered = nil, false
	all, others, pair, p = newSlice(), newSlice(), [2]Depot(newSlice()), &newSlice()[0]
	byID, grid = map[int]Depot{0: newDepot(), 1: newDepot()}, [][]Depot{newSlice(), newSlice()}
	first, second := newParts(newDepot), newParts(newDepot)
	yard, annex = &first, &second
}

// nextYard gives another answer if a repair calls it again.
func nextYard() *Parts[Depot] {
	yard, annex = annex, yard
	return yard
}

func see(id int)        { seen = append(seen, fmt.Sprint(id)) }
func seeLater(id *int)  { later = append(later, func() { see(*id) }) }
func seeType(value any) { seen = append(seen, reflect.TypeOf(value).String()) }
func willWrite(id int)  { written[id]++ }

// survey counts the things that don't have as many writes as are expected, and adds up their IDs.
func survey(v reflect.Value, expected map[int]int) (strays, sum int) {
	add := func(part reflect.Value) {
		moreStrays, more := survey(part, expected)
		strays, sum = strays+moreStrays, sum+more
	}
	switch v.Kind() {
	case reflect.Pointer, reflect.Interface:
		add(v.Elem())
	case reflect.Array, reflect.Slice:
		for i := 0; i < v.Len(); i++ {
			add(v.Index(i))
		}
	case reflect.Map:
		for _, key := range v.MapKeys() {
			add(v.MapIndex(key))
		}
	case reflect.Struct:
		if v.Field(0).Kind() == reflect.Int {
			id := int(v.Field(0).Int())
			if int(v.Field(1).Int()) != expected[id] {
				strays++
			}
			delete(expected, id)
			sum += id
		}
		for i := 0; i < v.NumField(); i++ {
			add(v.Field(i))
		}
	}
	return strays, sum
}

// The argument says whether each write should arrive in its original, or none should arrive anywhere.
func main() {
	code := 0
	for number, f := range functions {
		reset()
		f()
		for _, job := range later {
			job()
		}
		if isUnordered {
			slices.Sort(seen)
		}
		fmt.Printf("f%d saw %v, wrote to %v", number, seen, written)
		if os.Args[1] == "lost" {
			clear(written)
		}
		strays, sum := survey(reflect.ValueOf([]any{all, others, pair, byID, grid, p, yard, annex, found}), written)
		fmt.Printf(", and left IDs that add up to %d\n", sum)
		if !isSkipped && (strays > 0 || len(written) > 0) {
			fmt.Fprintf(os.Stderr, "f%d: a write isn't where it should be\n", number)
			code = 1
		}
	}
	os.Exit(code)
}
