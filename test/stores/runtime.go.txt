// The fixed part of each random program. Every truck that's stored has an ID of its own.
package main

import (
	"fmt"
	"os"
	"runtime"
)

type Tire struct{ Wear int }

type T struct {
	ID, Fuel int
	Miles    int // This only changes in originals.
	Tires    [2]Tire
}

type Depot struct {
	byID           map[int]T
	spare          T
	current, calls int
}

var (
	m       map[int]T
	s       []T
	arr     [3]T
	p       *T
	d       *Depot
	grid    [][]T
	ids     []int
	key     struct{ A, B int }
	later   []func()
	made    int
	choices uint64
	wrong   = map[int]string{} // what went astray, by line
)

func fresh() T {
	made++
	return T{ID: made}
}

func newMap() map[int]T { return map[int]T{0: fresh(), 1: fresh(), 2: fresh()} }
func newSlice() []T     { return []T{fresh(), fresh(), fresh()} }
func newPointer() *T    { return &newSlice()[0] }
func newDepot() *Depot  { return &Depot{byID: newMap(), spare: fresh()} }
func other(n int) int   { return (n + 1) % 3 }

func choose() bool {
	choices = choices*6364136223846793005 + 1442695040888963407
	return choices>>63 == 0
}

// flush runs the closures that are waiting.
func flush() {
	waiting := later
	later = nil
	for _, f := range waiting {
		f()
	}
}

func check(overwritten, stored T) {
	if overwritten.ID != stored.ID || overwritten.Miles != stored.Miles {
		_, _, line, _ := runtime.Caller(1)
		wrong[line] = "overwrites another truck, undoes a change or brings back a truck"
	}
}

func checkPointer(pointer *T, copied int) {
	if pointer.ID != copied {
		_, _, line, _ := runtime.Caller(1)
		wrong[line] = "points at another truck"
	}
}

func main() {
	for _, f := range functions {
		for run := range [16]int{} {
			m, s, arr, p, d = newMap(), newSlice(), [3]T(newSlice()), newPointer(), newDepot()
			grid, ids = [][]T{newSlice(), newSlice(), newSlice()}, []int{0, 1, 2}
			choices = uint64(run) * 0x9e3779b97f4a7c15
			f(run%3, run/3%3)
			for len(later) > 0 {
				flush()
			}
		}
	}
	for line, harm := range wrong {
		fmt.Printf("random.go:%d %s\n", line, harm)
	}
	os.Exit(min(len(wrong), 1))
}
