// The fixed part of each random program.
package main

import (
	"fmt"
	"hash/fnv"
)

type Part struct{ X, Y int }

type Inner struct{ E int }

type Shared struct{ H int }

type T struct {
	Inner
	*Shared
	A, B  int
	One   Part
	Arr   [2]Part
	Slice []Part
	Map   map[int]int
}

var (
	all     []T
	byKey   map[int]T
	kept    []*int
	later   []func()
	choices uint64
	seen    = fnv.New64()
)

func fresh(n int) T {
	return T{Shared: &Shared{n}, A: n, Slice: make([]Part, 2), Map: map[int]int{0: n}}
}

func get() T { return all[1] }

func choose() int {
	choices = choices*6364136223846793005 + 1442695040888963407
	return int(choices >> 63)
}

func see(values ...any) { fmt.Fprintln(seen, values...) }

func seeAll(t T) { see(t.Inner, t.H, t.A, t.B, t.One, t.Arr, t.Slice, t.Map) }

// flush runs the closures that are waiting, and looks through the pointers that were kept.
func flush() {
	waiting := later
	later = nil
	for _, f := range waiting {
		f()
	}
	for _, p := range kept {
		see(*p)
	}
}

func poison(target any) {
	switch p := target.(type) {
	case *int:
		*p += 1000
	case *Part:
		*p = Part{-1, -1}
	case *[]Part:
		*p = []Part{{-1, -1}, {-1, -1}}
	case **Shared:
		*p = &Shared{-1}
	case *T:
		*p = fresh(-1)
	default:
		panic(fmt.Sprintf("can't poison a %T", target))
	}
}

func main() {
	for number, f := range functions {
		seen.Reset()
		for run := range 32 {
			all, byKey = []T{fresh(1), fresh(2)}, map[int]T{0: fresh(3)}
			kept, later, choices = nil, nil, uint64(run)*0x9e3779b97f4a7c15
			f(all[0])
			flush()
			seeAll(all[0])
			seeAll(all[1])
			seeAll(byKey[0])
		}
		fmt.Printf("f%d %x\n", number, seen.Sum64())
	}
}
