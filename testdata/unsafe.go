package fleet

import (
	"C"
	"unsafe"
)

func (t Truck) Reinterpreted() *Truck {
	t.Fuel = 0
	return (*Truck)(unsafe.Pointer(&t.Cab))
}

func truckOf(cab *Cab) *Truck { return (*Truck)(unsafe.Pointer(cab)) }

func (t Truck) ReinterpretedElsewhere() *Truck {
	t.Fuel = 0
	return truckOf(&t.Cab)
}

type Gauge struct {
	raw   C.struct_gauge
	level int
	ticks int
}

func reading() C.int { return 0 }

func (g Gauge) MayBeAPointer() { g.raw.offset = 1 }

func (g Gauge) Calibrate() {
	g.level = 1
	g.ticks = int(reading()) // lost
	C.show(C.struct_point{x: C.int(g.level)})
}
