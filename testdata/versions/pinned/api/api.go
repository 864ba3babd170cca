package api

type Truck struct{ ID, Fuel int }

func Send(t Truck) { println(t.ID) }
