package app

import "ex.test/pinned/api"

func Announce(trucks []api.Truck) {
	for _, t := range trucks {
		t.Fuel = 0
		api.Send(t)
	}
}
