package fleet

type Truck struct{ ID, Fuel, Miles, TowedBy int }

type Repo interface{ Get(id int) Truck }

func Drive(trucks []Truck) {
	for _, t := range trucks {
		if t.TowedBy != 0 {
			t = trucks[t.TowedBy]
		}
		t.Fuel--
	}
}

func FromMap(byID map[int]Truck, repo Repo) {
	t := byID[0]
	if t.TowedBy != 0 {
		t = repo.Get(t.TowedBy)
	}
	t.Fuel--
}

func FromSlice(trucks []Truck, repo Repo) {
	t := trucks[0]
	if t.TowedBy != 0 {
		t = repo.Get(t.TowedBy)
	}
	t.Fuel--
}

func (t Truck) Tow(repo Repo) {
	if t.TowedBy != 0 {
		t = repo.Get(t.TowedBy)
	}
	t.Fuel--
}
