# Reviews

## 2027-01-09, at 9a08d11
I read the Go and Stet code, and ran the built program on Go's own source and on small programs, in some of which I then made the repairs as printed. I tried markers on each kind of copy, look-alikes of the marker, CRLF and `//line`; `&&`, `||` and `select`; generics and cgo; getters and closures; files that are empty, cut short, linked, named twice or oddly named; a module inside another; and many modules. The last ticket's marker and its two new rules held.

The examples use these types:

    type Tire struct{ Wear int }
    type Truck struct{ ID, Fuel, TowedBy int; spare Tire }

### Bugs, worst first
**1. A loop's repair overwrites one truck with another.**

    trucks := []Truck{{ID: 0, Fuel: 10, TowedBy: 1}, {ID: 1, Fuel: 50}}
    for _, t := range trucks {
        if t.TowedBy != 0 { t = trucks[t.TowedBy] }
        t.Fuel--
    }

- Right: a repair that takes the fuel from the truck that t was last copied from, or else the vaguer advice (rules 4, 10 and 11). NOTES.md calls an assignment to a loop's variable a write, but this one only picks another truck, and isn't reported as lost.
- Seen: `for i := range trucks { t := &trucks[i] (then write *t on line …)`, with no warning. Once that's made, both trucks have ID 1, truck 0 is gone, and the tool exits with 0.

**2. A store that's spelled out overwrites one truck with another.** Here `repo` is an `interface{ Get(int) Truck }`, and m holds the same two trucks by ID.

    t := m[0]
    if t.TowedBy != 0 { t = repo.Get(t.TowedBy) }
    t.Fuel--

- Right: `store t back where it came from`, since t may hold another truck (rule 8). Only the key came from the old t, so this isn't like `t = t.Refueled()`.
- Seen: `store it back after the change: m[0] = t`. Once that's made, m[0] has ID 1, truck 0 is gone, and the tool exits with 0.

**3. There's no warning that a getter's original is inside a copy.**

    func (t *Truck) Spare() Tire { return t.spare }

    for _, t := range trucks {
        w := t.Spare()
        w.Wear++
    }

- Right: the report also says that t is a copy, and gives its repair (rules 4 and 10).
- Seen: only `store w back after the change, or have t.Spare return a *Tire to the original`. With a `*Tire` the tire still never wears, and the tool now exits with 0. `w := *t.SparePtr()` gets no warning either.

**4. A write that a method makes by `defer` or in a closure is missed, and hides others.**

    func (t *Truck) burn()  { t.Fuel-- }
    func (t *Truck) Drive() { defer t.burn() }

    for _, t := range trucks { t.Drive() }

- Right: a lost write to t.Fuel. Nothing reads it or keeps the pointer (rules 3 and 13), and a `defer` of such a call in the loop itself is reported.
- Seen: nothing, and exit code 0. It's the same if the method runs `func() { t.Fuel-- }()`. If burn is `t.Fuel = 0`, then `t.Fuel = 5; t.Drive()` in the loop isn't reported either.

**5. A repository of many modules takes minutes.** The input is 300 folders, each with its own go.mod and a three-line main.go that calls `http.ListenAndServe`.

- Right: seconds. With a go.work that lists them all, the same folders take 0.9 s.
- Seen: 146 s without the go.work.

**6. A constructor's result is called a copy, which fails the build.**

    func (t *Truck) Fill() { t.ID = 1; t.Fuel = 9 }
    func New() Truck { t := defaults; t.Fill(); return t }

    t := New(); t.Fill(); fmt.Println(t.ID)

- Right: nothing. NOTES.md says that a value which the function changes on the way is fresh, and with `t.ID = 1` for New's `t.Fill()` nothing is reported.
- Seen: `lost write to t.Fuel`, with `have New return a *Truck to the original`, which would change the defaults. It's the same if New calls `json.Unmarshal(b, &t)`. `func New() Truck { t := &Truck{}; return *t }` is reported too.

**7. A syntax error after a `//line` directive is given a line that the file doesn't have.** b.go has three lines: `package m`, `//line gram.y:500` and `func g() { x := }`.

- Right: b.go's line 3, as lost writes ignore the directive.
- Seen: `b.go:500:0: not checked`.

### Gaps for the owner to decide
I saw each of these. They look deliberate, but could hurt a user.
- **A store can bring back a deleted truck.** `t := d.byID[id]; d.Remove(id); t.Fuel = 0` gets `d.byID[id] = t`, with no warning in the report.
- **Two reports' stores can undo each other.** `a := m[0]; b := m[0]; a.Fuel = 1; b.ID = 7` gets both stores. Making both loses the fuel, and the tool then exits with 0.
- **A store is spelled out for a deferred write.** `t := m[0]; defer t.burn()` gets `m[0] = t`, and the advice doesn't say to defer that too. Put straight after, it stores the unchanged truck, and the tool then exits with 0.
- **A repair can stop short of the original.** A loop over `slices.SortedFunc(maps.Values(m), …)` is told to point at that slice's elements, which are copies too. So is one over `t.All()`, which returns `t.Tires[:]` of a copy. And if `s = t[:]` is kept from an earlier round, `m[k] = t` is spelled out with this round's t and k.
- **An unmarked copy's report gives a marked copy's repair,** which is the first open question in NOTES.md. Also, a marker on `t = trucks[0]` does nothing if t is a loop's variable.
- **Some plain lost writes exit with 0:** `func (t Truck) Drive() bool { return t.Burn(5) }`; a write in a recursive method; `c := Rig(trucks[0]); c.Fuel = 1`; and a write to a field of a C struct.
- **Code can be skipped without a word.** A subfolder whose files all need a custom build tag isn't checked, and the exit code is still 0.
- **go.mod's `ignore` isn't followed.** Broken Go files in a folder that it names give exit code 2, though `go vet ./...` passes.

## 2027-01-09, at ed68bff
A second review of the same code, which looks where the first didn't, and doesn't repeat its findings. I tried what a repair does to the code after the write; repairs in Go 1.21; pointers into a copy; and downloaded, replaced and nested modules, against the go command. I also ran the built program on each of the 4,556 files in Go's test and testdata folders, with no crash or hang. Functions of 10,000 lines, a 30 MB table and 1,500 packages with tests each took under 20 s.

The examples use these types:

    type Tire struct{ Wear int }
    type Truck struct{ ID, Fuel, Miles int; Spare Tire }

### Bugs, worst first
**1. A pointer with no reminder goes on to read and change another truck.**

    q := []Truck{{ID: 0, Fuel: 10}, {ID: 1, Fuel: 50}}
    t := q[0]
    t.Fuel--
    q[0], q[1] = q[1], q[0]
    t.Miles += 5
    fmt.Println(t.ID, t.Miles)

- Right: a store, or a pointer with a warning, since t is still used once its original has been replaced (rule 11). The rule for reminders in NOTES.md only looks as far as the lost write.
- Seen: `point at the original: t := &q[0]`, with no reminder. Once that's made, truck 1 gets truck 0's miles, the program prints ID 1 instead of 0, and the tool exits with 0.

**2. Before Go 1.22, the repair drops a `t := t` that the loop needs.** Here go.mod says `go 1.21`, and m is a map of trucks 1 and 2.

    for _, t := range m {
        t := t
        t.Fuel--
        jobs = append(jobs, func() { fmt.Println(t.ID) })
    }

- Right: a repair that leaves each round its own t, or else a warning. That copy is how such code keeps its closures apart, and NOTES.md allows for the older loops (rule 4).
- Seen: `drop this copy, and write to t itself`, and then `m[key] = t`, with no warning. The jobs printed 1 and 2. Once those repairs are made they print 2 and 2, and the tool exits with 0. It's the same if the loop keeps `&t.ID`.

**3. A nested module's folder is used instead of the version that go.mod requires.** The module ex.test/app requires ex.test/app/api v1.0.0, which is downloaded. Its folder api/ has its own go.mod, and newer code. There's no `replace` or go.work. In v1.0.0 `Send` reads ID and Fuel, and in api/ it only reads ID.

    for _, t := range trucks { t.Fuel = 0; api.Send(t) }

- Right: nothing. Go builds with v1.0.0, which reads the write (rules 2 and 12), and README.md says that go.mod is followed.
- Seen: `lost write to t.Fuel`, `api.Send is handed the change, but never reads it`, and a repair that would empty the real tanks. If api/ has renamed Send, or has a dependency that app lacks, the exit code is 2, though `go vet` passes.

**4. Importing unsafe in any file of a package hides a copy's writes, if a field's pointer method is called.**

    func (w *Tire) Roll() { w.Wear++ }

    for _, t := range trucks { t.Fuel--; t.Spare.Roll() }

- Right: both writes are lost (rules 3 and 13). NOTES.md has the whole variable count as read where a pointer is stored or isn't followed, but Roll is the user's own, and keeps nothing.
- Seen: both are reported, until another file of the package imports unsafe or C. Then nothing is, and the exit code is 0.

**5. A call that's given two pointers into one copy hides its writes to those parts.**

    func (t *Truck) Roll(w *Tire) { t.Fuel--; w.Wear++ }

    for _, t := range trucks { t.ID = 0; t.Roll(&t.Spare) }

- Right: three lost writes. Nothing reads them or keeps a pointer, and NOTES.md has no such exception (rules 3 and 13).
- Seen: nothing, even for t.ID. With a tire from elsewhere, t.ID and t.Fuel are reported. `set(&t.Fuel, &t.Miles)`, which only assigns to both, is missed too.

**6. A tidy module for Go 1.16 can't be checked.** Its go.mod says `go 1.16`, and requires only ex.test/maps, whose `Find` returns a `geo.Spot` from a further module. The code has `var x = maps.Find().X`. Before 1.17, `go mod tidy` doesn't list that further module.

- Right: the package is checked. Both modules are downloaded, and `go vet` passes.
- Seen: `not checked: … could not import ex.test/geo (its source wasn't found)`, and exit code 2. The package's lost write isn't reported.

**7. Two repairs don't compile as printed** (rules 8 and 10).

- `t := trucks[0]; t, err := refuel(t); return err` gets `t := &trucks[0] (then write *t on line …)`. Go refuses `*t, err :=`. A value receiver gets the same advice. Right: say that the `:=` has to go.
- `var t Truck; for _, t = range trucks { t.Fuel-- }; return t.ID` gets `loop with i, t, and store it back`. Go refuses `for i, t = range`, and with `:=` the outer t would never be assigned. Right: say that i has to be declared.

### Gaps for the owner to decide
I saw each of these. They look deliberate, but could hurt a user.
- **A package that's just named vendor is skipped,** such as internal/vendor, though Go's `./...` has it. Its lost writes exit with 0. A pointer receiver was said to break nothing, and then broke that package's build.
- **A field that's only read on another system is called lost.** `t := defaults; t.Fuel = 2; apply(t)` fails on Linux if only apply_windows.go reads Fuel, and the repair would change the defaults on both.
- **A store is spelled out after the lock is released.** `d.mu.Lock(); t := d.m[id]; d.mu.Unlock(); t.Fuel--` gets `d.m[id] = t`, with no warning that it writes to the map unlocked.
- **A map that's made on first use is lost without a word:** `func (c Cache) Put(k string) { if c.m == nil { c.m = map[string]int{} }; c.m[k] = 1 }`. Storing the element counts as reading c.m.
- **More plain lost writes to a loop's copy exit with 0:** `t.SetFuel(5)`, where that returns its receiver for chaining; a method that begins with `if t == other` or `if nil == t`, though `t == nil` is followed; `var p *Truck; p = &t; p.Fuel--`; and `copy(t.Plate[:], "AB")` for an array.
- **A huge nest of structs is slow.** With five levels of eight struct fields, each with a `Reset` that calls its fields', one call on a copy takes 30 s. With six levels I stopped it at 150 s. That's 65,536 fields or more, which few programs have.
