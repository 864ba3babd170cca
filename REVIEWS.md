# Reviews

## 2027-01-09, at 9a08d11
I read the Go and Stet code, and ran the built program on Go's own source and on small programs, in some of which I then made the repairs as printed. I tried markers on each kind of copy, look-alikes of the marker, CRLF and `//line`; `&&`, `||` and `select`; generics and cgo; getters and closures; files that are empty, cut short, linked, named twice or oddly named; a module inside another; and many modules. The last ticket's marker and its two new rules held.

The examples use these types:

    type Tire struct{ Wear int }
    type Truck struct{ ID, Fuel, TowedBy int; spare Tire }

### Bugs, worst first
**1. A loop's repair overwrites one truck with another.**

    trucks := []Truck{{ID: 0, Fuel: 10, TowedBy: 1}, {ID: 1, Fuel: 50}}
    for _, t := range trucks {
        if t.TowedBy != 0 { t = trucks[t.TowedBy] }
        t.Fuel--
    }

- Right: a repair that takes the fuel from the truck that t was last copied from, or else the vaguer advice (rules 4, 10 and 11). NOTES.md calls an assignment to a loop's variable a write, but this one only picks another truck, and isn't reported as lost.
- Seen: `for i := range trucks { t := &trucks[i] (then write *t on line …)`, with no warning. Once that's made, both trucks have ID 1, truck 0 is gone, and the tool exits with 0.

**2. A store that's spelled out overwrites one truck with another.** Here `repo` is an `interface{ Get(int) Truck }`, and m holds the same two trucks by ID.

    t := m[0]
    if t.TowedBy != 0 { t = repo.Get(t.TowedBy) }
    t.Fuel--

- Right: `store t back where it came from`, since t may hold another truck (rule 8). Only the key came from the old t, so this isn't like `t = t.Refueled()`.
- Seen: `store it back after the change: m[0] = t`. Once that's made, m[0] has ID 1, truck 0 is gone, and the tool exits with 0.

**3. There's no warning that a getter's original is inside a copy.**

    func (t *Truck) Spare() Tire { return t.spare }

    for _, t := range trucks {
        w := t.Spare()
        w.Wear++
    }

- Right: the report also says that t is a copy, and gives its repair (rules 4 and 10).
- Seen: only `store w back after the change, or have t.Spare return a *Tire to the original`. With a `*Tire` the tire still never wears, and the tool now exits with 0. `w := *t.SparePtr()` gets no warning either.

**4. A write that a method makes by `defer` or in a closure is missed, and hides others.**

    func (t *Truck) burn()  { t.Fuel-- }
    func (t *Truck) Drive() { defer t.burn() }

    for _, t := range trucks { t.Drive() }

- Right: a lost write to t.Fuel. Nothing reads it or keeps the pointer (rules 3 and 13), and a `defer` of such a call in the loop itself is reported.
- Seen: nothing, and exit code 0. It's the same if the method runs `func() { t.Fuel-- }()`. If burn is `t.Fuel = 0`, then `t.Fuel = 5; t.Drive()` in the loop isn't reported either.

**5. A repository of many modules takes minutes.** The input is 300 folders, each with its own go.mod and a three-line main.go that calls `http.ListenAndServe`.

- Right: seconds. With a go.work that lists them all, the same folders take 0.9 s.
- Seen: 146 s without the go.work.

**6. A constructor's result is called a copy, which fails the build.**

    func (t *Truck) Fill() { t.ID = 1; t.Fuel = 9 }
    func New() Truck { t := defaults; t.Fill(); return t }

    t := New(); t.Fill(); fmt.Println(t.ID)

- Right: nothing. NOTES.md says that a value which the function changes on the way is fresh, and with `t.ID = 1` for New's `t.Fill()` nothing is reported.
- Seen: `lost write to t.Fuel`, with `have New return a *Truck to the original`, which would change the defaults. It's the same if New calls `json.Unmarshal(b, &t)`. `func New() Truck { t := &Truck{}; return *t }` is reported too.

**7. A syntax error after a `//line` directive is given a line that the file doesn't have.** b.go has three lines: `package m`, `//line gram.y:500` and `func g() { x := }`.

- Right: b.go's line 3, as lost writes ignore the directive.
- Seen: `b.go:500:0: not checked`.

### Gaps for the owner to decide
I saw each of these. They look deliberate, but could hurt a user.
- **A store can bring back a deleted truck.** `t := d.byID[id]; d.Remove(id); t.Fuel = 0` gets `d.byID[id] = t`, with no warning in the report.
- **Two reports' stores can undo each other.** `a := m[0]; b := m[0]; a.Fuel = 1; b.ID = 7` gets both stores. Making both loses the fuel, and the tool then exits with 0.
- **A store is spelled out for a deferred write.** `t := m[0]; defer t.burn()` gets `m[0] = t`, and the advice doesn't say to defer that too. Put straight after, it stores the unchanged truck, and the tool then exits with 0.
- **A repair can stop short of the original.** A loop over `slices.SortedFunc(maps.Values(m), …)` is told to point at that slice's elements, which are copies too. So is one over `t.All()`, which returns `t.Tires[:]` of a copy. And if `s = t[:]` is kept from an earlier round, `m[k] = t` is spelled out with this round's t and k.
- **An unmarked copy's report gives a marked copy's repair,** which is the first open question in NOTES.md. Also, a marker on `t = trucks[0]` does nothing if t is a loop's variable.
- **Some plain lost writes exit with 0:** `func (t Truck) Drive() bool { return t.Burn(5) }`; a write in a recursive method; `c := Rig(trucks[0]); c.Fuel = 1`; and a write to a field of a C struct.
- **Code can be skipped without a word.** A subfolder whose files all need a custom build tag isn't checked, and the exit code is still 0.
- **go.mod's `ignore` isn't followed.** Broken Go files in a folder that it names give exit code 2, though `go vet ./...` passes.
