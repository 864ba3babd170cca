# Lost Write Finder
In Go, it's easy to change a copy of a struct when you meant to change the original. This loop compiles, and no truck's fuel ever drops:

    for _, t := range trucks {
        t.Fuel -= 10
    }

Lost Write Finder is a command that finds such changes, which it calls lost writes. The copy may come from a loop, an assignment, a value receiver or a value parameter. Each report says where the copy was made and how to repair the code. If the repair is a pointer receiver, it also lists the code that this would break. This page uses trucks to stand for any struct.

## Running it
You need Stet, Go 1.23 or later and a C compiler. This command builds out/lostwrite, which needs the rest of that folder beside it:

    stet release -o out/lostwrite

Give it Go files, or folders to search all the way down. If you give it none, it searches the current folder.

    $ out/lostwrite examples/trucks
    examples/trucks/main.go:18:2: lost write to t.Fuel
      examples/trucks/main.go:17:7: t is a copy of the Truck that Drive is called on
      repair: use a pointer receiver: func (t *Truck) Drive
      that would break:
        examples/trucks/main.go:31:21: fleet[0], of type Truck, is assigned to Vehicle

    examples/trucks/main.go:34:3: lost write to truck.Tires[_].Wear in the call to truck.WearTires
      examples/trucks/main.go:33:9: truck is a copy of an element of fleet
      repair: loop by index, and point at each element: for i := range fleet { truck := &fleet[i]

It exits with 0 if nothing is lost, 1 if something is, and 2 if some code couldn't be checked. Standard error then says why, and the rest is still reported. Run it again after a repair, since a method that gets a pointer receiver may still be called on a copy.

Passing the copy to a function only saves a change if that function may read it. So logging a truck's name doesn't hide a lost change to its fuel. The report names each such call, so that you can tell a lost change from a forgotten read:

    $ out/lostwrite examples/logging
    examples/logging/main.go:16:3: lost write to t.Fuel
      examples/logging/main.go:17:3: report is handed the change, but never reads it
      examples/logging/main.go:15:9: t is a copy of an element of trucks
      repair: loop by index, and point at each element: for i := range trucks { t := &trucks[i] (then write *t on line 17)

The tool reads imports from source and downloads nothing, so run `go mod download` first. It finds the standard library by GOROOT or the `go` on your PATH, and downloaded modules by GOMODCACHE, GOPATH or HOME. It follows go.mod, go.work and vendor folders as Go does. So a module that's nested in yours is read at its required version, unless a `replace` or go.work picks the folder. GOOS and GOARCH choose the files, but GOWORK and GOFLAGS aren't read.

## Marking a copy that's there on purpose
A copy that you made on purpose is reported too, if a write to it is never read. Don't make that repair, which would send all of its writes to the original. Put a marker at the end of the line that the report gives for the copy, with a reason if you like. examples/scratch has this line:

    trial := trucks[0] //lostwrite:scratch only to see if it gets there

The copy is then no longer reported for the writes that it loses, directly or by a call, so this prints nothing:

    $ out/lostwrite examples/scratch

The marker has to be the first word of a `//` comment. It marks each copy that its line makes, and on any other line it does nothing. Another copy in the same variable, or one that's taken from the marked copy, needs a marker of its own. A marker never causes a write to be reported.

## Limits
The tool stays quiet when it can't be sure. NOTES.md has the exact rules for that, and for the repairs.

### Repairs that you have to check
- **A repair only allows for what the function and its closures assign,** and for their calls of `delete`, `clear`, `copy` and `append`. It doesn't see a change that's made by another call, or through another pointer or name for the same storage, such as an element's new index once its slice is cut. So after `t := d.byID[id]; d.Remove(id)`, the store `d.byID[id] = t` brings back a deleted truck. Before you use a store, a pointer or a loop by index, check that nothing like this changes the copy, the original, or its key or collection.
- **A repair may stop short of the original.** There's no warning that a getter's original is itself inside a copy, as with `w := t.Spare()` when t is a copy. Nor is there one if a loop's collection holds copies, as the result of `slices.SortedFunc` does, or comes from a method of a copy.
- **Two repairs need a small edit to compile.** Once t is a pointer, `t, err := f(t)` has to lose its `:=`. The repair for `for _, t = range` uses an index that you have to declare.
- **A store may come after an unlock.** The tool knows nothing of locks.
- Each report is repaired as if it were the only one, so two stores to the same original can undo each other. Make one, and run the tool again.
- A call that's handed the whole copy, as in `t = t.Refueled()`, is taken to return the same truck, though it may return another. If the lost write is itself `t = spare`, the repair puts the spare in the original's place.
- Before Go 1.22, or with `for _, t = range`, all rounds of a loop share its variable. If the repair makes that variable a pointer, each round gets its own. There's no warning that a closure then no longer sees the last truck.
- A slice of an array inside a copy is only followed through local variables. If it's kept from an earlier round of a loop, the store that's advised is for this round's copy.
- If a copy that's taken from a marked one loses a write, the report gives the marked copy's repair too.

### False reports
- A constructor's result is called a copy if the constructor starts from some defaults and fills them in by a call, or if it returns `*t`.
- A write is called lost if the field is only read in a file for another system.
- A trial on a copy of an element, as in `t := trucks[i]; return t.Burn(5)`, is reported until you mark it. A marker on `t = trucks[0]` does nothing if t is a loop's variable, so mark the loop.

### Lost writes that are missed
- A write is missed if a called method makes it by `defer` or in a closure. That can also hide the caller's own write to the same field.
- Calls are only followed into your own modules. The standard library, downloaded modules, interfaces, function values and recursive calls are taken to read all that they're handed, so a write in a recursive method is missed too.
- A call's writes are missed if its result is used, as in `func (t Truck) Drive() bool { return t.Burn(5) }`, unless the result is just an error or the copy is of an element.
- A call hides a copy's writes if it's given two pointers into the copy, as in `t.Roll(&t.Spare)`. In a package that imports unsafe or C, a pointer to one field is enough, as in `t.Spare.Roll()`.
- So does a method that returns its receiver for chaining, or compares it in any other way than with a `nil` on the right, as in `t == other` or `nil == t`.
- Nothing is reported for a copy that's put in a fresh value or a named result, or is made by a conversion, or for one of C's structs.
- Nor is it for `var p *Truck; p = &t; p.Fuel--`, for `copy(t.Plate[:], "AB")` on an array, or for a map that a value receiver makes on first use and then fills.

### Code that isn't found
- Folders named vendor or testdata, or whose names begin with `.` or `_`, are only searched if you name them. That includes a package that's just called vendor, such as internal/vendor, so what a pointer receiver breaks there isn't listed either.
- Files that need a custom build tag are left out. So are those marked `!cgo`, whatever CGO_ENABLED says. In these cases and the one above, the exit code can still be 0.
- A module for Go 1.16 or earlier needn't list its indirect dependencies, and the tool doesn't find those that it leaves out. A package that needs their types can't be checked, and the exit code is 2.
- The `ignore` line of go.mod isn't followed, so broken files in such a folder give exit code 2.
- A syntax error after a `//line` directive is given the directive's line number, which the file may not have.

### Speed
All of Go's own source takes under 20 seconds and about 800 MB on four cores. Two things are much slower:
- Many modules are slow without a go.work. 300 small ones take minutes, and about a second once a go.work lists them.
- A call that sets every field of a huge nest of structs takes 10 seconds or more at 65,536 fields, and minutes beyond that.

## Finding your way in the code
The Go package in gofacts/ parses and type-checks the code in a sandbox. It describes each function as a graph of steps, with what each step reads, writes or copies. src/facts.stet says what that description holds. The Stet code in src/ makes the decisions, in this order:
1. survey.stet and loader.stet find the packages, and have the Go side describe them.
2. callees.stet and readers.stet work out what each call reads and writes.
3. finder.stet puts each report together. It gets the lost writes from losses.stet, the copies from copyings.stet, and the calls that ignore a change from bystanders.stet.
4. judging.stet chooses a repair for each copy. It asks stores.stet whether a store is safe, and pointers.stet what may go wrong with a pointer.
5. repairs.stet and report.stet put it all into words.

The files whose names end in `_rules.stet` state the rules a second time, for the proofs to check the code against. `stet prove` runs the proofs, and `stet test --scripts` runs the tests.

## What's proved
The proofs are about the Stet code. They take it as true that the Go side has described each function correctly, and that a call which is given a pointer has been followed correctly. Both are only tested, so a mistake there can still give a wrong report or repair. The proofs also need each step of a function to use a variable at most once, which is checked on every call.

**Which writes are reported**
- A write through a pointer, a slice or a map that the copy holds is never reported.
- A write is never reported if the function may go on to read it, whole or in part, before the variable gets a fresh value. An update such as `t.Fuel -= 1` has its own rule in NOTES.md.
- A write is never reported if a closure reads it, or if its address gets to code that isn't followed.
- A write is never reported if it may then be passed by value to a function that may read it, through any number of further calls. That a call which can't read it doesn't hide it is only tested.
- A write is never reported if each copy that it may land on is marked. Finding the markers is only tested.
- A write inside an unmarked copy is always reported if nothing can use that part afterwards, not even a closure or a pointer. A call is reported if it loses any write.
- In the remaining cases, such as updates and closures, a write is reported exactly if the rules in NOTES.md call it lost. Those rules are stricter for a call on a copy of an element. It's proved which calls those are, but what that means for their writes is only tested.

**What a report names**
- It names the unmarked copies that its writes may land on, and there's always at least one. A copy that a closure makes only counts if no other unmarked one reaches the write.
- It also names each copy in the same function that their originals were found to be inside, however deeply, and no other.
- It names exactly the calls that may later be handed one of its lost changes by value.

**Which repair is given**

These only allow for the function's own assignments, as "Limits" says.
- A store such as `byID[id] = t` is spelled out exactly if the rules in NOTES.md call it safe after each write. So nothing between the copy and the write replaces the variable, changes the index, key, pointer or collection, or puts something else in the original's place.
- The advice to store a copy back has a warning exactly if, by those rules, the original may be overwritten before one of the writes.
- If the variable may be given another truck, you're never told to make it a pointer or to drop it, unless that assignment is itself the last lost write. A receiver or a parameter is still told to become a pointer, with a warning. Telling which new values may be another truck is only tested.
- The advice to drop a copy or make it a pointer has a warning if a closure or a pointer may keep the copy, and its original was found to be in a variable that a loop's rounds would still share.
- A copy that was found to come from a library's iterator is to be stored back, so you're never told to change the library.

The next four decisions are proved, but printing them is only tested.
- You're reminded to finish with a pointer, or with a copy that's dropped, if its whole original may be overwritten before the write or before any other use. For those other uses, a loop's next round is left to the warning above.
- A loop by index names its collection again exactly if that repeats no call, the loop's variables don't hide it, and nothing but an append can change it before a later round.
- A repair only takes the address of an original that has one.
- Of the uses that were found, a pointer receiver is said to break exactly those that need its method.

**The output**
- Each lost write has its line, as has each call that's handed one, and each copy has its advice. Every other line is blank or indented, and a search prints nothing else to standard output.
- A search only exits with 0 if nothing was lost, the report was written, and no code was found that couldn't be checked. No error that the Go side hands back is dropped.

The tool can't change a file, run a program or use the network. For the Stet code that's checked as it's built, and the Go code runs in a sandbox.

## What's only tested
Nothing is proved about the Go code. So it's only tested that the tool understands your source: which errors stop a package from being checked, what each statement reads and writes and in what order, which values are copies and of what, and where a type is used as an interface. The same goes for the Go code that a repair spells out.

In the Stet code, it's only tested that the right packages and versions are found and all searched, and that a file which can't be read is noticed. So are following a pointer into a call, telling whether an append may move an original, and the choice between a pointer, a store and dropping the copy, beyond what's said above. The words, positions and order of the report are only tested too.

Most tests compare the tool with expected answers, with a simpler model, or with Go itself:
- testdata/ has Go files whose lost writes are marked line by line, and folders with the whole report that's expected. test/readme.sh runs the examples on this page.
- src/markers.tests puts markers on random lines. They have to silence their own copies, hide no other, and add no write to the report.
- src/readers.tests compares what random chains of calls are found to read with a simple model. src/stores.tests compares the stores that are spelled out with a model that tries every way through a function.
- test/poison.sh runs random Go programs after overwriting each write that was called lost with garbage. Their output mustn't change.
- test/repairs.sh makes the repairs as printed in random Go programs. Each program has to compile and see what it did before, and each write has to arrive in its original. It skips a repair that has a warning, and one with a reminder in a function that swaps originals. Where the advice leaves the code to you, only its words are tested.
- test/stores.sh checks, in random Go programs, that each store overwrites the very truck that was copied, and that a pointer with no reminder reaches it.
- test/compiler.sh checks that Go's compiler rejects just the lines that a pointer receiver is said to break. test/errors.sh does the same for the packages that can't be checked.
- test/imports.sh checks that an import means the same source as it does to the go command.
- test/large.sh searches much of Go's own source, and some very long functions.
