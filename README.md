# Lost Write Finder
Finds changes that Go code makes to a temporary copy of a struct, and then throws away. The copy may come from a loop, an assignment, a value receiver or a value parameter. Each report has a repair that fits, and a suggested pointer receiver comes with the code that it would break.

## Running it
Building needs Stet, Go 1.23 or later and a C compiler. This writes out/lostwrite, which needs the rest of that folder beside it:

    stet release -o out/lostwrite

Give it Go files, or folders to search all the way down. With none, it searches the current folder.

    $ out/lostwrite examples/trucks
    examples/trucks/main.go:18:2: lost write to t.Fuel
      examples/trucks/main.go:17:7: t is a copy of the Truck that Drive is called on
      repair: use a pointer receiver: func (t *Truck) Drive
      that would break:
        examples/trucks/main.go:31:21: fleet[0], of type Truck, is assigned to Vehicle

    examples/trucks/main.go:34:3: lost write to truck.Tires[_].Wear in the call to truck.WearTires
      examples/trucks/main.go:33:9: truck is a copy of an element of fleet
      repair: loop by index, and point at each element: for i := range fleet { truck := &fleet[i]

A call that's handed a copy by value only reads the parts that its function may read, so logging a truck's name doesn't hide a lost change to its fuel. The report names each such call, so that you can tell a lost change from a forgotten read:

    fleet.go:17:3: lost write to t.Fuel
      fleet.go:19:3: report is handed the change, but never reads it
      fleet.go:16:9: t is a copy of an element of trucks

It exits with 0 if nothing is lost, 1 if something is, and 2 if some code couldn't be checked. Standard error then says why, and the rest is still reported.

It reads imports from source, and downloads nothing, so run `go mod download` first. It finds the standard library by GOROOT or the `go` on your PATH, and downloaded modules by GOMODCACHE, GOPATH or HOME. It follows go.mod, go.work and vendor folders as Go does, so a module that's nested in yours is read at its required version, unless a `replace` or go.work picks the folder. It doesn't read GOWORK or GOFLAGS. GOOS and GOARCH choose the files, and those that need a custom build tag are left out.

## Marking a copy that's there on purpose
Put this comment at the end of the line that the report gives for the copy. A reason may follow it.

    h := initState //lostwrite:scratch the last two words are dropped

The copy is then no longer reported for the writes that it loses, directly or by a call. The marker has to be the first word of a `//` comment. It marks each copy that its line makes, by an assignment, a loop, a value receiver or a value parameter, and on any other line it does nothing. Another copy in the same variable, or one that's taken from the marked copy, needs a marker of its own.

## Limits
It stays quiet when it can't be sure. NOTES.md lists those cases. Run it again after a repair, since a method that gets a pointer receiver may still be called on a copy.
- A copy that's there on purpose is reported if any write to it is never read, unless it's marked. Its repair would send all of its writes to the original, so it shouldn't be made. That repair is still given for a marked copy, if an unmarked one that's taken from it loses a write.
- So a deliberate trial on an element's copy is reported until it's marked, as in `t := trucks[i]; return t.Burn(5)`. On any other copy, such as `trial := *t` or a value receiver, a call's writes are excused if its result is used and isn't just an error.
- Calls are only followed into your own modules. The standard library, downloaded modules, interfaces, function values and recursive calls read all that they're handed.
- Nothing is reported for a copy that's put in a fresh value or a named result, or is made by a conversion.
- Writes to C's structs, and files marked `!cgo`, aren't checked, and the exit code can still be 0.

A store such as `byID[id] = t` is only spelled out if, put straight after each write that the copy can reach, it would land where the copy came from and find the original unchanged. None can follow a write in a `return`, or in the head of an `if`, `for`, `switch` or `select`, which includes its cases, or a call that's itself made by `defer` or `go`. Otherwise you're told to store the copy back where it came from, with a warning if the original may have been changed or removed. A pointer comes with a reminder if its original may be replaced before any use of the copy, even a read, or moved by an append before the write.

Assigning all of a copy, as in `t = trucks[t.TowedBy]`, may put another truck there. Then no pointer is advised, and no store is spelled out for a later write. A receiver or a parameter keeps its pointer, with a warning. A literal passes for the same truck, and so does the result of a call that's handed all of the old value, as in `t = t.Refueled()`. **But a call that's handed everything may still return another truck,** so check that before you make the repair. If the lost write is itself `t = spare`, the repair puts the spare in the original's place, since that's taken to be what you meant.

Before Go 1.22, or with `for _, t = range`, all rounds of a loop share its variable. If a closure or a pointer may keep a copy of that, the advice to drop the copy or make it a pointer has a warning. There's none if the loop's own variable becomes a pointer, since each round then has its own, even for a closure that used to see the last truck.

**Only the function's own assignments, and its closures', are looked at,** along with their calls of `delete`, `clear`, `copy` and `append`. Changes made by other calls aren't followed. Nor are those made through another pointer or name for the same storage, which includes an element's new index once its slice is cut. So check that none of those changes the copy, the original, or the key or collection, before you use a store or a pointer. The same limit applies to a loop by index, which spells its collection again in each round.

Each report's repair is judged alone. So where two share an original, make one and run the tool again.

A slice of an array inside a copy is only followed through local variables. If it's kept from an earlier round of a loop, the outer copy's store is judged as if it were this round's.

## How it works
The Go package in gofacts/ uses go/parser and go/types to turn each function into a flow graph, with the field path of each read and write. It runs in a sandbox, and is handed the sources. The Stet code in src/ finds the packages, judges each write (src/history.stet), follows calls (src/callees.stet and src/readers.stet), chooses the repairs, and decides which stores are safe (src/stores.stet) and which pointers need a warning (src/aliases.stet).

## What's proved
The proofs take the Go side's account of each function as true: what it reads, writes and copies, in what order, and which copy each original is in. They also take as true what a call does through a pointer. Both are only tested, so a mistake there can still give a wrong report or repair. The rules are stated apart from the code, in src/write_rules.stet, src/call_rules.stet, src/finding_rules.stet, src/store_rules.stet and src/alias_rules.stet.

**A write is never reported if**
- it goes through a pointer, a slice or a map that the copy holds.
- some run goes on to read it, whole or in part, before the variable gets a fresh value. An update such as `t.Fuel -= 1` has its own rule in NOTES.md.
- a closure reads it, or its address gets to code that isn't followed. Just taking the address, as in `p := &t`, isn't enough.
- some run goes on to hand it by value to a function that may read it, through any number of further calls. That a call which can't read it doesn't hide it is only tested.
- each copy that it may land on is marked. Finding the markers is only tested.

**A write is reported if**
- it's inside an unmarked copy, and no run goes on to use that part, unless a closure or an address could. Earlier uses don't matter.
- the rules in NOTES.md call it lost, and only then. That covers updates and closures. A call is reported if it loses any write.

Those rules are stricter for a call on an element's copy. It's proved which calls those are, but what that means for their writes is only tested.

**What a report names**
- It names just the unmarked copies that its writes may land on, and there's at least one. A copy that a closure makes only counts if no other unmarked one reaches the write.
- It also names each copy in the same function that their originals are found to be in, however deeply, marked or not. One that's reached by a call is missed, as t is in `w := t.Spare()`.
- It names just the calls that may later be handed one of its lost changes by value.

**Repairs**

These only allow for the function's own assignments, as "Limits" says. Apart from what's said here, which kind of repair is given is only tested.
- A store is spelled out exactly if the rules in NOTES.md call it safe after each write that its copy reaches. So nothing between the copy and the write replaces the variable, changes the index, key, pointer or collection, or puts anything else in the original's place. Telling which new values may be another truck is only tested.
- The advice to store a copy back has its warning exactly if, by those rules, the original may be overwritten before one of those writes.
- A copy that's found to be given another truck is never made a pointer or dropped, unless that assignment is itself a lost write that no other may follow. A receiver or a parameter keeps its pointer, and that advice then ends with the warning.
- The advice to drop a copy or make it a pointer ends with the warning about a loop's rounds if a closure or an address may keep the copy, and its original is found to be in a variable that they'd still share.
- What's found to come from a library's iterator is to be stored back where it came from.

The next four decisions are proved, but printing them is only tested.
- A pointer, or a copy that's dropped, needs a reminder if its whole original may be overwritten before the write, or before any other use of the copy. For those other uses, the next round of a loop around the copy is left to the warning above.
- A loop's repair may spell its collection again exactly if that repeats no call, the loop's variables don't hide it, and no assignment but an append can change it before a later round.
- A repair only takes the address of an original that has one.
- Of the uses that were found, a pointer receiver breaks just those that need its method. Finding them all is only tested.

**The output**
- Each lost write has its line, as has each call that's handed one, and each copy has its advice. Every other line is blank or indented, and a search prints nothing else to standard output.
- A search only exits with 0 if nothing was lost, the report was written, and no code was found that couldn't be checked. No error that the Go side hands back is dropped.

The tool can't change a file, run a program or use the network. For the Stet code that's checked as it's built, and the Go code runs in a sandbox. The proofs need each step of a flow graph to use a variable at most once, which is checked on every call.

## What's only tested
Nothing is proved about the Go code. So these are only tested: which errors stop a package from being checked; building the flow graph, which includes treating a return or a store as a read; which lines are marked; what an expression has read before a call, as with `&&`; telling a copy from a fresh value, and an element from another original; which assignments may put another truck in a variable, which variables a loop's rounds share, and which iterators are a library's; which calls are recursive, which parameters can be followed, and which statements a store can follow; finding originals, the copies that a slice leads into, names, assignments, what built-in functions assign, and the uses of interfaces; and spelling an original or a type, and whether it's safe to repeat.

In Stet, so are following a call that's given a pointer, with what it hands on by value, and which fields a call's line lists; finding packages and the version that an import means, handing all their functions to the finder, and noticing files that can't be read; the choice between a pointer, a store and dropping the copy; whether an append may move an original; and the words and order of the report. The words include positions, a pointer's reminders, and printing the troubles and what a pointer receiver breaks.
- testdata/ has Go files whose lost writes are marked, line by line.
- src/markers.tests puts markers on random lines of those files. They have to silence their own copies, hide no other, and add no write to the report.
- test/poison.sh runs random Go programs with each write that was called lost overwritten by garbage, and their output mustn't change. They hand copies to functions, and use the results of calls. With every line marked, they have to be clean.
- src/readers.tests compares what random chains of calls are found to read, and which calls are found to be recursive, with plain models.
- test/repairs.sh makes the repairs as printed in random Go programs, through chains of copies and slices. The programs also give copies other trucks, swap originals, keep copies beyond their rounds and defer writes. Each has to compile, see what it did before and leave the same trucks, and each write has to arrive in its original. A repair with a warning isn't made, and nor is one with a reminder in a function that swaps originals. The advice for an interface, a getter, a channel or an iterator, and to store a copy "back where it came from", leaves the code to you, so only its words are tested.
- test/stores.sh puts the stores that are spelled out into random Go programs, where each has to compile and overwrite the truck that was copied, unchanged. A pointer with no reminder has to reach that truck too. src/stores.tests compares which stores are spelled out, and which have the warning, with a model that tries every run.
- test/compiler.sh checks that the lines a pointer receiver is said to break are those that Go's compiler then rejects.
- test/errors.sh checks that the packages which are said not to be checked are those that Go's compiler rejects.
- test/imports.sh checks that an import means the same source as it does to the go command, in each mix of a nested module, a replacement, a go.work and a vendor folder.
- test/large.sh searches much of Go's own source. All of it takes under 20 seconds and about 800 MB on four cores.
