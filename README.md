# Lost Write Finder
Finds changes that Go code makes to a temporary copy of a struct, and then throws away. The copy may come from a loop, an assignment, a value receiver or a value parameter. Each report has a repair that fits, and a suggested pointer receiver comes with the code that it would break.

## Running it
Building needs Stet, Go 1.23 or later and a C compiler. This writes out/lostwrite, which needs the rest of that folder beside it:

    stet release -o out/lostwrite

Give it Go files, or folders to search all the way down. With none, it searches the current folder.

    $ out/lostwrite examples/trucks
    examples/trucks/main.go:18:2: lost write to t.Fuel
      examples/trucks/main.go:17:7: t is a copy of the Truck that Drive is called on
      repair: use a pointer receiver: func (t *Truck) Drive
      that would break:
        examples/trucks/main.go:31:21: fleet[0], of type Truck, is assigned to Vehicle

    examples/trucks/main.go:34:3: lost write to truck.Tires[_].Wear in the call to truck.WearTires
      examples/trucks/main.go:33:9: truck is a copy of an element of fleet
      repair: loop by index, and point at each element: for i := range fleet { truck := &fleet[i]

A call that's handed a copy by value only reads the parts that its function may read, so logging a truck's name doesn't hide a lost change to its fuel. The report names each such call, so that you can tell a lost change from a forgotten read:

    fleet.go:17:3: lost write to t.Fuel
      fleet.go:19:3: report is handed the change, but never reads it
      fleet.go:16:9: t is a copy of an element of trucks

It exits with 0 if nothing is lost, 1 if something is, and 2 if some code couldn't be checked. Standard error then says why, and the rest is still reported.

It reads imports from source, and downloads nothing, so run `go mod download` first. It finds the standard library by GOROOT or the `go` on your PATH, and downloaded modules by GOMODCACHE, GOPATH or HOME. It follows go.mod, go.work and vendor folders. GOOS and GOARCH choose the files, and those that need a custom build tag are left out.

## Marking a copy that's there on purpose
Put this comment at the end of the line that the report gives for the copy. A reason may follow it.

    h := initState //lostwrite:scratch the last two words are dropped

The copy is then no longer reported for the writes that it loses, directly or by a call. The marker has to be the first word of a `//` comment. It marks each copy that its line makes, by an assignment, a loop, a value receiver or a value parameter, and on any other line it does nothing. Another copy in the same variable, or one that's taken from the marked copy, needs a marker of its own.

## Limits
It stays quiet when it can't be sure. NOTES.md lists those cases. Run it again after a repair, since a method that gets a pointer receiver may still be called on a copy.
- A copy that's there on purpose is reported if any write to it is never read, unless it's marked. Its repair would send all of its writes to the original, so it shouldn't be made. That repair is still given for a marked copy, if an unmarked one that's taken from it loses a write.
- So a deliberate trial on an element's copy is reported until it's marked, as in `t := trucks[i]; return t.Burn(5)`. On any other copy, such as `trial := *t` or a value receiver, a call's writes are excused if its result is used and isn't just an error.
- Calls are only followed into your own modules. The standard library, downloaded modules, interfaces, function values and recursive calls read all that they're handed.
- Nothing is reported for a copy that's put in a fresh value or a named result, or is made by a conversion.
- Writes to C's structs, and files marked `!cgo`, aren't checked, and the exit code can still be 0.

A store such as `byID[id] = t` is only spelled out if, put straight after each write that the copy can reach, it would land where the copy came from and find the original unchanged. None can follow a write in a `return`, or in the head of an `if`, `for`, `switch` or `select`, which includes its cases. Otherwise you're told to store the copy back where it came from, with a warning if the original may have been changed or removed. A pointer comes with a reminder if its original may be replaced or moved before the write.

**Only the function's own assignments, and its closures', are looked at,** along with their calls of `delete`, `clear`, `copy` and `append`. Changes made by other calls aren't followed. Nor are those made through another pointer or name for the same storage, which includes an element's new index once its slice is cut. So check that none of those changes the copy, the original, or the key or collection, before you use a store or a pointer. The same limit applies to a loop by index, which spells its collection again in each round.

Each report's repair is judged alone. So where two share an original, make one and run the tool again.

A slice of an array inside a copy is only followed through local variables. If it's kept from an earlier round of a loop, the outer copy's store is judged as if it were this round's.

## How it works
The Go package in gofacts/ uses go/parser and go/types to turn each function into a flow graph, with the field path of each read and write. It runs in a sandbox, and is handed the sources. The Stet code in src/ finds the packages, judges each write (src/history.stet), follows calls (src/callees.stet and src/readers.stet), chooses the repairs and decides which stores are safe (src/stores.stet).

## What's proved
The proofs begin with the flow graphs that the Go side gives, and with what each call that's given a pointer is found to do. They hold for all of those, and end at the lines that are printed. The rules are stated apart from the code, in src/write_rules.stet, src/call_rules.stet, src/finding_rules.stet and src/store_rules.stet.

**Which writes are reported**
- A write through a pointer, a slice element or a map element never is.
- Nor is a write that some run of the function goes on to read, whole or in part, before the variable gets a fresh value. Nor is one whose address is taken, or that a closure reads.
- Nor is a write that some run goes on to hand by value to a function that may read it, through any number of further calls. That a call is found to read no more than it may is only tested.
- Nor is a write if each copy that it may land on is marked. Every report is about at least one unmarked copy. Finding the markers is only tested.
- A write inside an unmarked copy is reported if no run goes on to use that part, whatever used it earlier, unless a closure or an address could.
- In all cases, updates such as `t.Fuel -= 1` and closures included, the writes that are reported are exactly those that the rules in NOTES.md call lost, given what each call is found to do. A call is reported if it loses any write.
- A call is taken to be on an element's copy exactly if its variable is sometimes one, and no other copy may reach the call. What follows from that for its writes is only tested.

**What's said about them**
- A report names the unmarked copies that its writes may land on, and each copy in the same function that their originals are in, however deeply, marked or not. It names no others. A write is only said to land on a copy that a closure makes if no other unmarked one reaches it.
- It names exactly the calls that may later be handed one of its lost changes by value, each once, and in order of position.
- A store is spelled out exactly if it's safe, by the rules in NOTES.md, after each of the report's writes that its copy reaches. That covers room for the store, names, keys, closures, outer copies and overwritten originals. So on no run does an earlier statement replace the variable, assign one of the destination's indexes, pointers or collections, or put anything but the copy in the original's place.
- A store's advice has the warning exactly if the original may be overwritten, by the rules in NOTES.md, before one of those writes. The same is worked out exactly for a pointer and for a copy that's dropped, but printing their reminder is only tested.
- A loop's repair spells its collection again exactly if that repeats no call, the loop's variables don't hide it, and no assignment can move it before a later round.
- A repair only takes the address of an original that Go says has one. The list for a pointer receiver has exactly those of the uses found that need that method.

**What's printed**
- Each write that's found has its line, as has each call that's handed one, and each copy has its advice. Every other line is blank or indented, and nothing else goes to standard output.
- The exit code is 0 only if nothing was found, no trouble was recorded and the report was written. Each error that the Go side hands back is recorded as a trouble.

That each node of a flow graph has at most one event for a variable is checked on every call. The tool can't change a file, run a program or use the network. For the Stet code that's checked as it's built, and the Go code runs in a sandbox.

## What's only tested
Nothing is proved about the Go code. So these are only tested: which errors stop a package from being checked; building the flow graph, which includes treating a return or a store as a read; which lines are marked; what an expression has read before a call, as with `&&`; telling a copy from a fresh value, and an element from another original; which calls are recursive, which parameters can be followed, and which statements a store can follow; finding originals, the copies that a slice leads into, names, assignments, what built-in functions assign, and the uses of interfaces; and spelling an original or a type, and whether it's safe to repeat.

In Stet, so are following a call that's given a pointer, with what it hands on by value, and which fields a call's line lists; finding packages, handing all their functions to the finder, and noticing files that can't be read; the choice between a pointer, a store and dropping the copy; whether an append may move an original; and the words and order of the report. The words include positions, a pointer's reminders, and printing the troubles and what a pointer receiver breaks.
- testdata/ has Go files whose lost writes are marked, line by line.
- src/markers.tests puts markers on random lines of those files. They have to silence their own copies, hide no other, and add no write to the report.
- test/poison.sh runs random Go programs with each write that was called lost overwritten by garbage, and their output mustn't change. They hand copies to functions, and use the results of calls. With every line marked, they have to be clean.
- src/readers.tests compares what random chains of calls are found to read, and which calls are found to be recursive, with plain models.
- test/repairs.sh makes the repairs as printed in random Go programs, through chains of copies and slices. Each has to compile and see what it did before, and each write has to arrive in its original. The advice for an interface, a getter or a channel, and to store a copy "back where it came from", leaves the code to you, so only its words are tested.
- test/stores.sh puts the stores that are spelled out into random Go programs, where each has to compile and overwrite the truck that was copied, unchanged. A pointer with no reminder has to reach that truck too. src/stores.tests compares which stores are spelled out, and which have the warning, with a model that tries every run.
- test/compiler.sh checks that the lines a pointer receiver is said to break are those that Go's compiler then rejects.
- test/errors.sh checks that the packages which are said not to be checked are those that Go's compiler rejects.
- test/large.sh searches much of Go's own source. All of it takes under 20 seconds and about 800 MB on four cores.
