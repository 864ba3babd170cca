# Lost Write Finder
Finds changes that Go code makes to a temporary copy of a struct, and then throws away. The copy may come from a loop, an assignment, a value receiver or a value parameter. Each report has a repair that fits, and a suggested pointer receiver comes with the code that it would break.

## Running it
Building needs Stet, Go 1.23 or later and a C compiler. This writes out/lostwrite, which needs the rest of that folder beside it:

    stet release -o out/lostwrite

Give it Go files, or folders to search all the way down. With none, it searches the current folder.

    $ out/lostwrite examples/trucks
    examples/trucks/main.go:18:2: lost write to t.Fuel
      examples/trucks/main.go:17:7: t is a copy of the Truck that Drive is called on
      repair: use a pointer receiver: func (t *Truck) Drive
      that would break:
        examples/trucks/main.go:31:21: fleet[0], of type Truck, is assigned to Vehicle

    examples/trucks/main.go:34:3: lost write to truck.Tires[_].Wear in the call to truck.WearTires
      examples/trucks/main.go:33:9: truck is a copy of an element of fleet
      repair: loop by index, and point at each element: for i := range fleet { truck := &fleet[i]

It exits with 0 if nothing is lost, 1 if something is, and 2 if some code couldn't be checked. Standard error then says why, and the rest is still reported.

It reads imports from source, and downloads nothing, so run `go mod download` first. It finds the standard library by GOROOT or the `go` on your PATH, and downloaded modules by GOMODCACHE, GOPATH or HOME. It follows go.mod, go.work and vendor folders. GOOS and GOARCH choose the files, and those that need a custom build tag are left out.

It stays quiet when it can't be sure. NOTES.md lists those cases.

A store such as `byID[id] = t` is only spelled out if, put straight after each write that the copy can reach, it would land where the copy came from. Otherwise you're told to store the copy back where it came from. **Only the function's own assignments, and its closures', are looked at.** Changes made by called functions, even built-in ones such as `copy` and `delete`, aren't followed. Nor are those made through another pointer or name for the same storage. So check that none of those changes the copy, or the key or collection, before you use the store.

## How it works
The Go package in gofacts/ uses go/parser and go/types to turn each function into a flow graph, with the field path of each read and write. It runs in a sandbox, and is handed the sources. The Stet code in src/ finds the packages, judges each write (src/history.stet), follows calls (src/callees.stet), chooses the repairs and decides which stores are safe (src/stores.stet).

## What's proved
These hold for every flow graph:
- A write through a pointer, a slice element or a map element is never judged lost.
- Nor is a write that some run of the function goes on to read, whole or in part, before the variable gets a fresh value. Nor is one whose address is taken, or that a closure reads. An update such as `t.Fuel -= 1` doesn't count as a read here.
- A write inside the copy is judged lost if nothing else in the function reads it, updates it, goes through it or takes its address.
- A store isn't judged safe for a write if, on the way there from the copy, an earlier statement may replace the variable, or assign one of the destination's indexes or keys, or a pointer or collection that it's in. This leaves out a loop's own key, and closures that run out of order.

Also, the repair that's chosen only takes the address of an original that Go says has one, and the list for a pointer receiver has exactly those of the uses found that need that method. A survey's exit code is 0 only if it has no finding and no recorded trouble.

The tool can't change a file, run a program or use the network. That's enforced as it's built and as it runs.

## What's only tested
Nothing is proved about the Go code, so building the flow graph, which includes treating a return or a store as a read, and finding the uses of interfaces are only tested. So are following calls, the rule for updates, finding packages, noticing troubles and the words of the report. For stores, so are finding the assignments and the writes that a copy reaches, the rules for names, loops' keys and closures, and that a safe store is spelled out.
- testdata/ has Go files whose lost writes are marked, line by line.
- test/poison.sh runs random Go programs with each write that was called lost overwritten by garbage, and their output mustn't change.
- test/stores.sh puts the stores that are spelled out into random Go programs, where each has to compile and overwrite the truck that was copied. src/stores.tests compares which are spelled out with a model that tries every run.
- test/compiler.sh checks that the lines a pointer receiver is said to break are those that Go's compiler then rejects.
- test/large.sh searches much of Go's own source. All of it takes under 20 seconds and about 700 MB on four cores.
