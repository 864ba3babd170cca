# Notes

## Open questions about the spec
- **Does `t.Fuel -= 1` read `t.Fuel`?** We say that it reads an earlier write, so of several updates in a row only the last is reported. But updates in a loop that only feed each other are all reported, since otherwise a loop that burns a copy's fuel would never be found.
- **Is a parameter a copy?** The spec names loops, assignments and methods. A struct that's passed by value loses writes just as a receiver does, so we report it too.

## Rules that must always hold
1. A write through a pointer, a map element or a slice element inside the copy is never called lost.
2. A write that's later read, returned or stored back is never called lost.
3. A write to a copy that nothing can read is reported, whether a loop, an assignment or a value receiver made the copy.
4. The repair fits the copy: it never tells me to take the address of a map element, or to write to another copy.
5. A suggested pointer receiver comes with every interface assignment that it would break, and no others.
6. Code that couldn't be checked is never passed off as clean.
7. The tool only reads. It changes no file, runs no program and uses no network.
