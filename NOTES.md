# Notes

## Open questions about the spec
- **Does `t.Fuel -= 1` read `t.Fuel`?** We say that it reads an earlier write, so of several updates in a row only the last is reported. But updates in a loop that only feed each other are all reported, since otherwise a loop that burns a copy's fuel would never be found.
- **Is a parameter a copy?** The spec names loops, assignments and methods. A struct that's passed by value loses writes just as a receiver does, so we report it too.

## Rules that must always hold
1. A write through a pointer, a map element or a slice element inside the copy is never called lost.
2. A write that's later read, returned or stored back is never called lost.
3. A write to a copy that nothing can read is reported, whether a loop, an assignment or a value receiver made the copy.
4. The repair fits the copy: it never tells me to take the address of a map element, and it warns me if the original is in a copy too.
5. A suggested pointer receiver comes with every interface assignment that it would break, and with nothing that it wouldn't.
6. Code that couldn't be checked is never passed off as clean.
7. The tool only reads. It changes no file, runs no program and uses no network.

## Other rules
**What's a copy**
- Arrays are treated as structs are.
- A fresh value, such as a literal or a constructor's result, has no original, so writes to it aren't reported. A function's result is a copy if the function may return a field, an element or a package's variable.
- Assigning to all of a receiver, a parameter or a loop's variable is a write. For another variable it's a write if the new value is made from the old one, or is a literal that replaces the copy it was declared with. Otherwise the variable is just being reused.

**When it stays quiet**
- Passing the whole copy by value, even to one of its own methods, reads all of it.
- A pointer into the copy is followed through local variables, and into functions in the user's own modules. If it's stored, or given to the standard library, a downloaded module, an interface's method, a recursive call or a function that ignores it, what it points to counts as read. In a package that imports unsafe or C, the whole variable does.
- A closure, or a call made by `go` or `defer`, may run at any time. So its reads keep any write, and any read keeps its writes.
- A call's writes are only reported if its results are dropped, or it only returns an error. Otherwise the copy may be there on purpose, as when a scanner peeks.
- A write that's overwritten before the field is read isn't reported. An index that isn't a constant may be any element.

**Reports**
- A call is reported for each field that it loses, even if it changes others that are read.
- If the original is inside another copy, the report gives that one's repair too.
- What a pointer receiver breaks is looked for in the whole module or go.work, with its tests, and in any other module that's searched. Besides assignments, the list has comparisons, type assertions, type arguments, and calls on values with no address. It can't have a value that only meets the interface at run time, such as an `any` that fmt tests for a String method.
- A package with a syntax error, a type error or a missing import isn't searched, and its first error is printed. An error in a test file only leaves out tests. An unused variable or import is no obstacle, and errors inside the standard library or a downloaded module aren't reported.
- Folders named vendor or testdata, or whose names begin with `.` or `_`, are only searched if they're named. Links to folders aren't followed.
- A file in a module is checked with the rest of its package. Outside a module, the files that are named make up the package, and only the standard library can be imported.
- A path that has no Go file to check is an error.
