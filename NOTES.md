# Notes

## Rules that must always hold
1. A write through a pointer, a map element or a slice element inside the copy is never called lost.
2. A write that's later read, returned or stored back is never called lost. That includes one that a called function may read, at any depth, in the version of its module that's required.
3. A write to a copy that nothing can read is reported, whether a loop, an assignment or a value receiver made the copy, unless that copy is marked. Within the rules below, a call that can't read the change never hides it, and the report names that call if it's handed the change by value.
4. The repair fits the copy: it never tells me to take the address of a map element, and it warns me if the original is in a copy too.
5. A suggested pointer receiver comes with every interface assignment that it would break, and with nothing that it wouldn't.
6. Code that couldn't be checked is never passed off as clean.
7. The tool only reads. It changes no file, runs no program and uses no network.
8. Within README.md's limits, once a report's repairs are made as printed, the write arrives in the original. A repair with no warning never overwrites one truck with another, or makes my code use another truck. A store that's spelled out compiles, overwrites only the copy's own original, and never undoes a change to that or brings back a deleted one. A pointer with no reminder or warning reaches the truck that was copied at each use.
9. A store that's safe by the rules below is spelled out.
10. A marked copy alone never fails my build.

## Other rules
These add to what SPEC.md and README.md say.

**What's a copy**
- Arrays are treated as structs are.
- A fresh value, such as a literal or a constructor's result, has no original, so writes to it aren't reported. A function's result, or a part of it, is a copy if the function may return a field, an element, a package's variable or another such result. If the function changes that value on the way, it's fresh, unless it's an element. Results from the standard library, downloaded modules, interfaces and function values always count as fresh.
- Assigning to all of a receiver, a parameter or a loop's variable is a write. For another variable it's a write if the new value is made from the old one, or is a literal that replaces the copy it was declared with. Otherwise the variable is just being reused.
- Such a write, even through a local pointer, is a *substitution*, and may put another truck there. It isn't one if the new value is a literal, or the result of a call that's handed all of the old value or its address, or of a chain of such calls. Each call in a chain has to give the variable's type or a pointer to it, so `t = repo.Get(t.Key())` is a substitution. An embedded field's method is only handed that field.
- A write may land on a copy that a closure makes, or that's made while the write's own closure or deferred call is waiting. Such a copy is only named if no other unmarked one reaches the write.

**What a marker does**
- A copy's line is that of the variable's name, even in a statement or a signature of several lines, or that of the `case` in a type switch. Tabs in the comment count as spaces.
- A write that may land on a marked copy and an unmarked one is reported for the unmarked one alone.

**When it stays quiet**
- An update such as `t.Fuel -= 1` reads an earlier write, so of several in a row only the last is reported. But updates that only feed each other, as in a loop, are all lost.
- A pointer into the copy is followed through local variables, and into functions in the user's own modules. If it's stored, or given to a call that isn't followed or a function that ignores that parameter, what it points to counts as read. In a package that imports unsafe or C, the whole variable does.
- A closure, or a call made by `go` or `defer`, may run at any time. So its reads keep any write, and any read keeps its writes.
- A write that's overwritten before the field is read isn't reported. An index that isn't a constant may be any element.

**What a call reads**
- A function in the user's own modules that's handed a copy or a part of it by value, as its receiver or an argument, reads the parts that it may read, through further calls and across packages. This also holds inside a function that's given a pointer to the copy.
- Inside it, returning, storing or comparing a value, assigning it to another variable and letting its address escape read all of that value. An update reads its field, and so does a write through a pointer, slice or map field. The order doesn't matter.
- A method that ignores its receiver, even a pointer, reads none of it. A function that ignores a parameter, or only uses an array's length, is a stub, and reads all of it.
- Besides the calls that README.md lists, all of the value is read by a function whose body is missing or can't be checked, and by a parameter that's variadic, an interface or a type parameter.
- A method expression, as in `Truck.Name(t)`, is a function value. A call is recursive if its function may lead back to the caller by calls of declared functions.
- Handing over a pointer field, or what's behind a pointer, slice or map field, reads that field.

**When a call's writes are reported**
- A call whose result is used is excused because its copy may be there on purpose, as when a scanner peeks. It isn't excused if every copy that may reach it is of an element of a slice, an array or a map, by a loop or an index, and then nor are the calls that it makes in turn. A copy that a closure makes may reach it too. A field of an element, a map's key and a copy of an element's copy aren't elements.
- A write isn't reported if the same expression has already read that part, itself or by handing it to a call, since in `return t, t.Load()` Go may read it after the call. For a copy that isn't an element's, reading any part itself is enough.
- The left side of `&&` or `||` is read before the right side runs, so it excuses no call on that right side, for any kind of copy. What the expression has read outside that left side does, as in `return t, t.Fuel > 0 && t.Burn(5)`.

**When an original is overwritten**
- An assignment counts if some run makes it after the copy, and by the end of the statement of a reported write that the copy can reach, or for a pointer, by any use of the copy. That run needn't keep the copy in its variable. The same goes for a loop's copy and an outer copy.
- Two indexes or keys may be the same, unless they're different constants.
- `delete(m, k)` assigns `m[k]`. `clear`, `copy` and an `append` to a slice expression assign every element of their first argument, which for an array are parts of it. All of these also count where they change what picks an original.
- Storing the copy itself, at any index, doesn't count. It does if the variable may hold something else by then, as in a swap.
- A loop copies all of an array before its first round. So what an earlier round assigns in it counts too, other than by the loop's own key.

**When a store is spelled out**
- A store is judged straight after the statement of each reported write that the copy can reach. That goes for a loop's store too, and an outer copy reaches the writes that the copies taken from it do. If it's unsafe at any, or would repeat a call or a literal that makes new storage, such as `&Spot{}`, the advice is `store t back where it came from, after the change`.
- It's unsafe if the write or call is in a `return`, or in the head of an `if`, `for`, `switch` or `select`, since nothing can follow it there. The cases of a `switch` or a `select` count as its head. Nor can anything follow a call that's itself made by `defer` or `go`, though it can follow one in its arguments. The statements of a closure in such a place can be followed.
- It's unsafe if the variable may hold another copy, even one of the same place, or a fresh or zero value, or a substitution's. Any other value that's made from the old one, as in `t = t.Refueled()`, is still the same copy. If the lost write is itself `t = Truck{}` or a substitution, that's the change to be stored, but at a later write t holds a value from elsewhere.
- It's unsafe if one of its names, including the copy's, is out of scope or hidden. The report's other repairs count: an index that one declares may hide a name, and a copy that one drops no longer hides the outer copy.
- It's unsafe if an index, key, pointer or collection that picks the destination may have been assigned since the copy was made, or for a loop's collection, since the loop began. Changing another element or an unrelated field doesn't count.
- It's unsafe if the original, a part of it, or a struct or an array around it may be overwritten. Then, whatever else is wrong, the advice ends with `(but the original may have been changed or removed by then)`.
- A closure, or a call made by `go` or `defer`, may run at any time once it's made. Each round of a loop has its own variables, unless go.mod or a build constraint asks for a Go before 1.22.

**When a copy becomes a pointer**
- A copy whose variable has a substitution isn't made a pointer or dropped, unless that's itself one of the report's writes, and no other may follow it. That holds even if the substitution only comes after the lost write, as in `t.Fuel--; t = trucks[0]; println(t.ID)`. It's stored back instead, or "back where it came from" if its original is out of reach. A receiver or a parameter keeps its pointer, and the advice ends with `(but assigning to *t may put another value in the original's place)`.
- The advice lists the lines that need a star: those with the name alone, as in `use(t)` or `&t`, and those of a copy of it that's dropped. It also says if a store needs one, and if a loop's body declares the same name.
- The advice says to finish with the copy first if an append may move the original before the write, or if the whole original, or a struct or an array around it, may be overwritten before any use of the copy. The uses of the report's later copies count too, if those become pointers or are dropped. An address that isn't followed may be used at any later time. Assigning only a part of it doesn't count, and nor does reslicing. The same goes for a copy that's dropped. If the original is in the variable of a loop around the copy, that loop's next round only counts before a reported write.
- All rounds share a variable that a loop's head assigns with `=`, or before Go 1.22 declares. Say that a copy is taken from one inside that loop, and that the report doesn't point the variable at each element. If a closure, a call made by `go` or `defer`, or an address that isn't followed may keep that copy, the advice to drop it or make it a pointer ends with `(but all rounds share t, so whatever outlives its round needs its own copy)`. A copy is also kept if one that's taken from it is kept, and is dropped or becomes a pointer too.
- A copy of all of another copy is dropped. But if the other's name is declared again within its scope, it becomes a pointer instead.
- A loop's collection is only spelled again if that repeats no call or such literal, the loop's variables don't hide it, and nothing that picks it may be assigned before a later round, other than by appending to it. Otherwise the advice is to keep it in a variable, or its address if it's an array.

**Reports**
- A call is reported for each field that it loses, even if it changes others that are read.
- The calls that a report names as handed a change are those in its own function, each once and in order of position. If the write or the call is in a closure, or the write is made by `go` or `defer`, any order counts.
- A report gives the repair of each copy that the original is inside. That includes each one that a local slice or pointer variable may lead into, as after `s := t.Tires[:]`. Such a value is followed through assignments, reslicing, conversions and `append`, and in any order where a closure has captured the variable. A slice of a field that's itself a slice is shared.
- A library's iterator is one that a function or a method of the standard library or a downloaded or vendored module returns, or is, even if it has been converted or put in a local variable first. A loop over anything else that yields copies is told to have it give pointers. That goes for a channel, your own function that passes an iterator on, and a field or a package's variable that holds one.
- The report on a receiver or a parameter doesn't look at the callers.
- What a pointer receiver breaks is looked for in the whole module or go.work, with its tests, and in any other module that's searched. Besides assignments, the list has comparisons, type assertions, type arguments, and calls on values with no address. It can't have a value that only meets the interface at run time, such as an `any` that fmt tests for a String method.

**Which code is searched**
- A package with a syntax error, a type error or a missing import isn't searched, and its first error is printed. An error in a test file only leaves out tests. An unused variable, label or import is no obstacle. An error inside the standard library or a downloaded module, such as an import that wasn't downloaded, only counts for a package that needs a type which it leaves unknown.
- A search doesn't follow links to folders, though an import does.
- A file in a module is checked with the rest of its package. Outside a module, the files that are named make up the package, and only the standard library can be imported.
- A vendor folder comes before a `replace` or a download if Go would use it, and otherwise only stands in for what's missing. Before Go 1.17, a `replace` counts even if go.mod doesn't require its module.
- A path that has no Go file to check is an error.
