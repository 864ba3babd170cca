// The helper of repairs.sh. It writes a random program, or makes a report's repairs in one.
package main

import (
	"fmt"
	"math/rand/v2"
	"strings"
)

const functionCount = 2400

// This puts something else in the place of most originals.
const swaps = "all[0], all[1] = all[1], all[0]; grid[k][0], grid[k][1] = grid[k][1], grid[k][0]; " +
	"pair[0], pair[1], *p = pair[1], *p, pair[0]"

var typeNames = []string{"Depot", "Truck", "Tire"}

// A generator prints one statement on each line. Each function takes a chain of copies, each from the
// one before, and loses a write to the last.
type generator struct {
	*rand.Rand
	isOld   bool   // The rounds of a loop share its variables.
	name    string // of the latest copy, if there's one yet
	level   int    // the index of its type's name
	isLoops bool   // It's a loop's variable, which the body may declare again.
	copies  int
	blocks  int // how many are open

	isElement      bool // The latest copy is of one.
	isReadWhole    bool // All of it may have been read.
	isFirstCopyOwn bool // It isn't a receiver or a parameter.
	isUnordered    bool // The first copy's loop has no set order, so no round may affect another.
}

func (g *generator) pick(choices ...string) string { return choices[g.IntN(len(choices))] }

// say prints a line, with the latest copy's name for each $.
func (g *generator) say(format string, values ...any) {
	line := strings.ReplaceAll(fmt.Sprintf(format, values...), "$", g.name)
	g.blocks += strings.Count(line, "{") - strings.Count(line, "}")
	fmt.Println(line)
}

func (g *generator) newName() string {
	g.copies++
	return fmt.Sprint("v", g.copies)
}

// nextName may hide the latest copy.
func (g *generator) nextName() string {
	if g.name != "" && g.IntN(4) == 0 {
		return g.name
	}
	return g.newName()
}

func (g *generator) assign(original string) {
	name := g.nextName()
	switch kind := g.IntN(6); {
	case name == g.name:
		if !g.isLoops {
			g.say("{")
		}
		g.say("$ := %s", original)
	case kind == 0:
		g.say("var %s %s", name, typeNames[g.level])
		g.say("%s = %s", name, original)
	case kind == 1:
		g.say("var %s = %s", name, original)
	default:
		g.say("%s := %s", name, original)
	}
	g.name, g.isLoops, g.isElement = name, false, strings.HasSuffix(original, "]")
}

func (g *generator) loop(collection string) {
	name := g.nextName()
	g.say("for %s, %s := range %s {", g.pick("_", "_", "_", "n", "n", "k"), name, collection)
	g.say("_, _ = n, k")
	g.name, g.isLoops, g.isElement = name, true, true
}

func (g *generator) firstCopy() {
	g.isFirstCopyOwn = true
	spell := strings.NewReplacer("[k", "["+g.index()).Replace
	switch kind := g.IntN(10); {
	case kind < 4:
		g.assign(spell(g.pick("all[k]", "pair[k]", "byID[k]", "grid[k][1]", "*p", "yard.One", "(*yard).Arr[k]", "nextYard().One")))
	case kind < 5:
		g.isUnordered = true
		g.say("isUnordered = true")
		g.loop("byID")
	case kind < 6: // All rounds share this variable, in any version of Go.
		g.name, g.isElement = g.newName(), true
		g.say("var $ Depot")
		g.say("for n, $ = range all {")
	default:
		g.loop(spell(g.pick("all", "all[k:]", "pair", "&pair", "grid[k]", "yard.Arr", "yard.Map", "nextYard().Slice", "nextYard().Arr")))
	}
}

// index is some way to write k, which a repair has to spell so that it means the same.
func (g *generator) index() string {
	if g.IntN(2) == 0 {
		return "k"
	}
	return g.pick("Tire{k, 0}.ID", "Tire{N: k}.N", "[...]int{0, 1}[k]", "map[int]int{1: 1}[k]", "struct{ A, B int }{B: k}.B",
		"k*len(\"\t\")", "k*len(`\t`)", "k*int('\t'-8)", "- -k", "func() int { if k > 0 { return k }; return 0 }()",
		"func() (n int) { switch { case k > 0: n++; default: }; return }()")
}

func (g *generator) innerCopy() {
	if g.level == len(typeNames)-1 || g.IntN(4) == 0 {
		g.assign("$")
		return
	}
	g.level++
	switch g.IntN(7) {
	case 0, 1:
		g.assign(g.pick("$.One", "$.One", "$.Arr[k]", "$.Parts.Arr[1]", "$.Slice[k]", "$.Map[0]"))
	case 2, 3:
		g.loop(g.pick("$.Arr", "$.Arr", "$.Arr[:]", "&$.Arr", "$.Slice", "$.Map"))
	case 4:
		g.assign(g.slice() + "[0]")
	case 5:
		g.loop(g.slice())
	default:
		g.say("row%d := $.Arr", g.level)
		g.loop(fmt.Sprint("row", g.level))
	}
}

// slice is some way to get to the elements of the latest copy's array, or now and then of its slice.
func (g *generator) slice() string {
	value := g.pick("$.Arr[:]", "$.Arr[:]", "$.Parts.Arr[k:]", "(&$.Arr)[:2]", "$.Slice[:]")
	for step := range g.IntN(4) {
		name := fmt.Sprintf("s%d%d", g.level, step)
		g.say(strings.NewReplacer("@", name, "#", value, "T", typeNames[g.level]).Replace(g.pick(
			"@ := #",
			"var @ []T; if k >= 0 { @ = # }",
			"var @ []T; func() { @ = # }()",
			"var @, to@ []T; for range [2]int{} { @, to@ = to@, # }",
			"var to@ *[1]T; to@ = (*[1]T)(#); @ := to@[:]",
			"@ := append(#[:1])",
		)))
		value = name + g.pick("", "", "[:1]")
	}
	return strings.ReplaceAll(value, "$", g.name)
}

// use comes after each copy. It notices if that's of something else, or has become a pointer.
func (g *generator) use() {
	g.say("see($.ID)")
	if g.isReadWhole = g.IntN(3) == 0; g.isReadWhole {
		g.say(g.pick("seeType($)", "seeType(($))"))
	}
	g.reassign()
}

// reassign may give all of the latest copy a new value, which is then read. Most are something else.
func (g *generator) reassign() {
	if !g.isUnordered && g.IntN(10) == 0 {
		assignment := g.pick("$ = find#($.ID)", "$ = find#($.Name())", "$ = find#(k)", "$, _ = find#($.ID), 0",
			"q := &$; *q = find#(k)", "$ = $.Checked()", "$ = $.Checked().Checked()")
		g.say("if k >= 0 { %s }; see($.ID)", strings.ReplaceAll(assignment, "#", typeNames[g.level]))
		g.isReadWhole = true
	}
}

// clutter may make the code that was copied from mean something else.
func (g *generator) clutter() {
	if !g.isUnordered && g.IntN(4) == 0 {
		g.say(g.pick("k = 1 - k", "all, others = others, all", "yard, annex = annex, yard", "grid[0], grid[1] = grid[1], grid[0]"))
	}
}

// hide may give an earlier copy's name to something else, which the repairs mustn't then write to.
func (g *generator) hide() {
	if name := fmt.Sprint("v", 1+g.IntN(g.copies)); name != g.name && g.IntN(4) == 0 {
		g.say("{")
		g.say("%s := %s{}", name, typeNames[g.level])
		g.say("see(%s.ID)", name)
	}
}

func (g *generator) write() {
	g.hide()
	g.clutter()
	// Only the function that made the first copy can tell which slice that came from.
	if g.isFirstCopyOwn && g.IntN(3) == 0 {
		g.say("%s = append(%[1]s, Depot{})", g.pick("all", "grid[k]"))
	}
	g.say("willWrite($.ID)")
	write := g.pick("$.N++", "$.N = $.N + 1", "$.Bump()", "$ = $.Bumped()", "q := &$; q.N++", "bump"+typeNames[g.level]+"(&$)")
	if g.isElement && g.IntN(4) == 0 {
		write = "see($.Tried())"
	}
	if !g.isReadWhole && g.IntN(6) == 0 { // Any read of all of it would keep these.
		write = g.pick("defer $.Bump()", "defer bump"+typeNames[g.level]+"(&$)", "q := &$; defer q.Bump()")
	}
	if strings.HasPrefix(write, "$ =") { // Any later use would read that.
		g.say(write)
		return
	}
	g.say(write + g.pick("", "", "; see($.Name())", "; log"+typeNames[g.level]+"($)"))
	g.afterWrite()
}

// afterWrite goes on using the copies, but reads nothing that was written.
func (g *generator) afterWrite() {
	// As with an append, only the function that made the first copy can tell what this overwrites.
	if g.isFirstCopyOwn && !g.isUnordered && g.IntN(4) == 0 {
		g.say(swaps)
		g.say(g.pick("", "", "see($.ID)", "see($.Name())", fmt.Sprintf("see(v%d.ID)", 1+g.IntN(g.copies))))
	}
	if !g.isUnordered && g.IntN(8) == 0 {
		g.say("$ = find%s($.ID); see($.ID)", typeNames[g.level])
	}
	// Code that keeps an old loop's own variable already sees the wrong truck, which a pointer mends.
	if !(g.isOld && g.isLoops) && g.IntN(2) == 0 {
		g.say(g.pick("later = append(later, func() { see($.ID) })", "seeLater(&$.ID)", "$.SeeLater()"))
	}
}

func (g *generator) function(number int) {
	switch g.IntN(6) {
	case 0:
		g.say("func f%d() { all[1].m%[1]d() }", number)
		g.name = g.newName()
		g.say("func ($ Depot) m%d() {", number)
	case 1:
		g.say("func f%d() { g%[1]d(all[1]) }", number)
		g.name = g.newName()
		g.say("func g%d($ Depot) {", number)
	default:
		g.say("func f%d() {", number)
		g.firstCopy()
	}
	g.use()
	for g.copies < 5 && g.IntN(3) > 0 {
		g.innerCopy()
		g.use()
	}
	g.write()
	for g.blocks > 0 {
		g.clutter()
		g.say("}")
	}
}

func generate(seed uint64) {
	random := rand.New(rand.NewPCG(seed, 0))
	fmt.Println("package main\nvar n int\nvar functions = []func(){")
	for number := range functionCount {
		fmt.Printf("f%d,\n", number)
	}
	fmt.Println("}")
	for number := range functionCount {
		(&generator{Rand: random, isOld: seed%2 == 0}).function(number)
	}
}
