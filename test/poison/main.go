// The helper of poison.sh. It writes a random program, or poisons the lost writes in one.
package main

import (
	"fmt"
	"math/rand/v2"
	"os"
	"regexp"
	"slices"
	"strconv"
	"strings"
)

const methodCount, functionCount = 30, 500

// A generator prints one statement on each line.
type generator struct {
	*rand.Rand
	names   int
	methods int // how many there are to call
}

// A scope is what a statement may refer to. A value is a variable, or a pointer's target.
type scope struct {
	values []string
	loops  []string
	depth  int
}

func (g *generator) pick(choices ...string) string { return choices[g.IntN(len(choices))] }

func (g *generator) name(prefix string) string {
	g.names++
	return fmt.Sprint(prefix, g.names)
}

func (g *generator) field() string {
	return g.pick("A", "A", "B", "E", "H", "One.X", "One.Y", "Arr[0].X", "Arr[1].X", "Arr[i].X", "Slice[0].X")
}

func (g *generator) block(s scope, opening, closing string, declared ...string) {
	fmt.Println(opening)
	s.values = append(slices.Clip(s.values), declared...)
	s.depth++
	for _, value := range declared {
		fmt.Printf("_ = len(%s.Arr)\n", value) // This uses the variable, and reads nothing.
	}
	for range 1 + g.IntN(8/s.depth) {
		switch kind := g.IntN(10); {
		case kind < 2 && s.depth < 4:
			g.compound(s)
		case kind < 3 && s.depth < 3 && g.methods > 0 && g.IntN(2) == 0:
			s.values = append(slices.Clip(s.values), g.elementInCalls())
		case kind < 3:
			s.values = append(slices.Clip(s.values), g.declaration(s))
		default:
			fmt.Println(g.simple(s))
		}
	}
	fmt.Println(closing)
}

func (g *generator) declaration(s scope) string {
	name := g.name("v")
	if g.IntN(3) == 0 {
		fmt.Printf("%s := &%s; _ = len(%[1]s.Arr)\n", name, g.pick(s.values...))
		return "(*" + name + ")"
	}
	fmt.Printf("%s := %s; _ = len(%[1]s.Arr)\n", name, g.pick("all[i]", "byKey[0]", "get()", g.pick(s.values...)))
	return name
}

// elementInCalls changes a new copy of an element by a call whose result is used, and hands it on.
func (g *generator) elementInCalls() string {
	name := g.name("v")
	fmt.Printf("%s := all[i]\n", name)
	fmt.Printf("see(%s.withResult%d())\n", name, g.IntN(g.methods))
	fmt.Printf("see(%s.byValue%d(Part{}))\n", name, g.IntN(g.methods))
	return name
}

func (g *generator) simple(s scope) string {
	choices := []string{
		"$v.$f = $n", "$v.$f += $n", "$v.$f++", "$v.A = $v.A + $w.$g", "$v.$f = $w.$g", "$v.$f -= $w.$g",
		"$v.$f, $w.$g = $w.$g, $v.$f", "$v.Map[0]++", "$v.One = $w.Arr[i]", "$v.Slice = $w.Slice", "$v.Slice = make([]Part, 2)",
		"$v.Shared = &Shared{$n}", "see($v.$f)", "see($v.$f)", "see($v.One)", "see($v.Arr[:])",
		g.pick("$v = $w", "$v = all[i]", "$v = fresh($n)"),
		g.pick("seeAll($v)", "all[i] = $v", "byKey[0] = $v"),
		g.pick("kept = append(kept, &$v.$f)", "flush()"),
		g.pick("if choose() == 0 { return }", "if $v.$f > 5 { return }"),
	}
	if g.methods > 0 {
		choices = append(choices, "$v.m$m(&all[0])", "$v.m$m(&all[1])", g.pick("$v.m$m(&$w)", "defer $v.m$m(&all[0])"))
		choices = append(choices, "see($v.byValue$m($w.One))", "see(handed$m($v, $w))", "see($v.withResult$m())",
			g.pick("defer handed$m($v, $w)", "see($w.$g, $v.withResult$m())", "see(with$m($w, $v.withResult$m()))"),
			g.pick("see($v.$f > 0 && $v.withResult$m() == 0)", "see($w.$g, $v.$f > 5 || $v.withResult$m() == 0)"))
	}
	if len(s.loops) > 0 {
		choices = append(choices, fmt.Sprintf("if choose() == 0 { %s %s }", g.pick("break", "continue"), g.pick(s.loops...)))
	}
	if pointer, isPointer := strings.CutPrefix(g.pick(s.values...), "(*"); isPointer && g.IntN(3) == 0 {
		choices = append(choices, strings.TrimSuffix(pointer, ")")+" = &$w")
	}
	return strings.NewReplacer(
		"$v", g.pick(s.values...), "$w", g.pick(s.values...), "$f", g.field(), "$g", g.field(),
		"$n", strconv.Itoa(g.IntN(9)+1), "$m", strconv.Itoa(g.IntN(max(g.methods, 1))),
	).Replace(g.pick(choices...))
}

func (g *generator) compound(s scope) {
	label, name := g.name("L"), g.name("v")
	loop, closure := s, s
	loop.loops, closure.loops = append(slices.Clip(s.loops), label), nil
	switch g.IntN(7) {
	case 0:
		g.block(s, "if choose() == 0 {", "} else {")
		g.block(s, "", "}")
	case 1:
		g.block(loop, label+": for i := range 2 { _ = i", "continue "+label+" }")
	case 2:
		g.block(loop, label+": for _, "+name+" := range all {", "continue "+label+" }", name)
	case 3:
		g.block(s, "switch choose() + choose() { case 0:", g.pick("", "fallthrough", "break"))
		g.block(s, g.pick("case 1:", "default:"), "}")
	case 4:
		g.block(s, "{ "+name+" := 0; "+label+":", "if "+name+"++; "+name+" < 2 { goto "+label+" } }")
	case 5:
		g.block(closure, "later = append(later, func() {", "})")
	case 6:
		g.block(closure, g.pick("func() {", "defer func() {"), "}()")
	}
}

func generate(seed uint64) {
	g := &generator{Rand: rand.New(rand.NewPCG(seed, 0))}
	fmt.Println("package main\nvar i = 1")
	for number := range methodCount {
		g.methods = min(number, 5) // This keeps chains of calls short.
		g.block(scope{depth: 1}, fmt.Sprintf("func (t *T) m%d(u *T) {", number), "}", "(*t)", "(*u)")

		// These are short, so that they leave some fields unread.
		g.block(scope{depth: 2}, fmt.Sprintf("func (t *T) withResult%d() (result int) {", number), "t."+g.field()+"++; return }", "(*t)")
		g.block(scope{depth: 2}, fmt.Sprintf("func (t T) byValue%d(part Part) (result int) {", number), "return part.X }", "t")
		g.block(scope{depth: 2}, fmt.Sprintf("func handed%d(t, u T) (result int) {", number), "return }", "t", "u")
		g.block(scope{depth: 2}, fmt.Sprintf("func with%d(t T, n int) (result int) {", number), "return n }", "t")
	}
	g.methods = methodCount
	var names []string
	for number := range functionCount {
		names = append(names, fmt.Sprint("T.f", number))
		g.block(scope{}, fmt.Sprintf("func (t T) f%d() {", number), "}", "t")
	}
	fmt.Printf("var functions = []func(T){%s}\n", strings.Join(names, ", "))
}

func poison(program, report string) {
	lines := strings.Split(program, "\n")
	lost := regexp.MustCompile(`(?m):(\d+):\d+: lost write to (.*?)( in the call to .*)?$`)
	for _, match := range lost.FindAllStringSubmatch(report, -1) {
		line, _ := strconv.Atoi(match[1])
		for _, target := range strings.Split(match[2], ", ") {
			lines[line-1] += "; poison(&" + strings.ReplaceAll(target, "[_]", "[1]") + ")"
		}
	}
	fmt.Print(strings.Join(lines, "\n"))
}

func must[T any](value T, err error) T {
	if err != nil {
		panic(err)
	}
	return value
}

func main() {
	if os.Args[1] == "generate" {
		generate(must(strconv.ParseUint(os.Args[2], 10, 64)))
	} else {
		poison(string(must(os.ReadFile(os.Args[2]))), string(must(os.ReadFile(os.Args[3]))))
	}
}
