// The helper of stores.sh. It writes a random program, or puts a report's stores and pointers into one.
package main

import (
	"fmt"
	"math/rand/v2"
	"os"
	"regexp"
	"strconv"
	"strings"
)

const functionCount = 2000

// A generator prints one statement on each line. Each function makes a copy, and then writes to it.
type generator struct {
	*rand.Rand
	closings []string // how each open block ends
}

func (g *generator) pick(choices ...string) string { return choices[g.IntN(len(choices))] }

func (g *generator) open(opening, closing string) {
	fmt.Println(opening)
	g.closings = append(g.closings, closing)
}

func (g *generator) close() {
	last := len(g.closings) - 1
	fmt.Println(g.closings[last])
	g.closings = g.closings[:last]
}

func (g *generator) original() string {
	return g.pick("m[i]", "m[i]", "m[j]", "m[0]", "s[i]", "arr[i]", "*p", "d.byID[d.current]", "d.spare",
		"grid[i][j]", "grid[0][j]", "m[ids[0]]", "m[ids[j]]", "m[key.A]", "s[len(ids)-1]",
		"m[T{ID: i}.ID]", "m[[2]int{i, j}[1]]")
}

// clutter adds the code that comes before, between and after the copy and the write.
func (g *generator) clutter() {
	for range g.IntN(4) {
		switch kind := g.IntN(14); {
		case kind < 2 && len(g.closings) > 0:
			g.close()
		case kind < 3:
			hiding := g.pick("i := other(i)", "i := other(i)", "j := other(j)", "m := newMap()", "d := newDepot()")
			g.open(fmt.Sprintf("{ %s; _ = %c", hiding, hiding[0]), "}")
		case kind < 6:
			g.open(g.pick("if choose() {", "for range [2]int{} {", "for j, n := 0, 0; n < 2; j, n = other(j), n+1 {", "for i = range [2]int{} {"), "}")
		case kind < 7:
			fmt.Println(g.pick("t = "+g.original(), "t = fresh()", "t = T{}", "t, i = m[i], other(i)"))
		case kind < 8:
			g.open("later = append(later, func() {", "})")
		case kind < 9:
			fmt.Println(g.pick("flush()", "later = append(later, func() { "+g.change()+" })"))
		default:
			fmt.Println(g.change())
		}
	}
}

// change moves or overwrites some originals, and leaves the others as they are.
func (g *generator) change() string {
	if g.IntN(3) == 0 {
		return g.overwrite()
	}
	return g.pick("i = other(i)", "i ^= 1 - i/2", "i, j = j, i", "m = newMap()", "s = newSlice()", "arr = [3]T(newSlice())",
		"p = newPointer()", "d = newDepot()", "d.byID = newMap()", "d.current = other(d.current)", "d.calls++",
		"grid[1] = newSlice()", "grid[j] = newSlice()", "ids[0] = other(ids[0])", "ids[1] = other(ids[1])",
		"key.A = other(key.A)", "key.B++", "s[j].Fuel++", "p.Fuel++")
}

func (g *generator) overwrite() string {
	inMemory := g.pick("s[i]", "s[j]", "s[0]", "arr[i]", "arr[j]", "arr[1]", "*p", "d.spare", "grid[i][j]")
	anywhere := g.pick(inMemory, g.original())
	slice := g.pick("s", "s", "arr[:]", "grid[i]")
	return g.pick(
		anywhere+" = fresh()",
		anywhere+" = t",
		fmt.Sprintf("%s, %s = %[2]s, %[1]s", anywhere, g.pick("t", g.original())),
		"("+inMemory+").Miles++",
		g.pick("*d = *newDepot()", "clear(ids[1:])", "copy(ids, []int{2, 0})"),
		g.pick("delete(m, i)", "delete(m, 0)", "delete(d.byID, j)", "clear(m)"),
		fmt.Sprintf(g.pick("clear(%s)", "copy(%s[j:], newSlice())", "_ = append(%s[:j], fresh())"), slice),
	)
}

func (g *generator) copy() {
	collection := g.pick("m", "m", "d.byID", "grid[i]", "s", "arr")
	switch g.IntN(6) {
	case 0:
		g.open("{ t := "+g.original()+"; _ = t.ID", "}")
	case 1:
		g.open(fmt.Sprintf("for %s, t := range %s { _, _ = i, t.ID", g.pick("_", "i"), collection), "}")
	case 2:
		g.open("for i, t = range "+collection+" {", "}")
	case 3:
		g.open("for i := range [2]int{} { t := m[i]; _ = t.ID", "}")
		g.open("later = append(later, func() {", "})")
	default:
		fmt.Println("t = " + g.original())
	}
}

func (g *generator) write() {
	if g.IntN(4) > 0 {
		fmt.Println(g.pick("t.Fuel--", "t.Fuel--", "t.Fuel, j = 0, other(j)"))
	} else {
		fmt.Printf("for _, %s := range t.Tires {\n%[1]s.Wear++\n}\n", g.pick("tire", "tire", "t"))
	}
}

func generate(seed uint64) {
	g := &generator{Rand: rand.New(rand.NewPCG(seed, 0))}
	fmt.Println("package main\nvar functions = []func(int, int){")
	for number := range functionCount {
		fmt.Printf("f%d,\n", number)
	}
	fmt.Println("}")
	for number := range functionCount {
		fmt.Printf("func f%d(i, j int) { var t T; _ = t.ID\n", number)
		g.clutter()
		g.copy()
		g.clutter()
		g.write()
		g.clutter()
		for len(g.closings) > 0 {
			g.close()
		}
		fmt.Println("}")
	}
}

var (
	position   = regexp.MustCompile(`random\.go:(\d+):`)
	store      = regexp.MustCompile(`(?:loop with (\w+), t, and )?store it back after the change: (.*) = t$`)
	pointer    = regexp.MustCompile(`(?:for (\w+) := range .* \{|point at the original:) t := (.*?)(?: \(then .*\))?$`)
	wholeWrite = regexp.MustCompile(`^t( =|,)|, t = `)
	byIndex    = regexp.MustCompile(`for \w+ := range t\.Tires \{ \w+ := &t\.Tires\[\w+\]`)
)

// repair also makes the repair of an inner copy, since an outer copy's store is advised along with it.
func repair(lines []string, finding string) {
	if strings.Count(finding, "lost write") > 1 && strings.Count(finding, "is a copy of") > 1 {
		return // It doesn't say which copy reaches which write. src/stores.tests has a model for these.
	}
	var writes []*string
	var copying *string
	for _, said := range strings.Split(finding, "\n") {
		if match := position.FindStringSubmatch(said); match != nil {
			copying = &lines[must(strconv.Atoi(match[1]))-1]
			if strings.Contains(said, "lost write") {
				writes = append(writes, copying)
			}
		} else if match := store.FindStringSubmatch(said); match != nil {
			for _, write := range writes {
				*write = withStore(*write, match[2])
			}
			*copying = withKey(*copying, match[1])
		} else if loop := byIndex.FindString(said); loop != "" {
			*copying = loop
		} else if match := pointer.FindStringSubmatch(said); match != nil && !strings.Contains(said, "finish with t before") {
			// The pointer is only watched, since test/repairs.sh writes through it. Two findings may share it.
			if !strings.Contains(*copying, "pointer") {
				*copying = withKey(*copying, match[1]) + fmt.Sprintf("; pointer, id := %s, t.ID", match[2])
			}
			for _, write := range writes {
				*write += "; checkPointer(pointer, id)"
			}
		}
	}
}

// withKey takes no key for a line that isn't a loop.
func withKey(line, key string) string {
	if key == "" {
		return line
	}
	return strings.Replace(line, "for _,", "for "+key+",", 1)
}

// A write to all of t changes its ID too, so the truck that was copied is the one that it held before.
func withStore(write, destination string) string {
	if wholeWrite.MatchString(write) {
		return fmt.Sprintf("{ copied := t; %s; check(%s, copied); %[2]s = t }", write, destination)
	}
	return fmt.Sprintf("%s; check(%s, t); %[2]s = t", write, destination)
}

func must[T any](value T, err error) T {
	if err != nil {
		panic(err)
	}
	return value
}

func main() {
	if os.Args[1] == "generate" {
		generate(must(strconv.ParseUint(os.Args[2], 10, 64)))
		return
	}
	lines := strings.Split(string(must(os.ReadFile(os.Args[2]))), "\n")
	for _, finding := range strings.Split(string(must(os.ReadFile(os.Args[3]))), "\n\n") {
		repair(lines, finding)
	}
	fmt.Print(strings.Join(lines, "\n"))
}
