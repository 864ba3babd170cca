package main

import (
	"fmt"
	"os"
	"regexp"
	"slices"
	"strconv"
	"strings"
)

// An editor makes the repairs of one finding. It only knows what the report says, and adds no lines.
type editor struct {
	lines   []string
	write   int    // the index of the lost write's line
	copying int    // the same for the copy that's being repaired
	stores  string // They follow the write.
	stars   []func()
}

var (
	position  = regexp.MustCompile(`^ *random\.go:(\d+):`)
	advice    = regexp.MustCompile(`^  (?:repair: |so unless \w+ is returned or stored back, also )(.*?)(?: \((then .*)\))?$`)
	reminder  = regexp.MustCompile(`write \*(\w+) (?:in the store|on lines? (\d+(?:, \d+)*))`)
	declared  = regexp.MustCompile(`(\w+) :?= `)
	loopsKey  = regexp.MustCompile(`^for (\w+),`)
	parameter = regexp.MustCompile(`\(\w+ Depot\)`)
)

const beforeItGoes = "before the original is replaced"

// The repairs, by their words. `said` has the parts that are in parentheses here.
var repairs = map[string]func(e *editor, said []string){
	`point at the original: (.*)`:                    func(e *editor, said []string) { e.lines[e.copying] = said[1] },
	`loop by index, and point at each element: (.*)`: func(e *editor, said []string) { e.lines[e.copying] = said[1] },
	`keep (.*) in a variable, loop over it by index, and point (\w+) at each element`: func(e *editor, said []string) {
		key := strings.Replace(loopsKey.FindStringSubmatch(e.lines[e.copying])[1], "_", "index", 1)
		e.lines[e.copying] = fmt.Sprintf("kept%d := %s; for %s := range kept%[1]d { %[4]s := &kept%[1]d[%[3]s]", e.copying, said[1], key, said[2])
	},
	`use a pointer receiver: (.*)`: func(e *editor, said []string) { e.lines[e.copying] = said[1] + "() {" },
	`pass a pointer to the original: (.*)`: func(e *editor, said []string) {
		e.lines[e.copying] = parameter.ReplaceAllLiteralString(e.lines[e.copying], "("+said[1]+")")
		e.lines[e.copying-1] = strings.Replace(e.lines[e.copying-1], "(all", "(&all", 1)
	},
	`(?:loop with (\w+), \w+, and )?store it back after the change: (.*)`: func(e *editor, said []string) {
		e.lines[e.copying] = strings.Replace(e.lines[e.copying], "for _,", "for "+said[1]+",", 1)
		e.stores += "; " + said[2]
	},
	`drop this copy, and write to (\w+) itself`:           func(e *editor, said []string) { e.drop(said[1]) },
	`store \w+ back where it came from, after the change`: func(e *editor, _ []string) { e.stores += "; isSkipped = true" },
}

func (e *editor) repair(words string) {
	for pattern, apply := range repairs {
		if said := regexp.MustCompile("^" + pattern + "$").FindStringSubmatch(words); said != nil {
			apply(e, said)
			return
		}
	}
	panic("unknown repair: " + words)
}

// drop takes out a copy, and gives its uses the original's name, until its own is declared again.
func (e *editor) drop(original string) {
	name := declared.FindStringSubmatch(e.lines[e.copying])[1]
	e.lines[e.copying] = ""
	use := regexp.MustCompile(`\b` + name + `($|[.),;]| =)`)
	for line := e.copying; line < e.end(); line++ {
		e.lines[line] = use.ReplaceAllString(e.lines[line], original+"$1")
		if strings.Contains(e.lines[line], name+" :=") {
			return
		}
	}
	e.stores = use.ReplaceAllString(e.stores, original+"$1")
}

// end is the index of the line after the write's function.
func (e *editor) end() int {
	end := e.write
	for end < len(e.lines) && !strings.HasPrefix(e.lines[end], "func f") {
		end++
	}
	return end
}

func (e *editor) wrapBody() {
	end := e.copying
	for depth := 1; depth > 0; {
		end++
		depth += strings.Count(e.lines[end], "{") - strings.Count(e.lines[end], "}")
	}
	e.lines[e.copying] += "; {"
	e.lines[end] += "}"
}

// remind puts off the stars until the other repairs are made, since those may rewrite their lines.
func (e *editor) remind(words string) {
	if strings.Contains(words, "put the rest of the loop's body in a block") {
		e.wrapBody()
	}
	// No program looks at what it appends, so to leave that out is as good as to put it off.
	if strings.Contains(words, beforeItGoes) && strings.Contains(e.lines[e.write-2], "append(") {
		e.lines[e.write-2] = ""
	}
	for _, said := range reminder.FindAllStringSubmatch(words, -1) {
		alone := regexp.MustCompile(`\b` + said[1] + `($|[),;]| [={])`)
		texts := []*string{&e.stores}
		if said[2] != "" {
			texts = nil
			for _, line := range strings.Split(said[2], ", ") {
				texts = append(texts, &e.lines[must(strconv.Atoi(line))-1])
			}
		}
		for _, text := range texts {
			e.stars = append(e.stars, func() { *text = alone.ReplaceAllString(*text, "*$0") })
		}
	}
}

// follow makes no repair if one has a warning, or a reminder that it would take more than leaving out an
// append to heed, since those leave the code to the reader.
func (e *editor) follow(finding string) {
	e.write = must(strconv.Atoi(position.FindStringSubmatch(finding)[1])) - 1
	if strings.Contains(finding, "(but ") || strings.Contains(finding, beforeItGoes) && slices.Contains(e.lines[e.write:e.end()], swaps) {
		e.lines[e.write] += "; isSkipped = true"
		return
	}
	for _, line := range strings.Split(finding, "\n") {
		if said := position.FindStringSubmatch(line); said != nil {
			e.copying = must(strconv.Atoi(said[1])) - 1
		} else if said := advice.FindStringSubmatch(line); said != nil {
			e.repair(said[1])
			e.remind(said[2])
		}
	}
	for _, star := range e.stars {
		star()
	}
	e.lines[e.write] += e.stores
}

func must[T any](value T, err error) T {
	if err != nil {
		panic(err)
	}
	return value
}

func main() {
	if os.Args[1] == "generate" {
		generate(must(strconv.ParseUint(os.Args[2], 10, 64)))
		return
	}
	lines := strings.Split(string(must(os.ReadFile(os.Args[2]))), "\n")
	for _, finding := range strings.Split(string(must(os.ReadFile(os.Args[3]))), "\n\n") {
		(&editor{lines: lines}).follow(finding)
	}
	fmt.Print(strings.Join(lines, "\n"))
}
