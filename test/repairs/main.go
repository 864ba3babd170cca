package main

import (
	"fmt"
	"os"
	"regexp"
	"strconv"
	"strings"
)

// An editor makes the repairs of one finding. It only knows what the report says, and adds no lines.
type editor struct {
	lines   []string
	write   int // the index of the lost write's line
	copying int // the same for the copy that's being repaired
	stars   []func()
}

var (
	position  = regexp.MustCompile(`^ *random\.go:(\d+):`)
	advice    = regexp.MustCompile(`^  (?:repair: |so unless \w+ is returned or stored back, also )(.*?)(?: \((then .*)\))?$`)
	reminder  = regexp.MustCompile(`write \*(\w+) on lines? (\d+(?:, \d+)*)`)
	loopsKey  = regexp.MustCompile(`^for (\w+),`)
	parameter = regexp.MustCompile(`\(\w+ Depot\)`)
)

// The repairs, by their words. `said` has the parts that are in parentheses here.
var repairs = map[string]func(e *editor, said []string){
	`point at the original: (.*)`:                    func(e *editor, said []string) { e.lines[e.copying] = said[1] },
	`loop by index, and point at each element: (.*)`: func(e *editor, said []string) { e.lines[e.copying] = said[1] },
	`keep (.*) in a variable, loop over it by index, and point (\w+) at each element`: func(e *editor, said []string) {
		key := strings.Replace(loopsKey.FindStringSubmatch(e.lines[e.copying])[1], "_", "index", 1)
		e.lines[e.copying] = fmt.Sprintf("kept%d := %s; for %s := range kept%[1]d { %[4]s := &kept%[1]d[%[3]s]", e.copying, said[1], key, said[2])
	},
	`use a pointer receiver: (.*)`: func(e *editor, said []string) { e.lines[e.copying] = said[1] + "() {" },
	`pass a pointer to the original: (.*)`: func(e *editor, said []string) {
		e.lines[e.copying] = parameter.ReplaceAllLiteralString(e.lines[e.copying], "("+said[1]+")")
		e.lines[e.copying-1] = strings.Replace(e.lines[e.copying-1], "(all", "(&all", 1)
	},
	`(?:loop with (\w+), \w+, and )?store it back after the change: (.*)`: func(e *editor, said []string) {
		e.lines[e.copying] = strings.Replace(e.lines[e.copying], "for _,", "for "+said[1]+",", 1)
		e.lines[e.write] += "; " + said[2]
	},
	`store \w+ back where it came from, after the change`: func(e *editor, _ []string) { e.lines[e.write] += "; isSkipped = true" },
}

func (e *editor) repair(words string) {
	for pattern, apply := range repairs {
		if said := regexp.MustCompile("^" + pattern + "$").FindStringSubmatch(words); said != nil {
			apply(e, said)
			return
		}
	}
	panic("unknown repair: " + words)
}

func (e *editor) wrapBody() {
	end := e.copying
	for depth := 1; depth > 0; {
		end++
		depth += strings.Count(e.lines[end], "{") - strings.Count(e.lines[end], "}")
	}
	e.lines[e.copying] += "; {"
	e.lines[end] += "}"
}

// remind puts off the stars until the other repairs are made, since those may rewrite their lines.
func (e *editor) remind(words string) {
	if strings.Contains(words, "put the rest of the loop's body in a block") {
		e.wrapBody()
	}
	said := reminder.FindStringSubmatch(words)
	if said == nil {
		return
	}
	alone := regexp.MustCompile(`\b` + said[1] + `($|[);]| [={])`)
	for _, line := range strings.Split(said[2], ", ") {
		text := &e.lines[must(strconv.Atoi(line))-1]
		e.stars = append(e.stars, func() { *text = alone.ReplaceAllString(*text, "*$0") })
	}
}

func (e *editor) follow(finding string) {
	for _, line := range strings.Split(finding, "\n") {
		if said := position.FindStringSubmatch(line); said != nil {
			e.copying = must(strconv.Atoi(said[1])) - 1
			if strings.Contains(line, "lost write") {
				e.write = e.copying
			}
		} else if said := advice.FindStringSubmatch(line); said != nil {
			e.repair(said[1])
			e.remind(said[2])
		}
	}
	for _, star := range e.stars {
		star()
	}
}

func must[T any](value T, err error) T {
	if err != nil {
		panic(err)
	}
	return value
}

func main() {
	if os.Args[1] == "generate" {
		generate(must(strconv.ParseUint(os.Args[2], 10, 64)))
		return
	}
	lines := strings.Split(string(must(os.ReadFile(os.Args[2]))), "\n")
	for _, finding := range strings.Split(string(must(os.ReadFile(os.Args[3]))), "\n\n") {
		(&editor{lines: lines}).follow(finding)
	}
	fmt.Print(strings.Join(lines, "\n"))
}
