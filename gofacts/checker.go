// Package gofacts parses and type-checks Go packages, and describes what their code does with
// structs. It reads no files, and leaves every verdict to the Stet side.
package gofacts

import (
	"bytes"
	"cmp"
	"errors"
	"go/ast"
	"go/build"
	"go/parser"
	"go/scanner"
	"go/token"
	"go/types"
	"go/version"
	"io"
	"maps"
	"path"
	"slices"
	"strconv"
	"strings"
	"sync"
)

type Source struct {
	Path     string
	Contents []byte
}

type Parsed struct {
	Files       []string
	Imports     []string
	TestImports []string
}

// A Checker holds packages that may import each other, by folder.
type Checker struct {
	positions *token.FileSet
	folders   map[string]*folder
	kept      map[token.Pos]bool // the variables and results that may be copies of something that's kept

	// the files in which the rounds of a loop share its variables, as they did before Go 1.22
	oldFiles map[*ast.File]bool

	markedLines  map[*ast.File]map[int]bool
	libraryFiles map[string]bool // by path
}

type folder struct {
	isLibrary   bool
	code, tests fileGroup
	types       *types.Package // nil until the folder has been checked
	importPath  string
	imports     map[string]string

	libraryProblem *Problem // the first in this library, or in one that's imported, however indirectly
}

type fileGroup struct {
	files   []*ast.File
	problem *Problem
}

func NewChecker() *Checker {
	return &Checker{
		positions:    token.NewFileSet(),
		folders:      map[string]*folder{},
		kept:         map[token.Pos]bool{},
		oldFiles:     map[*ast.File]bool{},
		markedLines:  map[*ast.File]map[int]bool{},
		libraryFiles: map[string]bool{},
	}
}

func (c *Checker) Parse(name string, sources []Source, isLibrary bool, goVersion *string) Parsed {
	files := make([]*ast.File, len(sources))
	problems := make([]*Problem, len(sources))
	var running sync.WaitGroup
	for i, source := range sources {
		running.Add(1)
		go func() {
			defer running.Done()
			if isBuilt(source) {
				files[i], problems[i] = c.parseFile(source)
			}
		}()
	}
	running.Wait()

	f := &folder{isLibrary: isLibrary}
	var used []string
	for i, source := range sources {
		if files[i] == nil {
			continue
		}
		c.oldFiles[files[i]] = isOld(files[i], goVersion)
		c.libraryFiles[source.Path] = isLibrary
		if !isLibrary {
			c.markedLines[files[i]] = markedLines(source.Contents)
		}
		group := &f.code
		if strings.HasSuffix(source.Path, "_test.go") {
			group = &f.tests
		}
		group.files = append(group.files, files[i])
		if group.problem == nil {
			group.problem = problems[i]
		}
		used = append(used, source.Path)
	}
	c.folders[name] = f
	return Parsed{used, importsOf(f.code.files), importsOf(f.tests.files)}
}

// A file's build constraint overrides its module's version. With neither, it has the latest.
func isOld(file *ast.File, moduleVersion *string) bool {
	language := file.GoVersion
	if language == "" && moduleVersion != nil {
		language = "go" + *moduleVersion
	}
	return language != "" && version.Compare(language, "go1.22") < 0
}

// isBuilt applies the file's name and build constraints. A file whose header is malformed is kept,
// so that the parser reports it.
func isBuilt(source Source) bool {
	context := build.Default
	context.CgoEnabled = true
	context.OpenFile = func(string) (io.ReadCloser, error) {
		return io.NopCloser(bytes.NewReader(source.Contents)), nil
	}
	matches, err := context.MatchFile(path.Split(source.Path))
	return matches || err != nil
}

func (c *Checker) parseFile(source Source) (*ast.File, *Problem) {
	file, err := parser.ParseFile(c.positions, source.Path, source.Contents, parser.SkipObjectResolution)
	var list scanner.ErrorList
	if !errors.As(err, &list) {
		return file, nil
	}
	first := list[0]
	return file, problemAt(Position{source.Path, first.Pos.Line, first.Pos.Column}, first.Msg)
}

func problemAt(at Position, message string) *Problem {
	return &Problem{at, strings.ToValidUTF8(strings.Join(strings.Fields(message), " "), "?")}
}

func importsOf(files []*ast.File) []string {
	var paths []string
	for _, file := range files {
		for _, spec := range file.Imports {
			// A malformed path is reported when the file is checked.
			if path, err := strconv.Unquote(spec.Path.Value); err == nil {
				paths = append(paths, strings.ToValidUTF8(path, "?"))
			}
		}
	}
	slices.Sort(paths)
	return slices.Compact(paths)
}

func (c *Checker) Check(name, importPath string, imports map[string]string) Facts {
	f := c.folders[name]
	f.importPath, f.imports = importPath, imports
	u := c.newUnit(importPath, imports, c.plainPackage)
	var facts Facts
	if f.isLibrary {
		u.declare(f.code.files)
		f.libraryProblem = cmp.Or(u.libraryProblem, f.code.problem, u.problem)
	} else {
		facts = u.describe(nil, f.code)
		f.code.problem, f.libraryProblem = facts.Problem, u.libraryProblem
	}
	if len(f.code.files) > 0 {
		f.types = u.types
	}

	// Tests may need the package's declarations to be checked again, but never its bodies.
	for _, file := range f.code.files {
		for _, declaration := range file.Decls {
			if function, ok := declaration.(*ast.FuncDecl); ok {
				function.Body = nil
			}
		}
	}
	return facts
}

func (c *Checker) plainPackage(name string) *types.Package {
	return c.folders[name].types
}

// CheckTests follows the go command. A package with its own test files is a second package, which is
// the one that its external tests see.
func (c *Checker) CheckTests(name string, imports map[string]string) Facts {
	f := c.folders[name]
	tests := f.tests
	f.tests = fileGroup{}
	if f.code.problem != nil {
		return Facts{} // Check has reported it.
	}

	internal, external := fileGroup{problem: tests.problem}, fileGroup{}
	for _, file := range tests.files {
		if name := file.Name.Name; strings.HasSuffix(name, "_test") && (f.types == nil || name != f.types.Name()) {
			external.files = append(external.files, file)
		} else {
			internal.files = append(internal.files, file)
		}
	}

	facts, find := Facts{Problem: tests.problem}, c.plainPackage
	if len(internal.files) > 0 {
		allImports := map[string]string{}
		maps.Copy(allImports, f.imports)
		maps.Copy(allImports, imports)
		u := c.newUnit(f.importPath, allImports, find)
		facts = u.describe(f.code.files, internal)
		find = c.replacing(name, u.types)
	}
	if facts.Problem != nil || len(external.files) == 0 {
		return facts
	}
	more := c.newUnit(f.importPath+"_test", imports, find).describe(nil, external)
	return Facts{more.Problem, append(facts.Functions, more.Functions...), append(facts.Reliances, more.Reliances...)}
}

// replacing finds packages as they are when one is replaced. Those that import it, however
// indirectly, are checked again, so that all agree on its types.
func (c *Checker) replacing(replaced string, replacement *types.Package) func(string) *types.Package {
	known := map[string]*types.Package{replaced: replacement}
	var find func(string) *types.Package
	find = func(name string) *types.Package {
		if found, ok := known[name]; ok {
			return found
		}
		f := c.folders[name]
		known[name] = f.types
		for _, imported := range f.imports {
			if c.folders[imported] != nil && find(imported) != c.plainPackage(imported) {
				u := c.newUnit(f.importPath, f.imports, find)
				u.declare(f.code.files)
				known[name] = u.types
				break
			}
		}
		return known[name]
	}
	return find
}

// position ignores //line directives, since a repair goes in the file that was read.
func (c *Checker) position(pos token.Pos) Position {
	at := c.positions.PositionFor(pos, false)
	return Position{at.Filename, at.Line, at.Column}
}
