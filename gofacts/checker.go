// Package gofacts parses and type-checks Go packages, and describes what their code does with
// structs. It reads no files, and leaves every verdict to the Stet side.
package gofacts

import (
	"bytes"
	"errors"
	"go/ast"
	"go/build"
	"go/parser"
	"go/scanner"
	"go/token"
	"go/types"
	"io"
	"path"
	"slices"
	"strconv"
	"strings"
	"sync"
)

type Source struct {
	Path     string
	Contents []byte
}

type Parsed struct {
	Files       []string
	Imports     []string
	TestImports []string
}

// A Checker holds packages that may import each other, by folder.
type Checker struct {
	positions *token.FileSet
	folders   map[string]*folder
	getters   map[*types.Func]bool
}

type folder struct {
	isLibrary   bool
	code, tests fileGroup
	types       *types.Package // nil until the folder has been checked
	unit        *unit          // kept from Check until CheckTests
}

type fileGroup struct {
	files   []*ast.File
	problem *Problem
}

func NewChecker() *Checker {
	return &Checker{positions: token.NewFileSet(), folders: map[string]*folder{}, getters: map[*types.Func]bool{}}
}

func (c *Checker) Parse(name string, sources []Source, isLibrary bool) Parsed {
	files := make([]*ast.File, len(sources))
	problems := make([]*Problem, len(sources))
	var running sync.WaitGroup
	for i, source := range sources {
		running.Add(1)
		go func() {
			defer running.Done()
			if isBuilt(source) {
				files[i], problems[i] = c.parseFile(source)
			}
		}()
	}
	running.Wait()

	f := &folder{isLibrary: isLibrary}
	var used []string
	for i, source := range sources {
		if files[i] == nil {
			continue
		}
		group := &f.code
		if strings.HasSuffix(source.Path, "_test.go") {
			group = &f.tests
		}
		group.files = append(group.files, files[i])
		if group.problem == nil {
			group.problem = problems[i]
		}
		used = append(used, source.Path)
	}
	c.folders[name] = f
	return Parsed{used, importsOf(f.code.files), importsOf(f.tests.files)}
}

// isBuilt applies the file's name and build constraints. A file whose header is malformed is kept,
// so that the parser reports it.
func isBuilt(source Source) bool {
	context := build.Default
	context.CgoEnabled = true
	context.OpenFile = func(string) (io.ReadCloser, error) {
		return io.NopCloser(bytes.NewReader(source.Contents)), nil
	}
	matches, err := context.MatchFile(path.Split(source.Path))
	return matches || err != nil
}

func (c *Checker) parseFile(source Source) (*ast.File, *Problem) {
	file, err := parser.ParseFile(c.positions, source.Path, source.Contents, parser.SkipObjectResolution)
	var list scanner.ErrorList
	if !errors.As(err, &list) {
		return file, nil
	}
	first := list[0]
	return file, problemAt(Position{source.Path, first.Pos.Line, first.Pos.Column}, first.Msg)
}

func problemAt(at Position, message string) *Problem {
	return &Problem{at, strings.ToValidUTF8(strings.Join(strings.Fields(message), " "), "?")}
}

func importsOf(files []*ast.File) []string {
	var paths []string
	for _, file := range files {
		for _, spec := range file.Imports {
			// A malformed path is reported when the file is checked.
			if path, err := strconv.Unquote(spec.Path.Value); err == nil {
				paths = append(paths, strings.ToValidUTF8(path, "?"))
			}
		}
	}
	slices.Sort(paths)
	return slices.Compact(paths)
}

func (c *Checker) Check(name, importPath string, imports map[string]string) Facts {
	f := c.folders[name]
	u := c.newUnit(importPath, f.isLibrary)
	facts := u.add(f.code, imports)
	if len(f.code.files) > 0 {
		f.types = u.types
	}
	f.code.files = nil
	if f.isLibrary {
		return Facts{}
	}
	f.unit, f.code.problem = u, facts.Problem
	return facts
}

// CheckTests adds the package's own test files to it, so that its external tests and everything
// that they import agree on its types.
func (c *Checker) CheckTests(name string, imports map[string]string) Facts {
	f := c.folders[name]
	u, tests := f.unit, f.tests
	f.unit, f.tests = nil, fileGroup{}
	if f.code.problem != nil {
		return Facts{} // Check has reported it.
	}

	internal, external := fileGroup{problem: tests.problem}, fileGroup{}
	for _, file := range tests.files {
		if name := file.Name.Name; name != u.types.Name() && strings.HasSuffix(name, "_test") {
			external.files = append(external.files, file)
		} else {
			internal.files = append(internal.files, file)
		}
	}
	facts := u.add(internal, imports)
	if facts.Problem != nil {
		return facts
	}
	f.types = u.types
	more := c.newUnit(u.types.Path()+"_test", false).add(external, imports)
	more.Functions = append(facts.Functions, more.Functions...)
	more.Reliances = append(facts.Reliances, more.Reliances...)
	return more
}

// position ignores //line directives, since a repair goes in the file that was read.
func (c *Checker) position(pos token.Pos) Position {
	at := c.positions.PositionFor(pos, false)
	return Position{at.Filename, at.Line, at.Column}
}

// A unit is one Go package that files can be added to.
type unit struct {
	*Checker
	isLibrary bool
	types     *types.Package
	info      *types.Info
	checker   *types.Checker
	imports   map[string]string
	problem   *Problem

	// With package unsafe or C, code can get from the address of one field to the others.
	isUnsafe bool
}

func (c *Checker) newUnit(importPath string, isLibrary bool) *unit {
	u := &unit{Checker: c, isLibrary: isLibrary, types: types.NewPackage(importPath, ""), info: &types.Info{}}
	config := &types.Config{
		Importer:         u,
		Error:            u.noteError,
		FakeImportC:      true,
		IgnoreFuncBodies: isLibrary,
		Sizes:            types.SizesFor("gc", build.Default.GOARCH),
	}
	u.checker = types.NewChecker(config, c.positions, u.types, u.info)
	return u
}

func (u *unit) add(group fileGroup, imports map[string]string) Facts {
	u.imports, u.problem = imports, group.problem
	imported := importsOf(group.files)
	u.isUnsafe = u.isUnsafe || slices.Contains(imported, "unsafe") || slices.Contains(imported, "C")
	if !u.isLibrary {
		*u.info = newInfo()
		defer func() { *u.info = types.Info{} }()
	}
	if len(group.files) > 0 {
		_ = u.checker.Files(group.files) // Errors go to noteError.
	}
	if u.isLibrary || u.problem != nil {
		return Facts{Problem: u.problem}
	}
	u.noteGetters(group.files)
	return Facts{Functions: u.functions(group.files), Reliances: u.reliances(group.files)}
}

func newInfo() types.Info {
	return types.Info{
		Types:      map[ast.Expr]types.TypeAndValue{},
		Defs:       map[*ast.Ident]types.Object{},
		Uses:       map[*ast.Ident]types.Object{},
		Instances:  map[*ast.Ident]types.Instance{},
		Implicits:  map[ast.Node]types.Object{},
		Selections: map[*ast.SelectorExpr]*types.Selection{},
	}
}

// noteError passes over soft errors, such as an unused import, which leave every type known.
// It also passes over errors that only follow from an unknown type, as each of C's types is.
func (u *unit) noteError(err error) {
	found := err.(types.Error)
	if u.problem == nil && !found.Soft && !strings.Contains(found.Msg, " invalid type") {
		u.problem = problemAt(u.position(found.Pos), found.Msg)
	}
}

func (u *unit) Import(path string) (*types.Package, error) {
	if path == "unsafe" {
		return types.Unsafe, nil
	}
	name, isFound := u.imports[path]
	if !isFound {
		return nil, errors.New("its source wasn't found")
	}
	imported, isParsed := u.folders[name]
	if !isParsed {
		return nil, errors.New("its source couldn't be read")
	}
	if imported.types != nil {
		return imported.types, nil
	}
	return nil, errors.New("it has no files for this system, or is in an import cycle")
}
