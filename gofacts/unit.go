package gofacts

import (
	"errors"
	"go/ast"
	"go/build"
	"go/types"
	"slices"
	"strings"
)

// A unit is one run of the type checker, which makes one package.
type unit struct {
	*Checker
	types   *types.Package
	info    *types.Info
	imports map[string]string // the folder for each import path
	find    func(folder string) *types.Package
	problem *Problem

	constants map[string]int // the number that a route gives each index or key

	// With package unsafe or C, code can get from the address of one field to the others.
	isUnsafe bool
}

func (c *Checker) newUnit(importPath string, imports map[string]string, find func(string) *types.Package) *unit {
	return &unit{Checker: c, types: types.NewPackage(importPath, ""), imports: imports, find: find}
}

// declare checks only the files' declarations, for the sake of the packages that import them.
func (u *unit) declare(files []*ast.File) {
	u.check(files, true)
}

// describe checks a group of files along with some that have been described already.
func (u *unit) describe(described []*ast.File, group fileGroup) Facts {
	u.problem = group.problem
	u.info = &types.Info{
		Types:      map[ast.Expr]types.TypeAndValue{},
		Defs:       map[*ast.Ident]types.Object{},
		Uses:       map[*ast.Ident]types.Object{},
		Instances:  map[*ast.Ident]types.Instance{},
		Implicits:  map[ast.Node]types.Object{},
		Selections: map[*ast.SelectorExpr]*types.Selection{},
	}
	files := slices.Concat(described, group.files)
	u.check(files, false)
	if u.problem != nil {
		return Facts{Problem: u.problem}
	}

	imported := importsOf(files)
	u.isUnsafe = slices.Contains(imported, "unsafe") || slices.Contains(imported, "C")
	u.constants = map[string]int{}
	u.noteGetters(group.files)
	return Facts{Functions: u.functions(group.files), Reliances: u.reliances(group.files)}
}

func (u *unit) check(files []*ast.File, skipsBodies bool) {
	config := &types.Config{
		Importer:         u,
		Error:            u.noteError,
		FakeImportC:      true,
		IgnoreFuncBodies: skipsBodies,
		Sizes:            types.SizesFor("gc", build.Default.GOARCH),
	}
	_ = types.NewChecker(config, u.positions, u.types, u.info).Files(files) // Errors go to noteError.
}

// noteError passes over soft errors, such as an unused import, which leave every type known.
// It also passes over errors that only follow from an unknown type, as each of C's types is.
func (u *unit) noteError(err error) {
	found := err.(types.Error)
	if u.problem == nil && !found.Soft && !strings.Contains(found.Msg, " invalid type") {
		u.problem = problemAt(u.position(found.Pos), found.Msg)
	}
}

func (u *unit) Import(path string) (*types.Package, error) {
	if path == "unsafe" {
		return types.Unsafe, nil
	}
	name, isFound := u.imports[path]
	if !isFound {
		return nil, errors.New("its source wasn't found")
	}
	if u.folders[name] == nil {
		return nil, errors.New("its source couldn't be read")
	}
	if imported := u.find(name); imported != nil {
		return imported, nil
	}
	return nil, errors.New("it has no files for this system, or is in an import cycle")
}
