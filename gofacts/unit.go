package gofacts

import (
	"cmp"
	"errors"
	"fmt"
	"go/ast"
	"go/build"
	"go/token"
	"go/types"
	"regexp"
	"slices"
	"strings"
)

// A unit is one run of the type checker, which makes one package.
type unit struct {
	*Checker
	types   *types.Package
	info    *types.Info
	imports map[string]string // the folder for each import path
	find    func(folder string) *types.Package
	problem *Problem

	libraryProblem *Problem // the first in a library that's imported, however indirectly

	described []*ast.File    // the files that an earlier unit has checked
	constants map[string]int // the number that a place gives each index or key

	circles map[*types.Func]*types.Func // as findCircles gives them

	// With package unsafe or C, code can get from the address of one field to the others.
	isUnsafe bool
}

func (c *Checker) newUnit(importPath string, imports map[string]string, find func(string) *types.Package) *unit {
	return &unit{Checker: c, types: types.NewPackage(importPath, ""), imports: imports, find: find}
}

// declare checks only the files' declarations, for the sake of the packages that import them.
func (u *unit) declare(files []*ast.File) {
	u.check(files, true)
}

// describe checks a group of files along with some that have been described already.
func (u *unit) describe(described []*ast.File, group fileGroup) Facts {
	u.described, u.problem = described, group.problem
	u.info = &types.Info{
		Types:      map[ast.Expr]types.TypeAndValue{},
		Defs:       map[*ast.Ident]types.Object{},
		Uses:       map[*ast.Ident]types.Object{},
		Instances:  map[*ast.Ident]types.Instance{},
		Implicits:  map[ast.Node]types.Object{},
		Selections: map[*ast.SelectorExpr]*types.Selection{},
	}
	files := slices.Concat(described, group.files)
	u.check(files, false)
	if u.problem == nil && u.libraryProblem != nil {
		u.problem = u.unknownTypeIn(group.files)
	}
	if u.problem != nil {
		return Facts{Problem: u.problem}
	}

	imported := importsOf(files)
	u.isUnsafe = slices.Contains(imported, "unsafe") || slices.Contains(imported, "C")
	u.constants = map[string]int{}
	u.circles = u.findCircles(group.files)
	u.noteGetters(group.files)
	return Facts{Functions: u.functions(group.files), Reliances: u.reliances(group.files)}
}

func (u *unit) check(files []*ast.File, skipsBodies bool) {
	config := &types.Config{
		Importer:         u,
		Error:            u.noteError,
		FakeImportC:      true,
		IgnoreFuncBodies: skipsBodies,
		Sizes:            types.SizesFor("gc", build.Default.GOARCH),
	}
	_ = types.NewChecker(config, u.positions, u.types, u.info).Files(files) // Errors go to noteError.
}

var (
	unused = regexp.MustCompile(`^declared and not used|(declared|imported|imported as \S+) and not used$`)
	quoted = regexp.MustCompile("`[^`]*`|" + `"(\\.|[^"\\])*"`)
)

// noteError passes over an unused variable, label or import, which leaves every type known. It also
// passes over errors that only follow from an unknown type, as each of C's types is.
func (u *unit) noteError(err error) {
	found := err.(types.Error)
	words := quoted.ReplaceAllString(found.Msg, `""`)
	if u.problem != nil || unused.MatchString(words) || strings.Contains(words, " invalid type") {
		return
	}
	if !found.Soft || !u.wasDescribed(found.Pos) && !u.pointsToUnknownType(found.Pos) {
		u.problem = problemAt(u.position(found.Pos), found.Msg)
	}
}

// Such code has lost its bodies, which init and a generic function have to have.
func (u *unit) wasDescribed(at token.Pos) bool {
	return slices.ContainsFunc(u.described, func(file *ast.File) bool {
		return file.FileStart <= at && at <= file.FileEnd
	})
}

// A loop may range over such a pointer, since it may be to one of C's arrays.
func (u *unit) pointsToUnknownType(at token.Pos) bool {
	if u.info == nil {
		return false
	}
	for e, known := range u.info.Types {
		if pointee, isPointer := withoutPointer(known.Type); isPointer && e.Pos() == at && isUnknown(pointee) {
			return true
		}
	}
	return false
}

// unknownTypeIn looks for a type that a library's problem has hidden. The checker says nothing of those.
func (u *unit) unknownTypeIn(files []*ast.File) *Problem {
	for _, file := range files {
		for node := range ast.Preorder(file) {
			if name := u.unknownName(node); name != nil {
				at := u.libraryProblem.At
				return problemAt(u.position(name.Pos()), fmt.Sprintf("the type of %s isn't known, because of %s:%d:%d: %s",
					name.Name, at.File, at.Line, at.Column, u.libraryProblem.Message))
			}
		}
	}
	return nil
}

func (u *unit) unknownName(node ast.Node) *ast.Ident {
	switch node := node.(type) {
	case *ast.SelectorExpr:
		if u.info.Uses[node.Sel] == nil {
			return node.Sel
		}
	case *ast.Ident:
		switch object := u.info.ObjectOf(node).(type) {
		case *types.Var, *types.Func, *types.TypeName:
			if needsUnknown(object.Type(), map[types.Type]bool{}) {
				return node
			}
		}
	}
	return nil
}

func (u *unit) Import(path string) (*types.Package, error) {
	if path == "unsafe" {
		return types.Unsafe, nil
	}
	name, isFound := u.imports[path]
	if !isFound {
		return nil, errors.New("its source wasn't found")
	}
	if u.folders[name] == nil {
		return nil, errors.New("its source couldn't be read")
	}
	u.libraryProblem = cmp.Or(u.libraryProblem, u.folders[name].libraryProblem)
	if imported := u.find(name); imported != nil {
		return imported, nil
	}
	return nil, errors.New("it has no files for this system, or is in an import cycle")
}
