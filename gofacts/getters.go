package gofacts

import (
	"go/ast"
	"go/token"
	"go/types"
)

// A getterSearch finds the results that may be copies of something that's kept. Their callers have an
// original to mean, and the callers of a constructor don't. A variable or a result is known by its
// position, which stays the same when a package is checked again.
type getterSearch struct {
	*unit
	sources []token.Pos               // those that are given a kept value directly
	feeds   map[token.Pos][]token.Pos // where each one's value is assigned or returned

	// A collection's element is still that element with a field filled in. Anything else that's
	// changed on the way was only a pattern for a new value, as a set of defaults is.
	elements []token.Pos
	changed  map[token.Pos]bool
}

func (u *unit) noteGetters(files []*ast.File) {
	s := &getterSearch{unit: u, feeds: map[token.Pos][]token.Pos{}, changed: map[token.Pos]bool{}}
	for _, file := range files {
		for _, declaration := range file.Decls {
			if function, ok := declaration.(*ast.FuncDecl); ok && function.Body != nil {
				if signature, ok := u.typeOf(function.Name).(*types.Signature); ok {
					s.search(function.Body, signature.Results())
				}
			}
		}
	}
	for _, element := range s.elements {
		delete(s.changed, element)
	}
	for _, source := range append(s.sources, s.elements...) {
		s.mark(source)
	}
}

func (s *getterSearch) mark(variable token.Pos) {
	if !s.kept[variable] && !s.changed[variable] {
		s.kept[variable] = true
		for _, next := range s.feeds[variable] {
			s.mark(next)
		}
	}
}

// search takes no results for a function literal, whose calls aren't followed.
func (s *getterSearch) search(code ast.Node, results *types.Tuple) {
	ast.Inspect(code, func(node ast.Node) bool {
		switch node := node.(type) {
		case *ast.FuncLit:
			s.search(node.Body, nil)
			return false
		case *ast.RangeStmt:
			if v := s.localVariable(node.Value); v != nil {
				s.elements = append(s.elements, v.Pos())
			}
		case *ast.AssignStmt:
			s.assign(node.Lhs, node.Rhs)
		case *ast.ValueSpec:
			s.assign(namesOf(node), node.Values)
		case *ast.IncDecStmt:
			s.noteChange(node.X)
		case *ast.ReturnStmt:
			for i := range results.Len() {
				value, number := valueFor(i, node.Results)
				s.give(results.At(i), value, number)
			}
		}
		return true
	})
}

func (s *getterSearch) assign(targets, values []ast.Expr) {
	for i, target := range targets {
		v := s.localVariable(target)
		value, number := valueFor(i, values)
		if v == nil {
			s.noteChange(target)
		} else if _, isElement := ast.Unparen(value).(*ast.IndexExpr); isElement {
			s.elements = append(s.elements, v.Pos())
		} else {
			s.give(v, value, number)
		}
	}
}

func (s *getterSearch) noteChange(target ast.Expr) {
	if v := s.localVariable(wholeOf(target)); v != nil {
		s.changed[v.Pos()] = true
	}
}

// give takes a nil value for one that's left out.
func (s *getterSearch) give(to *types.Var, value ast.Expr, number int) {
	_, result := s.resultBehind(value, number)
	if from := s.localVariable(value); from != nil {
		s.feeds[from.Pos()] = append(s.feeds[from.Pos()], to.Pos())
	} else if s.isKept(value) || result != nil && s.kept[result.Pos()] {
		s.sources = append(s.sources, to.Pos())
	} else if result != nil {
		s.feeds[result.Pos()] = append(s.feeds[result.Pos()], to.Pos())
	}
}

// localVariable is the variable that e names, if that's a local one.
func (u *unit) localVariable(e ast.Expr) *types.Var {
	name, _ := ast.Unparen(e).(*ast.Ident)
	if v, ok := u.info.ObjectOf(name).(*types.Var); ok && u.isLocal(v) {
		return v
	}
	return nil
}

// resultBehind finds the call that e is, or is a part of, and the callee's result with this number.
func (u *unit) resultBehind(e ast.Expr, number int) (*ast.CallExpr, *types.Var) {
	if call, ok := wholeOf(e).(*ast.CallExpr); ok {
		if callee := u.callee(call); callee != nil && number < callee.Signature().Results().Len() {
			return call, callee.Signature().Results().At(number)
		}
	}
	return nil, nil
}

// wholeOf takes any fields and indexes off the end of e.
func wholeOf(e ast.Expr) ast.Expr {
	switch e := ast.Unparen(e).(type) {
	case *ast.SelectorExpr:
		return wholeOf(e.X)
	case *ast.IndexExpr:
		return wholeOf(e.X)
	}
	return ast.Unparen(e)
}
