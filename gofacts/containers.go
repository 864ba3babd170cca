package gofacts

import (
	"cmp"
	"go/ast"
	"go/token"
	"go/types"
	"slices"
)

// A reference is a value that a local slice or pointer variable is given.
type reference struct {
	value     ast.Expr // nil if it isn't known
	evaluated moment
	assigned  int // the node
}

// A moment is just after a node.
type moment struct {
	node int
	body *body
}

func (l *lowering) now() moment { return moment{l.current, l.body} }

// A source is what a copy is made from. Its containers are found last, since a slice may be
// given a value later in the source.
type source struct {
	code      ast.Expr
	isRanged  bool // The code is a collection, and the original is one of its elements.
	evaluated moment
}

func (l *lowering) noteReference(pair assigned, evaluated moment) {
	if v := l.localVariable(pair.target); v != nil && isReference(v.Type()) {
		l.references[v] = append(l.references[v], &reference{pair.value, evaluated, l.current})
	}
}

func isReference(t types.Type) bool {
	return is[*types.Slice](coreType(t)) || is[*types.Pointer](coreType(t))
}

func (l *lowering) findContainers() {
	previous := make([][]int, len(l.next))
	for node, targets := range l.next {
		for _, target := range targets {
			previous[target] = append(previous[target], node)
		}
	}
	for _, v := range l.variables {
		for _, event := range v.Events {
			bind, _ := event.Action.(Bind)
			if from, ok := l.sources[bind.Origin]; ok {
				s := &containerSearch{lowering: l, previous: previous, origin: bind.Origin, copiedAt: event.Node}
				s.run(from)
			}
		}
	}
}

// A containerSearch follows one original back through slices and pointers in local variables, to the
// tracked variables that it may be inside.
type containerSearch struct {
	*lowering
	previous [][]int // for each node, those that may run right before it
	origin   *Origin
	copiedAt int
	position token.Pos // of the original
	followed map[*reference]bool
}

func (s *containerSearch) run(from source) {
	s.position, s.followed = from.code.Pos(), map[*reference]bool{}
	if from.isRanged {
		s.parts(from.code, from.evaluated)
	} else {
		s.storage(from.code, from.evaluated)
	}
	slices.SortFunc(s.origin.Containers, func(a, b Container) int {
		return cmp.Or(cmp.Compare(a.Variable, b.Variable), cmp.Compare(a.Node, b.Node))
	})
	s.origin.Containers = slices.Compact(s.origin.Containers)
}

// storage looks for what e itself is inside.
func (s *containerSearch) storage(e ast.Expr, at moment) {
	switch e := ast.Unparen(e).(type) {
	case *ast.Ident:
		if v := s.tracked[s.info.Uses[e]]; v != nil {
			s.add(v, at)
		}
	case *ast.SelectorExpr:
		if s.isOwnField(e) {
			s.parts(e.X, at)
		}
	case *ast.IndexExpr:
		s.parts(e.X, at)
	case *ast.StarExpr:
		s.parts(e.X, at)
	}
}

// isOwnField reports whether e is a field that isn't behind an embedded pointer.
func (u *unit) isOwnField(e *ast.SelectorExpr) bool {
	selection := u.info.Selections[e]
	if selection == nil || selection.Kind() != types.FieldVal {
		return false
	}
	holder, _ := withoutPointer(u.typeOf(e.X))
	return !slices.Contains(fieldSteps(holder, selection.Index(), false), Step{Kind: Pointer})
}

// parts looks for what e's fields, elements or target are inside.
func (s *containerSearch) parts(e ast.Expr, at moment) {
	if hasParts(s.typeOf(e)) {
		s.storage(e, at)
		return
	}
	switch e := ast.Unparen(e).(type) {
	case *ast.Ident:
		for _, given := range s.referencesAt(s.localVariable(e), at) {
			if !s.followed[given] && given.value != nil {
				s.followed[given] = true
				s.parts(given.value, given.evaluated)
			}
		}
	case *ast.SliceExpr:
		s.parts(e.X, at)
	case *ast.UnaryExpr:
		if e.Op == token.AND {
			s.storage(e.X, at)
		}
	case *ast.CallExpr:
		if s.builtinName(e) == "append" || s.info.Types[e.Fun].IsType() && len(e.Args) == 1 {
			s.parts(e.Args[0], at)
		}
	}
}

// referencesAt finds the values that a variable may hold. A closure may run at any time, so if it captures
// the variable it sees them all, and what it assigns is seen everywhere.
func (s *containerSearch) referencesAt(v *types.Var, at moment) []*reference {
	all := s.references[v]
	if len(all) == 0 || !at.body.has(v.Pos()) {
		return all
	}
	reached := make([]bool, len(s.next))
	for waiting := []int{at.node}; len(waiting) > 0; {
		node := waiting[len(waiting)-1]
		waiting = waiting[:len(waiting)-1]
		if !reached[node] && !isAssignedAt(all, node) {
			waiting = append(waiting, s.previous[node]...)
		}
		reached[node] = true
	}
	return slices.DeleteFunc(slices.Clone(all), func(given *reference) bool {
		return !reached[given.assigned] && given.evaluated.body.has(v.Pos())
	})
}

// isAssignedAt takes references in the order of their nodes.
func isAssignedAt(references []*reference, node int) bool {
	_, isFound := slices.BinarySearchFunc(references, node, func(given *reference, node int) int { return given.assigned - node })
	return isFound
}

// add takes the moment at which the variable was sliced, or its address was taken.
func (s *containerSearch) add(v *variable, at moment) {
	if named := s.origin.TakenFrom; named != nil && named.Variable == v.index {
		return
	}
	container := Container{v.index, s.copiedAt}
	if !v.owner.has(s.position) {
		container.Node = at.node // Nothing in the flow graph leads out of the variable's closure.
	}
	s.origin.Containers = append(s.origin.Containers, container)
}
