package gofacts

import (
	"cmp"
	"go/ast"
	"go/token"
	"go/types"
	"slices"
)

// A reference is a value that a local slice or pointer variable is given.
type reference struct {
	variable  *types.Var
	value     ast.Expr // nil if it isn't known
	evaluated moment
	assigned  int // the node
}

// A moment is just after a node.
type moment struct {
	node int
	body *body
}

func (l *lowering) now() moment { return moment{l.current, l.body} }

// A source is what a copy is made from. Its containers are found last, since a slice may be
// given a value later in the source.
type source struct {
	code      ast.Expr
	isRanged  bool // The code is a collection, and the original is one of its elements.
	evaluated moment
	shared    []sharedVariable
}

func (l *lowering) noteReference(pair assigned, evaluated moment) {
	if v := l.localVariable(pair.target); v != nil && isReference(v.Type()) {
		l.references[v] = append(l.references[v], &reference{v, pair.value, evaluated, l.current})
	}
}

func isReference(t types.Type) bool {
	return is[*types.Slice](coreType(t)) || is[*types.Pointer](coreType(t))
}

// finishOrigins tells each origin which variables its original may be inside.
func (l *lowering) finishOrigins() {
	search := l.newContainerSearch()
	for _, v := range l.variables {
		for _, event := range v.Events {
			bind, _ := event.Action.(Bind)
			if from, ok := l.sources[bind.Origin]; ok {
				found := search.run(from)
				bind.Origin.Containers = l.describeContainers(found, from, event.Node, bind.Origin.TakenFrom)
				bind.Origin.SharedVariables = sharedAmong(found, from.shared)
			}
		}
	}
}

// A container is a variable, tracked or not, that an original may be inside.
type container struct {
	object types.Object
	used   moment // at which it was named, sliced or had its address taken
}

// describeContainers keeps those that are tracked, apart from the one that the original names.
func (l *lowering) describeContainers(found []container, from source, copiedAt int, named *Link) []Container {
	var described []Container
	for _, c := range found {
		v := l.tracked[c.object]
		if v == nil || named != nil && named.Variable == v.index {
			continue
		}
		node := copiedAt
		if !v.owner.has(from.code.Pos()) {
			node = c.used.node // Nothing in the flow graph leads out of the variable's closure.
		}
		described = append(described, Container{v.index, node})
	}
	slices.SortFunc(described, func(a, b Container) int {
		return cmp.Or(cmp.Compare(a.Variable, b.Variable), cmp.Compare(a.Node, b.Node))
	})
	return slices.Compact(described)
}

// A containerSearch follows an original back through slices and pointers in local variables, to its
// containers.
type containerSearch struct {
	*lowering
	previous [][]int      // for each node, those that may run right before it
	assigned []*reference // by node

	// These are for the latest original.
	found   []container
	reached map[*types.Var][]bool // by node
	uses    map[referenceUse]bool
}

type referenceUse struct {
	variable   *types.Var
	isCaptured bool
}

func (l *lowering) newContainerSearch() *containerSearch {
	s := &containerSearch{lowering: l, previous: make([][]int, len(l.next)), assigned: make([]*reference, len(l.next))}
	for node, successors := range l.next {
		for _, successor := range successors {
			s.previous[successor] = append(s.previous[successor], node)
		}
	}
	for _, references := range l.references {
		for _, given := range references {
			s.assigned[given.assigned] = given
		}
	}
	return s
}

func (s *containerSearch) run(from source) []container {
	s.found, s.reached, s.uses = nil, map[*types.Var][]bool{}, map[referenceUse]bool{}
	if from.isRanged {
		s.parts(from.code, from.evaluated)
	} else {
		s.storage(from.code, from.evaluated)
	}
	return s.found
}

// storage looks for what e itself is inside.
func (s *containerSearch) storage(e ast.Expr, at moment) {
	switch e := ast.Unparen(e).(type) {
	case *ast.Ident:
		s.found = append(s.found, container{s.info.Uses[e], at})
	case *ast.SelectorExpr:
		if s.isOwnField(e) {
			s.parts(e.X, at)
		}
	case *ast.IndexExpr:
		s.parts(e.X, at)
	case *ast.StarExpr:
		s.parts(e.X, at)
	}
}

// isOwnField reports whether e is a field that isn't behind an embedded pointer.
func (u *unit) isOwnField(e *ast.SelectorExpr) bool {
	selection := u.info.Selections[e]
	if selection == nil || selection.Kind() != types.FieldVal {
		return false
	}
	holder, _ := withoutPointer(u.typeOf(e.X))
	return !slices.Contains(fieldSteps(holder, selection.Index(), false), Step{Kind: Pointer})
}

// parts looks for what e's fields, elements or pointee are inside.
func (s *containerSearch) parts(e ast.Expr, at moment) {
	if hasParts(s.typeOf(e)) {
		s.storage(e, at)
		return
	}
	switch e := ast.Unparen(e).(type) {
	case *ast.Ident:
		s.values(s.localVariable(e), at)
	case *ast.SliceExpr:
		s.parts(e.X, at)
	case *ast.UnaryExpr:
		if e.Op == token.AND {
			s.storage(e.X, at)
		}
	case *ast.CallExpr:
		if s.builtinName(e) == "append" || s.info.Types[e.Fun].IsType() && len(e.Args) == 1 {
			s.parts(e.Args[0], at)
		}
	}
}

// values goes on with each value that a variable may hold. A closure may run at any time, so the order
// only counts where none has captured the variable.
func (s *containerSearch) values(v *types.Var, at moment) {
	if len(s.references[v]) == 0 {
		return
	}
	if s.reached[v] == nil {
		s.reached[v] = make([]bool, len(s.next))
	}
	s.walkBack(v, at.node)

	use := referenceUse{v, !at.body.has(v.Pos())}
	if !s.uses[use] {
		s.uses[use] = true
		for _, given := range s.references[v] {
			if use.isCaptured || !given.evaluated.body.has(v.Pos()) {
				s.walkBack(v, given.assigned)
			}
		}
	}
}

// walkBack goes on with the latest value that the variable is given, on each way to the end of a node.
func (s *containerSearch) walkBack(v *types.Var, node int) {
	reached := s.reached[v]
	if reached[node] {
		return
	}
	reached[node] = true
	if given := s.assigned[node]; given == nil || given.variable != v {
		for _, earlier := range s.previous[node] {
			s.walkBack(v, earlier)
		}
	} else if given.value != nil {
		s.parts(given.value, given.evaluated)
	}
}
