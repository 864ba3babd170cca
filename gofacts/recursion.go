package gofacts

import (
	"go/ast"
	"go/types"
)

// A circleSearch groups the declared functions that may all lead to each other, by Tarjan's method.
// Imports have no cycles, so each group is inside one unit.
type circleSearch struct {
	calls   map[*types.Func][]*types.Func
	order   map[*types.Func]int // in which they were first met, from 1
	waiting []*types.Func       // those that have been met, and have no group yet
	circles map[*types.Func]*types.Func
}

// findCircles maps each function to one that stands for its group. The calls in a function literal
// count as those of the declaration that it's in.
func (u *unit) findCircles(files []*ast.File) map[*types.Func]*types.Func {
	s := &circleSearch{calls: map[*types.Func][]*types.Func{}, order: map[*types.Func]int{}, circles: map[*types.Func]*types.Func{}}
	for _, file := range files {
		for _, declaration := range file.Decls {
			if function, ok := declaration.(*ast.FuncDecl); ok {
				if caller, ok := u.info.Defs[function.Name].(*types.Func); ok {
					s.calls[caller] = u.calleesIn(function)
				}
			}
		}
	}
	for function := range s.calls {
		s.visit(function)
	}
	return s.circles
}

// calleesIn leaves out the functions of other packages.
func (u *unit) calleesIn(code ast.Node) []*types.Func {
	var callees []*types.Func
	for node := range ast.Preorder(code) {
		if call, ok := node.(*ast.CallExpr); ok {
			if callee := u.callee(call); callee != nil && callee.Pkg() == u.types {
				callees = append(callees, callee)
			}
		}
	}
	return callees
}

// visit returns the order of the earliest waiting function that this one is found to lead to.
func (s *circleSearch) visit(function *types.Func) int {
	if order, isMet := s.order[function]; isMet {
		return order
	}
	earliest, start := len(s.order)+1, len(s.waiting)
	s.order[function], s.waiting = earliest, append(s.waiting, function)
	for _, callee := range s.calls[function] {
		if reached := s.visit(callee); s.circles[callee] == nil {
			earliest = min(earliest, reached)
		}
	}
	if earliest == s.order[function] {
		for _, member := range s.waiting[start:] {
			s.circles[member] = function
		}
		s.waiting = s.waiting[:start]
	}
	return earliest
}

// isRecursive reports whether a function that's called may lead back to the one that's being lowered.
func (l *lowering) isRecursive(callee *types.Func) bool {
	return l.circle != nil && l.circles[callee] == l.circle
}
