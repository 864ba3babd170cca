package gofacts

import (
	"go/ast"
	"go/token"
	"go/types"
	"slices"
)

// isSubstitution reports whether assigning a value to a part may leave all of its variable holding
// something else, and not just changed. The value is nil for one that a loop gives.
func (l *lowering) isSubstitution(p *trackedPart, value ast.Expr) bool {
	if p == nil || len(p.path) > 0 || p.variable.object == nil {
		return false
	}
	switch value := ast.Unparen(value).(type) {
	case *ast.CompositeLit:
		return false
	case *ast.CallExpr:
		return !l.isHandedAllOf(value, p.variable)
	}
	return true
}

func (l *lowering) noteSubstitution(v *variable, target ast.Expr, stored types.Object) {
	v.Substitutions = append(v.Substitutions, l.current)
	if l.localVariable(target) != v.object { // It's made through a pointer.
		l.noteMutation(wholePlace(v.object), Replacement, stored)
	}
}

// A method of an embedded field is only handed that field.
func (l *lowering) isHandedAllOf(call *ast.CallExpr, v *variable) bool {
	method, _ := ast.Unparen(call.Fun).(*ast.SelectorExpr)
	selection := l.info.Selections[method]
	if selection != nil && selection.Kind() == types.MethodVal && len(selection.Index()) == 1 && l.isAllOf(method.X, v) {
		return true
	}
	return slices.ContainsFunc(call.Args, func(argument ast.Expr) bool { return l.isAllOf(argument, v) })
}

// isAllOf reports whether e is a variable, its address, or what a chain of calls has made of it. A
// call that gives another type ends the chain, since t.Key() is no more than t.ID is.
func (l *lowering) isAllOf(e ast.Expr, v *variable) bool {
	switch e := ast.Unparen(e).(type) {
	case *ast.Ident:
		pointee := l.knownPointee(e)
		return l.info.Uses[e] == v.object || pointee != nil && pointee.variable == v && len(pointee.path) == 0
	case *ast.StarExpr:
		return l.isAllOf(e.X, v)
	case *ast.UnaryExpr:
		return e.Op == token.AND && l.isAllOf(e.X, v)
	case *ast.CallExpr:
		return (l.info.Types[e.Fun].IsType() || gives(l.typeOf(e), v.object.Type())) && l.isHandedAllOf(e, v)
	}
	return false
}

// gives reports whether one of a call's results has a type, or points to it.
func gives(results, t types.Type) bool {
	if tuple, ok := results.(*types.Tuple); ok {
		for i := range tuple.Len() {
			if gives(tuple.At(i).Type(), t) {
				return true
			}
		}
		return false
	}
	pointee, _ := withoutPointer(results)
	return types.Identical(pointee, t)
}
