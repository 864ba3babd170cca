package gofacts

import (
	"go/ast"
	"go/types"
	"slices"
)

// A timing says when a call runs, and why it's made.
type timing struct {
	areResultsDropped bool
	isDelayed         bool // It's made by go or defer.
}

// An operand is a pointer into a tracked variable that's passed to a known function.
type operand struct {
	*place
	parameter int
}

func (l *lowering) call(e *ast.CallExpr) {
	callee := l.callee(e)
	if callee == nil {
		l.evaluate(e.Fun)
		l.evaluate(e.Args...)
		if !l.timings[e].isDelayed {
			l.assignElements(e)
		}
		return
	}

	firstNode := len(l.next)
	operands := l.operands(e, callee)
	for i, given := range operands {
		// The callee could write through one of two pointers, and read through the other.
		isAliased := slices.ContainsFunc(operands, func(other operand) bool {
			return other.variable == given.variable && other.parameter != operands[i].parameter
		})
		if isAliased || l.isUnsafe && len(given.path) > 0 {
			l.expose(given.place, e)
			continue
		}
		l.record(given.variable, e, Call{
			Callee:      l.position(callee.Pos()),
			Parameter:   given.parameter,
			Path:        given.blurred(),
			Text:        types.ExprString(e.Fun),
			IsForEffect: l.isForEffect(e, given.variable, firstNode),
		})
		if l.timings[e].isDelayed {
			given.variable.Events[len(given.variable.Events)-1].IsDelayed = true
		}
	}
}

// operands evaluates a call's receiver and arguments, apart from those that it returns.
func (l *lowering) operands(e *ast.CallExpr, callee *types.Func) []operand {
	var operands []operand
	add := func(p *place, parameter int) {
		if p != nil {
			operands = append(operands, operand{p, parameter})
		}
	}

	if hasPointerReceiver(callee) {
		method := ast.Unparen(e.Fun).(*ast.SelectorExpr)
		add(l.ownPlace(l.locateReceiver(method), method), 0)
	} else {
		l.evaluate(e.Fun)
	}
	parameters := callee.Signature().Params()
	for i, argument := range e.Args {
		if i < parameters.Len() && is[*types.Pointer](parameters.At(i).Type()) && is[*types.Pointer](l.typeOf(argument)) {
			add(l.locateOwnTarget(argument), i+1)
		} else {
			l.evaluate(argument)
		}
	}
	return operands
}

// callee is the declared function or method that e calls, or nil if that isn't known.
func (u *unit) callee(e *ast.CallExpr) *types.Func {
	function := ast.Unparen(e.Fun)
	switch instance := function.(type) {
	case *ast.IndexExpr:
		function = instance.X
	case *ast.IndexListExpr:
		function = instance.X
	}

	name, _ := function.(*ast.Ident)
	if selector, ok := function.(*ast.SelectorExpr); ok {
		if selection := u.info.Selections[selector]; selection != nil && selection.Kind() != types.MethodVal {
			return nil
		}
		name = selector.Sel
	}
	if callee, ok := u.info.Uses[name].(*types.Func); ok {
		return callee.Origin()
	}
	return nil
}

func (l *lowering) setTiming(e ast.Expr, when timing) {
	if call, ok := ast.Unparen(e).(*ast.CallExpr); ok {
		l.timings[call] = when
	}
}

// isForEffect reports whether a call's writes to v are its point. One whose result is wanted may be made
// on a copy on purpose, to leave the original as it is. The call's own nodes begin at firstNode.
func (l *lowering) isForEffect(call *ast.CallExpr, v *variable, firstNode int) bool {
	if l.timings[call].areResultsDropped {
		return true
	}
	if l.typeOf(call) != types.Universe.Lookup("error").Type() {
		return false
	}
	// In `return t, t.Load()`, Go may read t after the call.
	for _, event := range slices.Backward(v.Events) {
		if event.Node < l.body.firstNode {
			break
		}
		if _, isAccess := event.Action.(Access); isAccess && event.Node < firstNode {
			return false
		}
	}
	return true
}
