package gofacts

import (
	"go/ast"
	"go/types"
	"slices"
)

// A timing says when a call runs, and why it's made.
type timing struct {
	areResultsDropped bool
	isDelayed         bool // It's made by go or defer.
	isGoroutine       bool // It's made by go.
}

// An operand is a part of a tracked variable that's passed to a known function, itself or by address.
type operand struct {
	*trackedPart
	parameter int
}

func (l *lowering) call(e *ast.CallExpr) {
	callee := l.callee(e)
	if callee == nil {
		l.unknownCall(e)
		return
	}

	preceding := l.preceding(e)
	values, pointers := l.operands(e, callee)

	// Go may copy a value as late as this, once the calls in the other arguments have been made.
	for _, given := range values {
		if l.isRecursive(callee) {
			l.read(given.trackedPart, e)
		} else {
			l.record(given.variable, e, Handover{l.position(callee.Pos()), given.parameter, given.path, types.ExprString(e.Fun)})
		}
	}
	for _, given := range pointers {
		// The callee could write through one of two pointers, and read through the other.
		isAliased := slices.ContainsFunc(pointers, func(other operand) bool {
			return other.variable == given.variable && other.parameter != given.parameter
		})
		if isAliased || l.isUnsafe && len(given.path) > 0 {
			l.expose(given.trackedPart, e)
			continue
		}
		l.record(given.variable, e, Call{
			At:          l.position(e.Pos()),
			Callee:      l.position(callee.Pos()),
			Parameter:   given.parameter,
			Path:        given.blurred(),
			Text:        types.ExprString(e.Fun),
			IsForEffect: l.isForEffect(e),
			Preceding:   preceding,
		})
		if l.timings[e].isDelayed {
			l.putOffLatestWrite()
		}
	}
}

// unknownCall takes a call that isn't followed, and so reads all that it's given.
func (l *lowering) unknownCall(e *ast.CallExpr) {
	when := l.timings[e]
	if literal, ok := ast.Unparen(e.Fun).(*ast.FuncLit); ok {
		l.closure(literal, when.isGoroutine)
	} else {
		l.evaluate(e.Fun)
	}
	l.evaluate(e.Args...)
	if !when.isDelayed {
		l.assignElements(e)
	}
}

// operands evaluates a call's receiver and arguments, apart from those that it returns.
func (l *lowering) operands(e *ast.CallExpr, callee *types.Func) (values, pointers []operand) {
	add := func(operands *[]operand, p *trackedPart, parameter int) {
		if p != nil {
			*operands = append(*operands, operand{p, parameter})
		}
	}

	parameters := parametersOf(callee)
	method, _ := ast.Unparen(e.Fun).(*ast.SelectorExpr)
	switch {
	case hasPointerReceiver(callee):
		add(&pointers, l.ownPart(l.locateReceiver(method), method), 0)
	case isPlain(parameters[0]):
		add(&values, l.ownPart(l.locateReceiver(method), method), 0)
	default:
		l.evaluate(e.Fun)
	}
	for i, argument := range e.Args {
		switch number := i + 1; {
		case number >= len(parameters):
			l.evaluate(argument)
		case is[*types.Pointer](parameters[number].Type()) && is[*types.Pointer](l.typeOf(argument)):
			add(&pointers, l.locateOwnPointee(argument), number)
		case isPlain(parameters[number]):
			l.noteWholeUse(argument)
			add(&values, l.ownPart(l.locate(argument), argument), number)
		default:
			l.evaluate(argument)
		}
	}
	return values, pointers
}

// parametersOf lists a function's parameters by number, apart from a variadic one. The first is its
// receiver, or else nil.
func parametersOf(function *types.Func) []*types.Var {
	signature := function.Signature()
	parameters := []*types.Var{signature.Recv()}
	for i := range signature.Params().Len() {
		parameters = append(parameters, signature.Params().At(i))
	}
	if signature.Variadic() {
		return parameters[:len(parameters)-1]
	}
	return parameters
}

// isPlain reports whether there's a parameter, and it isn't a pointer, an interface or a type parameter.
func isPlain(parameter *types.Var) bool {
	if parameter == nil || isUnknown(parameter.Type()) {
		return false
	}
	return !is[*types.Pointer](parameter.Type()) && !is[*types.Interface](parameter.Type())
}

// callee is the declared function or method that e calls, or nil if that isn't known.
func (u *unit) callee(e *ast.CallExpr) *types.Func {
	return u.namedFunction(e.Fun)
}

func (u *unit) namedFunction(e ast.Expr) *types.Func {
	function := ast.Unparen(e)
	switch instance := function.(type) {
	case *ast.IndexExpr:
		function = instance.X
	case *ast.IndexListExpr:
		function = instance.X
	}

	name, _ := function.(*ast.Ident)
	if selector, ok := function.(*ast.SelectorExpr); ok {
		if selection := u.info.Selections[selector]; selection != nil && selection.Kind() != types.MethodVal {
			return nil
		}
		name = selector.Sel
	}
	if callee, ok := u.info.Uses[name].(*types.Func); ok {
		return callee.Origin()
	}
	return nil
}

func (l *lowering) setTiming(e ast.Expr, when timing) {
	if call, ok := ast.Unparen(e).(*ast.CallExpr); ok {
		l.timings[call] = when
	}
}

// isForEffect reports whether a call's writes are its point. One whose result is wanted may be made on
// a copy on purpose, to leave the original as it is.
func (l *lowering) isForEffect(call *ast.CallExpr) bool {
	return l.timings[call].areResultsDropped || l.typeOf(call) == types.Universe.Lookup("error").Type()
}

func (l *lowering) preceding(call *ast.CallExpr) []Nodes {
	if l.timings[call].areResultsDropped {
		return nil
	}
	return l.unordered()
}

// unordered is what has been evaluated so far of an expression, and that Go may yet put off.
func (l *lowering) unordered() []Nodes {
	if l.body.firstNode == len(l.next) {
		return l.body.outside
	}
	return append(slices.Clip(l.body.outside), Nodes{l.body.firstNode, len(l.next)})
}

// evaluateInOrder takes the sides of && or ||. Go has finished with the left before the right runs.
func (l *lowering) evaluateInOrder(left, right ast.Expr) {
	outside, firstNode := l.body.outside, l.body.firstNode
	before := l.unordered()
	l.evaluate(left)
	l.body.outside, l.body.firstNode = before, len(l.next)
	l.evaluate(right)
	l.body.outside, l.body.firstNode = outside, firstNode
}
