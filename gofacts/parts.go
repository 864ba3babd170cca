package gofacts

import (
	"go/ast"
	"go/constant"
	"go/token"
	"go/types"
	"slices"
)

// A trackedPart is a part of a tracked variable, or storage that's reached through it. It's nil for
// anything else.
type trackedPart struct {
	variable *variable
	path     []Step
}

func (p *trackedPart) then(step Step) *trackedPart {
	if p == nil {
		return nil
	}
	return &trackedPart{p.variable, append(slices.Clip(p.path), step)}
}

func (p *trackedPart) isShared() bool {
	return slices.ContainsFunc(p.path, func(step Step) bool { return step.Kind != Field && step.Kind != ArrayElement })
}

// blurred forgets constant indexes, since code that's given &a[0] often uses the whole array.
func (p *trackedPart) blurred() []Step {
	path := slices.Clone(p.path)
	for i := range path {
		path[i].Index = nil
	}
	return path
}

func (l *lowering) read(p *trackedPart, at ast.Node) {
	if p != nil {
		l.record(p.variable, at, Access{Use: Read, Path: p.path})
	}
}

// expose notes that code which isn't followed has the part's address.
func (l *lowering) expose(p *trackedPart, at ast.Node) {
	if p == nil {
		return
	}
	if l.isUnsafe && !p.isShared() {
		p = &trackedPart{variable: p.variable}
	}
	l.record(p.variable, at, Access{Use: Address, Path: p.blurred()})
}

func (l *lowering) write(p *trackedPart, use Use, target ast.Expr) {
	if p != nil {
		l.record(p.variable, target, Access{use, p.path, types.ExprString(target)})
	} else {
		l.flowTo(l.newNode()) // It may still move a destination.
	}
}

// evaluate records all that it takes to compute some values.
func (l *lowering) evaluate(expressions ...ast.Expr) {
	for _, e := range expressions {
		if e == nil {
			continue
		}
		if p := l.locate(e); !l.carried[e] {
			l.read(p, e)
		}
	}
}

// locate records all that it takes to find e, but doesn't read it. If e is no tracked part,
// it's evaluated.
func (l *lowering) locate(e ast.Expr) *trackedPart {
	if known := l.info.Types[e]; known.Value != nil || known.IsType() {
		return nil // The length of an array is a constant, and reads nothing.
	}

	switch e := e.(type) {
	case *ast.ParenExpr:
		return l.locate(e.X)
	case *ast.Ident:
		return l.locateName(e)
	case *ast.SelectorExpr:
		return l.locateSelection(e)
	case *ast.IndexExpr:
		return l.locateElement(e)
	case *ast.StarExpr:
		return l.locatePointee(e.X)
	case *ast.UnaryExpr:
		if e.Op == token.AND {
			l.expose(l.locatePointee(e), e)
		} else {
			l.evaluate(e.X)
		}
	case *ast.SliceExpr:
		l.evaluate(e.Low, e.High, e.Max)
		if is[*types.Slice](l.typeOf(e.X)) || is[*types.Basic](l.typeOf(e.X)) {
			l.evaluate(e.X)
		} else {
			l.expose(l.locate(e.X), e)
		}
	case *ast.CallExpr:
		l.call(e)
	case *ast.FuncLit:
		l.closure(e, false)
	case *ast.BinaryExpr:
		if e.Op == token.LAND || e.Op == token.LOR {
			l.evaluateInOrder(e.X, e.Y)
		} else if l.knownPointee(e.X) == nil || !l.info.Types[e.Y].IsNil() {
			l.evaluate(e.X, e.Y)
		}
	case *ast.TypeAssertExpr:
		l.evaluate(e.X)
	case *ast.CompositeLit:
		l.evaluate(e.Elts...)
	case *ast.KeyValueExpr:
		l.evaluate(e.Key, e.Value)
	}
	return nil
}

func (l *lowering) locateName(name *ast.Ident) *trackedPart {
	object := l.info.ObjectOf(name)
	if v := l.tracked[object]; v != nil {
		return &trackedPart{variable: v}
	}
	// Any use of a pointer but following it, such as storing or changing it, loses track of it.
	l.expose(l.pointers[object], name)
	if object == nil {
		// The type checker may skip names next to a type that it couldn't work out, as with cgo.
		for _, v := range l.variables {
			if v.Name == name.Name {
				l.expose(&trackedPart{variable: v}, name)
			}
		}
	}
	return nil
}

func (l *lowering) locateSelection(e *ast.SelectorExpr) *trackedPart {
	selection := l.info.Selections[e]
	switch {
	case selection == nil: // X is a package, or its type is unknown.
		l.expose(l.locate(e.X), e)
	case selection.Kind() == types.FieldVal:
		return l.locateFields(e.X, selection.Index(), false)
	case selection.Kind() == types.MethodVal && hasPointerReceiver(selection.Obj()):
		l.expose(l.locateReceiver(e), e)
	case selection.Kind() == types.MethodVal:
		l.read(l.locateReceiver(e), e)
	}
	return nil
}

// locateReceiver finds the value that a method belongs to, which may be an embedded field.
func (l *lowering) locateReceiver(method *ast.SelectorExpr) *trackedPart {
	indexes := l.info.Selections[method].Index()
	return l.locateFields(method.X, indexes[:len(indexes)-1], true)
}

// locateFields follows fields by their indexes, and any pointers between them.
func (l *lowering) locateFields(base ast.Expr, indexes []int, followsLastPointer bool) *trackedPart {
	var p *trackedPart
	t, isPointer := withoutPointer(l.typeOf(base))
	if isPointer {
		p = l.locatePointee(base)
	} else {
		p = l.locate(base)
	}

	for _, step := range fieldSteps(t, indexes, followsLastPointer) {
		p = p.then(step)
	}
	return p
}

func fieldSteps(t types.Type, indexes []int, followsLastPointer bool) []Step {
	var steps []Step
	for i, index := range indexes {
		field := t.Underlying().(*types.Struct).Field(index)
		steps = append(steps, Step{Kind: Field, Name: field.Name()})
		var isPointer bool
		t, isPointer = withoutPointer(field.Type())
		if isPointer && (followsLastPointer || i < len(indexes)-1) {
			steps = append(steps, Step{Kind: Pointer})
		}
	}
	return steps
}

// locatePointee finds what a pointer points to.
func (l *lowering) locatePointee(pointer ast.Expr) *trackedPart {
	if e, ok := ast.Unparen(pointer).(*ast.UnaryExpr); ok && e.Op == token.AND {
		l.noteWholeUse(e.X)
		return l.locate(e.X)
	}
	if p := l.knownPointee(pointer); p != nil {
		return p
	}
	return l.locate(pointer).then(Step{Kind: Pointer})
}

// knownPointee is what e points to, if e is a pointer variable that's followed.
func (l *lowering) knownPointee(e ast.Expr) *trackedPart {
	name, _ := ast.Unparen(e).(*ast.Ident)
	return l.pointers[l.info.Uses[name]]
}

// locateOwnPointee evaluates a pointer, and returns what it points to if that's inside a tracked
// variable. The caller has to account for what's then done with it.
func (l *lowering) locateOwnPointee(pointer ast.Expr) *trackedPart {
	return l.ownPart(l.locatePointee(pointer), pointer)
}

func (l *lowering) ownPart(p *trackedPart, at ast.Node) *trackedPart {
	if p != nil && p.isShared() {
		l.read(p, at)
		return nil
	}
	return p
}

func (l *lowering) locateElement(e *ast.IndexExpr) *trackedPart {
	l.evaluate(e.Index)
	switch l.typeOf(e.X).Underlying().(type) {
	case *types.Array:
		return l.locate(e.X).then(l.arrayElement(e.Index))
	case *types.Pointer:
		return l.locatePointee(e.X).then(l.arrayElement(e.Index))
	case *types.Slice:
		return l.locate(e.X).then(Step{Kind: SliceElement})
	case *types.Map:
		return l.locate(e.X).then(Step{Kind: MapElement})
	case *types.Basic:
		l.evaluate(e.X)
	default: // A type parameter could be any of those.
		l.expose(l.locate(e.X), e)
	}
	return nil
}

func (l *lowering) arrayElement(index ast.Expr) Step {
	step := Step{Kind: ArrayElement}
	if value := l.info.Types[index].Value; value != nil && value.Kind() == constant.Int {
		if exact, fits := constant.Int64Val(value); fits {
			known := int(exact)
			step.Index = &known
		}
	}
	return step
}
