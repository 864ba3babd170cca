package gofacts

import (
	"go/ast"
	"go/token"
	"go/types"
	"slices"
)

// A place is storage that's reached from any variable, tracked or not. It's nil for a value that's
// computed. A Place describes one to the Stet side.
type place struct {
	root       types.Object
	path       []Step
	subscripts []subscript
}

type subscript struct {
	depth int
	name  *types.Var
}

func wholePlace(root types.Object) *place {
	if root == nil {
		return nil
	}
	return &place{root: root}
}

func (p *place) then(step Step) *place {
	if p == nil {
		return nil
	}
	return &place{p.root, append(slices.Clip(p.path), step), p.subscripts}
}

func (u *unit) placeOf(e ast.Expr) *place {
	return (&tracer{unit: u}).trace(e)
}

// A tracer finds an expression's place, and those of the values that it reads on the way.
type tracer struct {
	*unit
	indexes []*place
}

func (t *tracer) readPlace(p *place) {
	if p != nil {
		t.indexes = append(t.indexes, p)
	}
}

func (t *tracer) read(values ...ast.Expr) {
	for _, e := range values {
		t.readPlace(t.trace(e))
	}
}

func (t *tracer) trace(e ast.Expr) *place {
	if t.info.Types[e].Value != nil {
		return nil
	}

	switch e := e.(type) {
	case *ast.Ident:
		return wholePlace(t.info.ObjectOf(e))
	case *ast.ParenExpr:
		return t.trace(e.X)
	case *ast.TypeAssertExpr:
		return t.trace(e.X)
	case *ast.StarExpr:
		return t.pointee(e.X)
	case *ast.SelectorExpr:
		return t.field(e)
	case *ast.IndexExpr:
		t.read(e.Index)
		return t.indexed(e)
	case *ast.SliceExpr:
		t.read(e.Low, e.High, e.Max)
		return t.trace(e.X)
	case *ast.CallExpr:
		return t.call(e)
	case *ast.UnaryExpr:
		t.read(e.X)
	case *ast.BinaryExpr:
		t.read(e.X, e.Y)
	case *ast.CompositeLit:
		t.read(e.Elts...)
	case *ast.KeyValueExpr:
		t.read(e.Value) // Only a map's keys aren't constant, and a store doesn't repeat a map's literal.
	}
	return nil
}

func (t *tracer) pointee(pointer ast.Expr) *place {
	if e, ok := ast.Unparen(pointer).(*ast.UnaryExpr); ok && e.Op == token.AND {
		return t.trace(e.X)
	}
	return t.trace(pointer).then(Step{Kind: Pointer})
}

// field takes another package's variable for a field of the package.
func (t *tracer) field(e *ast.SelectorExpr) *place {
	selection := t.info.Selections[e]
	if selection == nil || selection.Kind() != types.FieldVal {
		return t.trace(e.X).then(Step{Kind: Field, Name: e.Sel.Name})
	}

	var p *place
	holder, isPointer := withoutPointer(t.typeOf(e.X))
	if isPointer {
		p = t.pointee(e.X)
	} else {
		p = t.trace(e.X)
	}
	for _, step := range fieldSteps(holder, selection.Index(), false) {
		p = p.then(step)
	}
	return p
}

func (t *tracer) indexed(e *ast.IndexExpr) *place {
	p := t.element(e.X, t.constantNumber(e.Index))
	_, isShifted := ast.Unparen(e.X).(*ast.SliceExpr)
	if name := t.localVariable(e.Index); p != nil && name != nil && !isShifted {
		p.subscripts = append(slices.Clip(p.subscripts), subscript{len(p.path), name})
	}
	return p
}

// element takes a nil number for an index that isn't known.
func (t *tracer) element(collection ast.Expr, number *int) *place {
	if part, ok := ast.Unparen(collection).(*ast.SliceExpr); ok {
		t.read(part.Low, part.High, part.Max)
		return t.element(part.X, nil)
	}

	var elements *place
	switch coreType(t.typeOf(collection)).(type) {
	case *types.Array:
		elements = t.trace(collection)
	case *types.Pointer:
		elements = t.pointee(collection)
	default:
		elements = t.trace(collection).then(Step{Kind: Pointer})
	}
	return elements.then(Step{Kind: ArrayElement, Index: number})
}

// call follows len and conversions, which are the only calls that a store repeats.
func (t *tracer) call(e *ast.CallExpr) *place {
	isLength := t.builtinName(e) == "len"
	if len(e.Args) != 1 || !isLength && !t.info.Types[e.Fun].IsType() {
		return nil
	}

	argument := e.Args[0]
	from := coreType(t.typeOf(argument))
	switch {
	case isLength && is[*types.Map](from):
		t.readPlace(t.element(argument, nil))
	case isLength:
		t.read(argument)
	case is[*types.Slice](from) && !is[*types.Slice](coreType(t.typeOf(e))): // as in string(bytes)
		return t.element(argument, nil)
	default:
		return t.trace(argument)
	}
	return nil
}

// constantNumber gives each constant index or key a number of its own.
func (u *unit) constantNumber(index ast.Expr) *int {
	value := u.info.Types[index].Value
	if value == nil {
		return nil
	}
	number, isKnown := u.constants[value.ExactString()]
	if !isKnown {
		number = len(u.constants)
		u.constants[value.ExactString()] = number
	}
	return &number
}
