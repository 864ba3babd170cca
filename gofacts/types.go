package gofacts

import (
	"go/ast"
	"go/types"
)

// typeOf never returns nil. A type that the checker couldn't work out is Invalid.
func (u *unit) typeOf(e ast.Expr) types.Type {
	if t := u.info.TypeOf(e); t != nil {
		return t
	}
	return types.Typ[types.Invalid]
}

// is reports whether t is known, and has an underlying type of this kind.
func is[Kind types.Type](t types.Type) bool {
	_, ok := t.Underlying().(Kind)
	return ok && !isUnknown(t)
}

func isUnknown(t types.Type) bool {
	return t.Underlying() == types.Typ[types.Invalid]
}

// needsUnknown also looks at the types that t is made of. A struct's fields count as they're named.
func needsUnknown(t types.Type, seen map[types.Type]bool) bool {
	if seen[t] {
		return false
	}
	seen[t] = true
	switch under := t.Underlying().(type) {
	case *types.Map:
		return needsUnknown(under.Key(), seen) || needsUnknown(under.Elem(), seen)
	case interface{ Elem() types.Type }:
		return needsUnknown(under.Elem(), seen)
	case *types.Signature:
		return needsUnknown(under.Params(), seen) || needsUnknown(under.Results(), seen)
	case *types.Tuple:
		for i := range under.Len() {
			if needsUnknown(under.At(i).Type(), seen) {
				return true
			}
		}
	}
	return isUnknown(t)
}

// hasParts reports whether t is a struct or an array, whose parts are copied with it.
func hasParts(t types.Type) bool {
	return is[*types.Struct](t) || is[*types.Array](t)
}

func withoutPointer(t types.Type) (pointee types.Type, isPointer bool) {
	if pointer, ok := t.Underlying().(*types.Pointer); ok {
		return pointer.Elem(), true
	}
	return t, false
}

func hasPointerReceiver(method types.Object) bool {
	receiver := method.Type().(*types.Signature).Recv()
	return receiver != nil && is[*types.Pointer](receiver.Type())
}

// builtinName is the name of the built-in function that e calls, or else empty.
func (u *unit) builtinName(e ast.Expr) string {
	if call, ok := ast.Unparen(e).(*ast.CallExpr); ok {
		if name, ok := ast.Unparen(call.Fun).(*ast.Ident); ok && u.info.Types[name].IsBuiltin() {
			return name.Name
		}
	}
	return ""
}

// coreType is t's underlying type. For a type parameter such as `S ~[]Truck`, it's the constraint's.
func coreType(t types.Type) types.Type {
	switch under := t.Underlying().(type) {
	case *types.Interface:
		if under.NumEmbeddeds() == 1 {
			return coreType(under.EmbeddedType(0))
		}
	case *types.Union:
		if under.Len() == 1 {
			return coreType(under.Term(0).Type())
		}
	}
	return t.Underlying()
}
