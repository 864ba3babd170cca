package gofacts

import (
	"go/ast"
	"go/types"
)

// isLibraryIterator reports whether ranging over e may run a function whose type the user can't change.
func (l *lowering) isLibraryIterator(e ast.Expr) bool {
	return is[*types.Signature](coreType(l.typeOf(e))) && l.isFromLibrary(e)
}

// isFromLibrary reports whether e is a library's function, or is its result, even by way of a local variable.
func (l *lowering) isFromLibrary(e ast.Expr) bool {
	call, isCall := ast.Unparen(e).(*ast.CallExpr)
	switch {
	case isCall && l.info.Types[call.Fun].IsType():
		return l.isFromLibrary(call.Args[0])
	case isCall:
		return l.isFromLibrary(call.Fun)
	}
	if function := l.namedFunction(e); function != nil {
		return l.libraryFiles[l.position(function.Pos()).File]
	}
	return l.libraryFunctions[l.localVariable(e)]
}

func (l *lowering) noteLibraryFunction(pair assigned) {
	v := l.localVariable(pair.target)
	if v != nil && is[*types.Signature](coreType(v.Type())) && l.isFromLibrary(pair.source) {
		l.libraryFunctions[v] = true
	}
}
