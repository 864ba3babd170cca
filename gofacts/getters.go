package gofacts

import (
	"go/ast"
	"go/types"
)

// noteGetters finds the functions whose first result may be a copy of something that's kept. Their
// callers have an original to mean, and the callers of a constructor don't.
func (u *unit) noteGetters(files []*ast.File) {
	for _, file := range files {
		for _, declaration := range file.Decls {
			function, ok := declaration.(*ast.FuncDecl)
			if !ok || function.Body == nil {
				continue
			}
			declared, ok := u.info.Defs[function.Name].(*types.Func)
			if ok && declared.Signature().Results().Len() > 0 && u.returnsKeptValue(function.Body) {
				u.getters[declared.Pos()] = true
			}
		}
	}
}

func (u *unit) callsGetter(call *ast.CallExpr) bool {
	callee := u.callee(call)
	return callee != nil && u.getters[callee.Pos()]
}

func (u *unit) returnsKeptValue(code *ast.BlockStmt) bool {
	elements := map[types.Object]bool{} // the local variables that were given a collection's element
	noteElement := func(target ast.Expr) {
		if name, ok := target.(*ast.Ident); ok {
			elements[u.info.ObjectOf(name)] = true
		}
	}
	isKept := func(e ast.Expr) bool {
		if name, ok := ast.Unparen(e).(*ast.Ident); ok {
			v, isVariable := u.info.Uses[name].(*types.Var)
			return isVariable && (elements[v] || v.Parent() == u.types.Scope())
		}
		return u.isStored(e)
	}

	isFound := false
	ast.Inspect(code, func(node ast.Node) bool {
		switch node := node.(type) {
		case *ast.FuncLit:
			return false
		case *ast.RangeStmt:
			noteElement(node.Value)
		case *ast.AssignStmt:
			if _, ok := node.Rhs[0].(*ast.IndexExpr); ok {
				noteElement(node.Lhs[0])
			}
		case *ast.ReturnStmt:
			isFound = isFound || len(node.Results) > 0 && isKept(node.Results[0])
		}
		return !isFound
	})
	return isFound
}
