package gofacts

import (
	"go/ast"
	"go/token"
	"go/types"
)

func (l *lowering) declaration(declaration *ast.GenDecl) {
	for _, spec := range declaration.Specs {
		if spec, ok := spec.(*ast.ValueSpec); ok {
			l.evaluate(spec.Values...)
		}
	}
}

func (l *lowering) assignment(s *ast.AssignStmt) {
	isUpdate := s.Tok != token.ASSIGN && s.Tok != token.DEFINE
	if len(s.Lhs) == 1 && l.markCarried(s.Rhs[0], types.ExprString(s.Lhs[0])) {
		isUpdate = true
	}
	l.evaluate(s.Rhs...)
	if isUpdate {
		l.write(l.locate(s.Lhs[0]), Update, s.Lhs[0])
	} else {
		l.store(s.Lhs)
	}
}

// markCarried looks for the target of an assignment in a value such as `max(t.Fuel-1, 0)`, where all
// that's done with the old value is to make the new one. It reports whether it found any.
func (l *lowering) markCarried(value ast.Expr, target string) bool {
	var operands []ast.Expr
	switch e := value.(type) {
	case *ast.SelectorExpr, *ast.IndexExpr, *ast.StarExpr:
		if types.ExprString(e) == target {
			l.carried[e] = true
			return true
		}
	case *ast.ParenExpr:
		operands = []ast.Expr{e.X}
	case *ast.BinaryExpr:
		if e.Op != token.LAND && e.Op != token.LOR { // These decide whether other code runs.
			operands = []ast.Expr{e.X, e.Y}
		}
	case *ast.CallExpr:
		switch l.builtinName(e) {
		case "min", "max":
			operands = e.Args
		case "append":
			operands = e.Args[:1]
		}
	}

	isFound := false
	for _, operand := range operands {
		isFound = l.markCarried(operand, target) || isFound
	}
	return isFound
}

// store finds all of its targets before it writes to any, as Go does. A target may be nil.
func (l *lowering) store(targets []ast.Expr) {
	places := make([]*place, len(targets))
	for i, target := range targets {
		if !isBlank(target) {
			places[i] = l.locate(target)
		}
	}
	for i, target := range targets {
		l.write(places[i], Write, target)
	}
}

func isBlank(e ast.Expr) bool {
	name, isName := e.(*ast.Ident)
	return e == nil || isName && name.Name == "_"
}
