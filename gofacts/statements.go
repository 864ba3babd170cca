package gofacts

import (
	"go/ast"
	"go/token"
)

func (l *lowering) statement(s ast.Stmt) {
	switch s := s.(type) {
	case *ast.BlockStmt:
		for _, inner := range s.List {
			l.statement(inner)
		}
	case *ast.ExprStmt:
		l.evaluate(s.X)
	case *ast.IncDecStmt:
		l.write(l.locate(s.X), Update, s.X)
	case *ast.AssignStmt:
		use := Update
		if s.Tok == token.ASSIGN || s.Tok == token.DEFINE {
			use = Write
		}
		l.evaluate(s.Rhs...)
		targets := make([]*place, len(s.Lhs))
		for i, target := range s.Lhs {
			targets[i] = l.locate(target)
		}
		for i, target := range s.Lhs {
			l.write(targets[i], use, target)
		}
	case *ast.ReturnStmt:
		l.evaluate(s.Results...)
	default:
		l.isUnsupported = true
	}
}
