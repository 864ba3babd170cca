package gofacts

import (
	"go/ast"
	"go/token"
	"go/types"
	"math"
	"sort"
)

// destinationOf describes the store `original = target`. It's nil unless target is a variable.
func (l *lowering) destinationOf(original, target ast.Expr) *Destination {
	variable, ok := ast.Unparen(target).(*ast.Ident)
	if !ok {
		return nil
	}
	destination := &Destination{Variable: l.spell(variable)}
	eachName(original, func(name *ast.Ident) { destination.Names = append(destination.Names, l.spell(name)) })
	return destination
}

// elementDestination describes the store of a loop's second variable under `key`. If the loop has no
// such name, the repair declares it.
func (l *lowering) elementDestination(s *ast.RangeStmt, key string) *Destination {
	destination := l.destinationOf(s.X, s.Value)
	if destination == nil {
		return nil
	}
	name := Name{key, Span{int(s.Body.Pos()), int(s.Body.End())}, int(s.Body.Pos())}
	if own, ok := s.Key.(*ast.Ident); ok && own.Name == key {
		name = l.spell(own)
	}
	l.spelled[key] = true
	destination.Key = &name
	return destination
}

// spell notes that a store would use a name.
func (l *lowering) spell(name *ast.Ident) Name {
	l.spelled[name.Name] = true
	return l.nameOf(name.Name, l.info.ObjectOf(name))
}

func (u *unit) nameOf(text string, object types.Object) Name {
	if !u.isLocal(object) {
		return Name{Text: text, Block: Span{0, math.MaxInt}}
	}
	// The type checker only tells where a name's scope starts by finding it or not.
	block := object.Parent()
	start := sort.Search(int(block.End()), func(at int) bool {
		_, found := block.LookupParent(text, token.Pos(at))
		return at >= int(block.Pos()) && found == object
	})
	return Name{text, Span{int(block.Pos()), int(block.End())}, start}
}

// isLocal reports whether an object is declared in a block of a function. A label isn't.
func (u *unit) isLocal(object types.Object) bool {
	switch object.(type) {
	case *types.Var, *types.Const, *types.TypeName:
		return object.Pkg() == u.types && object.Parent() != nil && object.Parent() != u.types.Scope()
	}
	return false
}

// spelledNames finds the local names that could hide one that a store uses.
func (l *lowering) spelledNames(declaration ast.Decl) []Name {
	if len(l.spelled) == 0 {
		return nil
	}
	var names []Name
	ast.Inspect(declaration, func(node ast.Node) bool {
		var object types.Object
		switch node := node.(type) {
		case *ast.Ident:
			object = l.info.Defs[node]
		case *ast.CaseClause:
			object = l.info.Implicits[node]
		}
		if l.isLocal(object) && l.spelled[object.Name()] {
			names = append(names, l.nameOf(object.Name(), object))
		}
		return true
	})
	return names
}
