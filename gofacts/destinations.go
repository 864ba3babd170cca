package gofacts

import (
	"go/ast"
	"go/token"
	"go/types"
	"math"
	"sort"
)

// destinationOf describes a store of target, given the place that a tracer finds for `original`. It's
// nil unless target is a variable.
func (l *lowering) destinationOf(original, target ast.Expr, trace func(*tracer) *place) *Destination {
	variable, ok := ast.Unparen(target).(*ast.Ident)
	if !ok {
		return nil
	}
	destination := &Destination{Variable: l.spell(variable), PickedAt: l.current}
	eachName(original, func(name *ast.Ident) {
		// No name can hide a field's, as in `Spot{x: x}`.
		if field, ok := l.info.Uses[name].(*types.Var); !ok || !field.IsField() {
			destination.Names = append(destination.Names, l.spell(name))
		}
	})

	t := &tracer{unit: l.unit}
	if found := trace(t); found != nil {
		described := l.describePlace(found)
		destination.Place = &described
	}
	for _, index := range t.indexes {
		destination.Indexes = append(destination.Indexes, l.describePlace(index))
	}
	return destination
}

// copyDestination describes the store `original = target`.
func (l *lowering) copyDestination(original, target ast.Expr) *Destination {
	return l.destinationOf(original, target, func(t *tracer) *place { return t.trace(original) })
}

// elementDestination describes the store of a loop's second variable under `key`. If the loop has no
// such name, the repair declares it.
func (l *lowering) elementDestination(s *ast.RangeStmt, key string) *Destination {
	destination := l.destinationOf(s.X, s.Value, func(t *tracer) *place { return t.element(s.X, nil) })
	if destination == nil {
		return nil
	}
	name := Name{key, Span{int(s.Body.Pos()), int(s.Body.End())}, int(s.Body.Pos())}
	if own, ok := s.Key.(*ast.Ident); ok && own.Name == key {
		name = l.spell(own)
	}
	l.spelled[key] = true
	destination.Key = &name
	return destination
}

// spell notes that a store would use a name.
func (l *lowering) spell(name *ast.Ident) Name {
	l.spelled[name.Name] = true
	return l.nameOf(name.Name, l.info.ObjectOf(name))
}

func (u *unit) nameOf(text string, object types.Object) Name {
	if !u.isLocal(object) {
		return Name{Text: text, Block: Span{0, math.MaxInt}}
	}
	// The type checker only tells where a name's scope starts by finding it or not.
	block := object.Parent()
	start := sort.Search(int(block.End()), func(at int) bool {
		_, found := block.LookupParent(text, token.Pos(at))
		return at >= int(block.Pos()) && found == object
	})
	return Name{text, Span{int(block.Pos()), int(block.End())}, start}
}

// isLocal reports whether an object is declared in a block of a function. A label isn't.
func (u *unit) isLocal(object types.Object) bool {
	switch object.(type) {
	case *types.Var, *types.Const, *types.TypeName:
		return object.Pkg() == u.types && object.Parent() != nil && object.Parent() != u.types.Scope()
	}
	return false
}

// spelledNames finds the local names that could hide one that a store uses.
func (l *lowering) spelledNames(declaration ast.Decl) []Name {
	if len(l.spelled) == 0 {
		return nil
	}
	var names []Name
	ast.Inspect(declaration, func(node ast.Node) bool {
		var object types.Object
		switch node := node.(type) {
		case *ast.Ident:
			object = l.info.Defs[node]
		case *ast.CaseClause:
			object = l.info.Implicits[node]
		}
		if l.isLocal(object) && l.spelled[object.Name()] {
			names = append(names, l.nameOf(object.Name(), object))
		}
		return true
	})
	return names
}

func (u *unit) describePlace(p *place) Place {
	return Place{u.nameOf(p.root.Name(), p.root), p.path}
}

// A mutation is kept for every assignment, since a store that it moves may come later in the source.
type mutation struct {
	node   int
	target *place
	change Change
	stored types.Object // may be nil
}

// noteMutation takes the tracked variable that's the whole of the new value, or else nil.
func (l *lowering) noteMutation(target *place, change Change, stored types.Object) {
	if target != nil {
		l.mutations = append(l.mutations, mutation{l.current, target, change, stored})
	}
}

func (l *lowering) noteFields(list *ast.FieldList, change Change) {
	if list == nil {
		return
	}
	for _, field := range list.List {
		for _, name := range field.Names {
			l.noteMutation(l.placeOf(name), change, nil)
		}
	}
}

func (l *lowering) spelledMutations() []Mutation {
	var mutations []Mutation
	for _, m := range l.mutations {
		if l.spelled[m.target.root.Name()] {
			mutations = append(mutations, l.describeMutation(m))
		}
	}
	return mutations
}

func (u *unit) describeMutation(m mutation) Mutation {
	described := Mutation{Node: m.node, Place: u.describePlace(m.target), Change: m.change}
	for _, s := range m.target.subscripts {
		described.Subscripts = append(described.Subscripts, Subscript{s.depth, u.nameOf(s.name.Name(), s.name)})
	}
	if m.stored != nil {
		name := u.nameOf(m.stored.Name(), m.stored)
		described.Stored = &name
	}
	return described
}
