package gofacts

import (
	"go/ast"
	"go/token"
	"go/types"
)

// A relianceSearch finds the code that only compiles because some method has a value receiver.
type relianceSearch struct {
	*unit
	file  *ast.File
	found []Reliance
}

func (u *unit) reliances(files []*ast.File) []Reliance {
	s := &relianceSearch{unit: u}
	for _, file := range files {
		s.file = file
		s.search(file, nil)
	}
	return s.found
}

// search takes the type of the function that the code is in, for its return statements.
func (s *relianceSearch) search(code ast.Node, function types.Type) {
	ast.Inspect(code, func(node ast.Node) bool {
		switch node := node.(type) {
		case *ast.FuncDecl:
			s.search(node.Type, nil)
			if node.Body != nil {
				s.search(node.Body, s.typeOf(node.Name))
			}
			return false
		case *ast.FuncLit:
			s.search(node.Type, nil)
			s.search(node.Body, s.typeOf(node))
			return false
		case *ast.ReturnStmt:
			if signature, ok := function.(*types.Signature); ok {
				s.assignEach(node.Results, func(i int) types.Type { return signature.Results().At(i).Type() })
			}
		case *ast.AssignStmt:
			s.assignEach(node.Rhs, func(i int) types.Type { return s.typeOf(node.Lhs[i]) })
		case *ast.ValueSpec:
			s.assignEach(node.Values, func(i int) types.Type { return s.typeOf(node.Names[i]) })
		case *ast.RangeStmt:
			s.rangeStatement(node)
		case *ast.SendStmt:
			if channel, ok := coreType(s.typeOf(node.Chan)).(*types.Chan); ok {
				s.assign(node.Value, channel.Elem())
			}
		case *ast.IndexExpr:
			if table, ok := coreType(s.typeOf(node.X)).(*types.Map); ok {
				s.assign(node.Index, table.Key())
			}
		case *ast.CallExpr:
			s.call(node)
		case *ast.CompositeLit:
			s.literal(node)
		case *ast.BinaryExpr:
			s.compare(node.X, node.Y)
		case *ast.SwitchStmt:
			for _, value := range caseValues(node.Body) {
				if node.Tag != nil {
					s.compare(node.Tag, value)
				}
			}
		case *ast.TypeAssertExpr:
			if node.Type != nil {
				s.note(Assertion, node.Type, s.typeOf(node.Type), s.typeOf(node.X))
			}
		case *ast.TypeSwitchStmt:
			for _, asserted := range caseValues(node.Body) {
				s.note(Assertion, asserted, s.typeOf(asserted), s.typeOf(switchedValue(node)))
			}
		case *ast.Ident:
			s.instance(node)
		case *ast.SelectorExpr:
			s.selection(node)
		}
		return true
	})
}

func caseValues(block *ast.BlockStmt) []ast.Expr {
	var values []ast.Expr
	for _, clause := range block.List {
		values = append(values, clause.(*ast.CaseClause).List...)
	}
	return values
}

// note records that a value of one type has to implement another, if that's an interface.
func (s *relianceSearch) note(kind RelianceKind, at ast.Expr, from, to types.Type) {
	required, isInterface := to.Underlying().(*types.Interface)
	if _, isParameter := types.Unalias(to).(*types.TypeParam); !isInterface || isParameter {
		return
	}
	var methods []Position
	for i := range required.NumMethods() {
		methods = append(methods, s.valueMethod(from, required.Method(i))...)
	}
	s.add(kind, at, from, to, methods)
}

func (s *relianceSearch) add(kind RelianceKind, at ast.Expr, from, to types.Type, methods []Position) {
	if len(methods) > 0 {
		s.found = append(s.found, Reliance{
			s.position(at.Pos()), kind, types.ExprString(at), s.typeName(from, s.file), s.typeName(to, s.file), methods,
		})
	}
}

// valueMethod returns t's method of the same name as wanted, if t would lose it with a pointer
// receiver. It wouldn't if it got the method from an embedded pointer.
func (s *relianceSearch) valueMethod(t types.Type, wanted types.Object) []Position {
	if !hasParts(t) {
		return nil
	}
	found, _, isThroughPointer := types.LookupFieldOrMethod(t, false, wanted.Pkg(), wanted.Name())
	if method, ok := found.(*types.Func); ok && !isThroughPointer {
		return []Position{s.position(method.Origin().Pos())}
	}
	return nil
}

func (s *relianceSearch) assign(value ast.Expr, to types.Type) {
	s.note(Assignment, value, s.typeOf(value), to)
}

// assignEach also handles one value that stands for several, as a call may.
func (s *relianceSearch) assignEach(values []ast.Expr, target func(int) types.Type) {
	for i, value := range values {
		if several, ok := s.typeOf(value).(*types.Tuple); ok {
			for j := range several.Len() {
				s.note(Assignment, value, several.At(j).Type(), target(j))
			}
		} else {
			s.assign(value, target(i))
		}
	}
}

func (s *relianceSearch) compare(a, b ast.Expr) {
	s.note(Comparison, a, s.typeOf(a), s.typeOf(b))
	s.note(Comparison, b, s.typeOf(b), s.typeOf(a))
}

func (s *relianceSearch) call(e *ast.CallExpr) {
	if s.info.Types[e.Fun].IsType() {
		s.assign(e.Args[0], s.typeOf(e.Fun))
		return
	}
	signature, ok := coreType(s.typeOf(e.Fun)).(*types.Signature)
	if !ok {
		return
	}
	last := signature.Params().Len() - 1
	s.assignEach(e.Args, func(i int) types.Type {
		parameter := signature.Params().At(min(i, last)).Type()
		if rest, ok := parameter.(*types.Slice); ok && i >= last && signature.Variadic() && !e.Ellipsis.IsValid() {
			return rest.Elem()
		}
		return parameter
	})
}

func (s *relianceSearch) literal(e *ast.CompositeLit) {
	t, _ := withoutPointer(coreType(s.typeOf(e))) // The & may be left out inside another literal.
	for i, value := range e.Elts {
		var key ast.Expr
		if pair, ok := value.(*ast.KeyValueExpr); ok {
			key, value = pair.Key, pair.Value
		}
		switch t := coreType(t).(type) {
		case *types.Struct:
			if key != nil {
				s.assign(value, s.typeOf(key))
			} else {
				s.assign(value, t.Field(i).Type())
			}
		case *types.Map:
			s.assign(key, t.Key())
			s.assign(value, t.Elem())
		case *types.Slice:
			s.assign(value, t.Elem())
		case *types.Array:
			s.assign(value, t.Elem())
		}
	}
}

func (s *relianceSearch) rangeStatement(loop *ast.RangeStmt) {
	if loop.Tok != token.ASSIGN {
		return
	}
	targets := []ast.Expr{loop.Key, loop.Value}
	for i, yielded := range yieldedTypes(s.typeOf(loop.X)) {
		if targets[i] != nil {
			s.note(Assignment, loop.X, yielded, s.typeOf(targets[i]))
		}
	}
}

func yieldedTypes(collection types.Type) []types.Type {
	collection, _ = withoutPointer(coreType(collection))
	switch t := coreType(collection).(type) {
	case *types.Slice:
		return []types.Type{types.Typ[types.Int], t.Elem()}
	case *types.Array:
		return []types.Type{types.Typ[types.Int], t.Elem()}
	case *types.Map:
		return []types.Type{t.Key(), t.Elem()}
	case *types.Chan:
		return []types.Type{t.Elem()}
	case *types.Signature:
		var yielded []types.Type
		if yield, ok := coreType(t.Params().At(0).Type()).(*types.Signature); ok {
			for i := range yield.Params().Len() {
				yielded = append(yielded, yield.Params().At(i).Type())
			}
		}
		return yielded
	}
	return nil
}

func (s *relianceSearch) instance(name *ast.Ident) {
	instance, ok := s.info.Instances[name]
	if !ok {
		return
	}
	if generic, ok := s.info.Uses[name].Type().(interface{ TypeParams() *types.TypeParamList }); ok {
		for i := range min(generic.TypeParams().Len(), instance.TypeArgs.Len()) {
			s.note(TypeArgument, name, instance.TypeArgs.At(i), generic.TypeParams().At(i).Constraint())
		}
	}
}

// selection finds uses such as `byName[name].Drive()` and `Truck.Drive`.
func (s *relianceSearch) selection(e *ast.SelectorExpr) {
	selection := s.info.Selections[e]
	if selection != nil && selection.Kind() != types.FieldVal && !s.info.Types[e.X].Addressable() {
		s.add(NoAddress, e, selection.Recv(), selection.Recv(), s.valueMethod(selection.Recv(), selection.Obj()))
	}
}
