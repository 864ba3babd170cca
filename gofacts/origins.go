package gofacts

import (
	"fmt"
	"go/ast"
	"go/token"
	"go/types"
	"slices"
)

// evaluateOriginal evaluates a value that may be copied, and says which variable it's in, if any.
func (l *lowering) evaluateOriginal(e ast.Expr) *Link {
	p := l.locate(e)
	if p == nil {
		return nil
	}
	l.read(p, e)
	return &Link{p.variable.index, p.path, l.current}
}

// evaluateCollection does the same for what a loop ranges over. The elements of `t.Tires[:]` and of
// `&t.Tires` are in t, as those of `t.Tires` are. It's nil for any other slice, and for a map.
func (l *lowering) evaluateCollection(e ast.Expr) *Link {
	whole := e
	part, isPart := ast.Unparen(e).(*ast.SliceExpr)
	if isPart {
		whole = part.X
	}
	t, isPointer := withoutPointer(l.typeOf(whole))
	if !is[*types.Array](t) {
		l.evaluate(e)
		return nil
	}
	if !isPart && !isPointer {
		return l.evaluateOriginal(e)
	}

	if isPart {
		l.evaluate(part.Low, part.High, part.Max)
	}
	locate := l.locate
	if isPointer {
		locate = l.locatePointee
	}
	array := locate(whole)
	if array == nil {
		return nil
	}
	l.expose(array, e)
	return &Link{array.variable.index, array.path, l.current}
}

// originOf says where the original is if assigning e makes a copy. It's nil for a fresh value.
// If e gives several values, the number says which.
func (l *lowering) originOf(e ast.Expr, number int, target ast.Expr, link *Link) *Origin {
	e = ast.Unparen(e)
	_, isElement := e.(*ast.IndexExpr)
	origin := &Origin{IsRepeatable: l.isRepeatable(e, target), IsElement: isElement, TakenFrom: link}
	assertion, isAssertion := e.(*ast.TypeAssertExpr)
	call, result := l.resultBehind(e, number)
	switch known := l.info.Types[e]; {
	case known.Addressable():
		origin.Holder, origin.Original = Memory, codeOf(e)
		l.sources[origin] = source{code: e, evaluated: l.now(), shared: l.shared}
	case known.Assignable():
		origin.Holder, origin.Original = Map, codeOf(e)
	case isAssertion:
		origin.Holder, origin.Original = Interface, types.ExprString(assertion.X)
	case l.isKept(e):
		origin.Holder, origin.Original = Elsewhere, types.ExprString(e)
	case result != nil && l.kept[result.Pos()]:
		origin.Holder, origin.Original = Getter, types.ExprString(call.Fun)
	default:
		return nil
	}
	origin.Destination = l.copyDestination(e, target)
	return origin
}

// isKept reports whether e is a value that's kept somewhere, or a part of one.
func (u *unit) isKept(e ast.Expr) bool {
	if u.info.Types[e].Assignable() {
		return true
	}
	switch e := e.(type) {
	case *ast.ParenExpr:
		return u.isKept(e.X)
	case *ast.SelectorExpr:
		return u.isKept(e.X)
	case *ast.IndexExpr:
		return u.isKept(e.X)
	case *ast.UnaryExpr:
		return e.Op == token.ARROW
	case *ast.TypeAssertExpr:
		return true
	}
	return false
}

// isRepeatable reports whether a repair can spell e out a second time, without repeating an effect,
// getting new storage or meeting a name that the copy has taken over.
func (l *lowering) isRepeatable(e, target ast.Expr) bool {
	if name, ok := target.(*ast.Ident); ok && mentions(e, name.Name) {
		return false
	}
	isRepeatable := true
	ast.Inspect(e, func(node ast.Node) bool {
		switch node := node.(type) {
		case *ast.CallExpr:
			if !l.info.Types[node.Fun].IsType() && l.builtinName(node) != "len" {
				isRepeatable = false
			}
		case *ast.UnaryExpr:
			_, isOfLiteral := ast.Unparen(node.X).(*ast.CompositeLit)
			if node.Op == token.ARROW || node.Op == token.AND && isOfLiteral {
				isRepeatable = false
			}
		case *ast.CompositeLit:
			if !hasParts(l.typeOf(node)) {
				isRepeatable = false
			}
		}
		return isRepeatable
	})
	return isRepeatable
}

// loopOrigins describes what a range statement copies into its first and second variables.
func (l *lowering) loopOrigins(s *ast.RangeStmt, link *Link) (first, second *Origin) {
	collection := ast.Unparen(s.X)
	yielded := &Origin{Holder: Elsewhere, Loop: &Loop{Collection: types.ExprString(collection)}}
	if l.isLibraryIterator(collection) {
		yielded.Holder = Library
	}
	if isBlank(s.Value) {
		return yielded, nil
	}

	element := &Origin{Holder: Memory, IsRepeatable: l.isRepeatable(collection, s.Value), IsElement: true}
	outOfReach := &Origin{Holder: Elsewhere, Loop: yielded.Loop, IsElement: true}
	keyNames := []string{"i", "j", "k"}
	switch coreType(l.typeOf(collection)).(type) {
	case *types.Slice, *types.Pointer:
	case *types.Array:
		if !l.info.Types[collection].Addressable() {
			return yielded, outOfReach
		}
	case *types.Map:
		element.Holder, keyNames = Map, []string{"key"}
	default:
		return yielded, yielded
	}
	if _, isLiteral := collection.(*ast.CompositeLit); isLiteral {
		return yielded, outOfReach
	}

	if link != nil {
		path := append(slices.Clip(link.Path), Step{Kind: ArrayElement})
		element.TakenFrom = &Link{link.Variable, path, link.Node}
	}
	l.sources[element] = source{code: collection, isRanged: true, evaluated: l.now(), shared: l.shared}
	key := l.keyName(s, keyNames)
	element.Loop = &Loop{Collection: codeOf(collection), Key: key, IsArray: is[*types.Array](coreType(l.typeOf(collection)))}
	element.Destination = l.elementDestination(s, key)
	switch collection.(type) {
	case *ast.StarExpr, *ast.UnaryExpr:
		collection = &ast.ParenExpr{X: collection}
	}
	element.Original = fmt.Sprintf("%s[%s]", codeOf(collection), key)
	return yielded, element
}

// keyName is the loop's own name for its index or key, or else one that's free to be used.
func (l *lowering) keyName(s *ast.RangeStmt, choices []string) string {
	if name, ok := s.Key.(*ast.Ident); ok && !isBlank(name) {
		return name.Name
	}
	for n := 0; ; n++ {
		name := fmt.Sprint(choices[0], n+1)
		if n < len(choices) {
			name = choices[n]
		}
		isTaken := slices.ContainsFunc(l.body.enclosing, func(around breakable) bool { return around.key == name })
		if !isTaken && !mentions(s, name) {
			return name
		}
	}
}

// mentions reports whether code has the name, other than after a dot.
func mentions(code ast.Node, name string) bool {
	isFound := false
	eachName(code, func(other *ast.Ident) { isFound = isFound || other.Name == name })
	return isFound
}

// eachName visits the names in some code, other than those after a dot.
func eachName(code ast.Node, visit func(*ast.Ident)) {
	ast.Inspect(code, func(node ast.Node) bool {
		switch node := node.(type) {
		case *ast.Ident:
			visit(node)
		case *ast.SelectorExpr:
			eachName(node.X, visit)
			return false
		}
		return true
	})
}
