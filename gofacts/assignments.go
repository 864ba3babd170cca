package gofacts

import (
	"go/ast"
	"go/token"
	"go/types"
	"slices"
)

// An assigned is what one side of an assignment gives to the other.
type assigned struct {
	target ast.Expr // may be nil
	value  ast.Expr // nil unless the target has a value of its own
	source ast.Expr // what gives it that value, or one of several; nil in a loop
	origin *Origin

	isSharedByRounds bool // A loop has the same variable each time, even if this declares it.
}

func (l *lowering) declaration(declaration *ast.GenDecl) {
	for _, spec := range declaration.Specs {
		if spec, ok := spec.(*ast.ValueSpec); ok {
			l.assign(l.evaluateFor(namesOf(spec), spec.Values)...)
		}
	}
}

func namesOf(spec *ast.ValueSpec) []ast.Expr {
	names := make([]ast.Expr, len(spec.Names))
	for i, name := range spec.Names {
		names[i] = name
	}
	return names
}

func (l *lowering) assignment(s *ast.AssignStmt) {
	isCarried := len(s.Lhs) == 1 && l.markCarried(s.Rhs[0], codeOf(s.Lhs[0]))
	if isCarried || s.Tok != token.ASSIGN && s.Tok != token.DEFINE {
		l.evaluate(s.Rhs...)
		l.update(s.Lhs[0], l.revision(s.Lhs[0], s.Rhs[0]))
	} else {
		l.assign(l.evaluateFor(s.Lhs, s.Rhs)...)
	}
}

func (l *lowering) update(target ast.Expr, change Change) {
	l.write(l.locate(target), Update, target)
	l.noteMutation(l.placeOf(target), change, nil)
}

// assignElements notes what a built-in function assigns in the collection that it's given.
func (l *lowering) assignElements(call *ast.CallExpr) {
	var key *int
	switch l.builtinName(call) {
	case "clear", "copy":
	case "delete":
		key = l.constantNumber(call.Args[len(call.Args)-1]) // One call may give both arguments.
	case "append":
		if _, isPart := ast.Unparen(call.Args[0]).(*ast.SliceExpr); !isPart {
			return
		}
	default:
		return
	}
	l.flowTo(l.newNode())
	l.noteMutation((&tracer{unit: l.unit}).element(call.Args[0], key), Replacement, nil)
}

// revision takes a value that's made from the target's old one.
func (u *unit) revision(target, value ast.Expr) Change {
	call, _ := ast.Unparen(value).(*ast.CallExpr)
	if u.builtinName(value) == "append" && codeOf(call.Args[0]) == codeOf(target) {
		return Extension
	}
	return Revision
}

// evaluateFor evaluates the values of an assignment. There may be fewer than there are targets, as
// in `t, ok := fleet[id]`.
func (l *lowering) evaluateFor(targets, values []ast.Expr) []assigned {
	if len(values) == 1 && !slices.ContainsFunc(targets, func(target ast.Expr) bool { return !isBlank(target) }) {
		l.setTiming(values[0], timing{areResultsDropped: true})
	}
	pairs := make([]assigned, len(targets))
	for i, target := range targets {
		value, number := valueFor(i, values)
		pairs[i].target, pairs[i].source = target, value
		if i >= len(values) {
			if value != nil && hasParts(l.typeOf(target)) {
				pairs[i].origin = l.originOf(value, number, target, nil)
			}
			continue
		}
		pairs[i].value = values[i]
		if declared := l.declaredBy(pairs[i]); declared != nil && is[*types.Pointer](declared.Type()) && is[*types.Pointer](l.typeOf(values[i])) {
			l.pointers[declared] = l.locateOwnPointee(values[i])
			continue
		}
		link := l.evaluateOriginal(values[i])
		if hasParts(l.typeOf(target)) {
			pairs[i].origin = l.originOf(values[i], 0, target, link)
		}
	}
	return pairs
}

// valueFor finds what gives the target with this index its value, and which of its values that is.
// It's nil if there are none.
func valueFor(index int, values []ast.Expr) (value ast.Expr, number int) {
	switch {
	case len(values) == 1:
		return values[0], index
	case index < len(values):
		return values[index], 0
	}
	return nil, 0
}

// markCarried looks for the target of an assignment in a value such as `max(t.Fuel-1, 0)`, where all
// that's done with the old value is to make the new one. It reports whether it found any.
func (l *lowering) markCarried(value ast.Expr, target string) bool {
	var operands []ast.Expr
	switch e := value.(type) {
	case *ast.SelectorExpr, *ast.IndexExpr, *ast.StarExpr:
		if codeOf(e) == target {
			l.carried[e] = true
			return true
		}
	case *ast.ParenExpr:
		operands = []ast.Expr{e.X}
	case *ast.BinaryExpr:
		if e.Op != token.LAND && e.Op != token.LOR { // These decide whether other code runs.
			operands = []ast.Expr{e.X, e.Y}
		}
	case *ast.CallExpr:
		switch l.builtinName(e) {
		case "min", "max":
			operands = e.Args
		case "append":
			operands = e.Args[:1]
		}
	}

	isFound := false
	for _, operand := range operands {
		isFound = l.markCarried(operand, target) || isFound
	}
	return isFound
}

// An assignmentKind says what an assignment does to its target.
type assignmentKind int

const (
	declaring    assignmentKind = iota
	reusing                     // A tracked variable is taken for another value, so its old one has ended.
	substituting                // All of a tracked variable is written, perhaps with another truck.
	revising                    // A name's new value is made from its old one, as in `t = t.Refueled()`.
	overwriting                 // any other write
)

// assign finds all of its targets before it writes to any, as Go does.
func (l *lowering) assign(pairs ...assigned) {
	evaluated := l.now()
	parts := make([]*trackedPart, len(pairs))
	for i, pair := range pairs {
		if !isBlank(pair.target) && l.declaredBy(pair) == nil {
			parts[i] = l.locate(pair.target)
		}
	}
	for i, pair := range pairs {
		if !isBlank(pair.target) {
			l.assignOne(pair, parts[i], l.storedBy(pair, pairs))
			l.noteReference(pair, evaluated)
			l.noteLibraryFunction(pair)
		}
	}
}

// assignOne adds the node at which a pair's target, which is at p, gets its value.
func (l *lowering) assignOne(pair assigned, p *trackedPart, stored types.Object) {
	kind := l.kindOf(pair, p)
	switch kind {
	case declaring:
		l.declareVariable(pair)
	case reusing:
		l.record(p.variable, pair.target, Bind{pair.origin})
	case substituting:
		l.write(p, Write, pair.target)
		l.noteSubstitution(p.variable, pair.target, stored)
	case revising, overwriting:
		l.write(p, Write, pair.target)
	}
	l.noteMutation(l.placeOf(pair.target), l.changeBy(pair, kind), stored)
}

func (l *lowering) kindOf(pair assigned, p *trackedPart) assignmentKind {
	if l.declaredBy(pair) != nil {
		return declaring
	}
	name, isName := ast.Unparen(pair.target).(*ast.Ident)
	isRevision := isName && pair.origin == nil && pair.value != nil && mentions(pair.value, name.Name)
	switch {
	case !isRevision && isReusedFor(l.tracked[l.info.Uses[name]], pair.value):
		return reusing
	case l.isSubstitution(p, pair.source):
		return substituting
	case isRevision:
		return revising
	}
	return overwriting
}

// isReusedFor takes a value that isn't made from the variable's old one, and a nil variable for a
// target that isn't one. A literal that replaces a copy is meant to change that.
func isReusedFor(v *variable, value ast.Expr) bool {
	_, isLiteral := value.(*ast.CompositeLit)
	return v != nil && !v.standsIn && !(isLiteral && v.isDeclaredAsCopy)
}

func (u *unit) changeBy(pair assigned, kind assignmentKind) Change {
	switch {
	case kind == declaring && !pair.isSharedByRounds:
		return Declaration
	case kind == revising:
		return u.revision(ast.Unparen(pair.target), pair.value)
	}
	return Replacement
}

// declaredBy is nil unless the pair declares its target.
func (u *unit) declaredBy(pair assigned) types.Object {
	name, _ := pair.target.(*ast.Ident)
	return u.info.Defs[name]
}

func (l *lowering) declareVariable(pair assigned) {
	if v := l.track(l.declaredBy(pair)); v != nil {
		v.isDeclaredAsCopy = pair.origin != nil
		l.record(v, pair.target, Bind{pair.origin})
	} else {
		l.flowTo(l.newNode()) // Its mutation still needs a node.
	}
}

// storedBy returns the tracked variable that's a pair's whole value. It's nil in a swap such as
// `t, all[0] = all[0], t`, since what's stored isn't what the variable then holds.
func (l *lowering) storedBy(pair assigned, statement []assigned) types.Object {
	v := l.localVariable(pair.value)
	if l.tracked[v] == nil || slices.ContainsFunc(statement, func(other assigned) bool { return l.localVariable(other.target) == v }) {
		return nil
	}
	return v
}

func isBlank(e ast.Expr) bool {
	name, isName := e.(*ast.Ident)
	return e == nil || isName && name.Name == "_"
}
