package gofacts

import (
	"go/ast"
	"go/token"
	"go/types"
	"slices"
)

// A body is the code of one function, apart from the function literals inside it.
type body struct {
	labels    map[string]int // the node at each label
	enclosing []breakable    // innermost last
	writes    []eventIndex   // those whose statement hasn't ended yet
	firstNode int            // of the statement that has begun, or of the right side of its && or ||
	outside   []Nodes        // that statement's earlier nodes, apart from the left sides
	isCramped bool           // No statement could follow that one.
	results   *ast.FieldList
	literal   *ast.FuncLit // nil for a declaration's own body
}

type eventIndex struct {
	variable *variable
	index    int
	isPutOff bool
}

func newBody(literal *ast.FuncLit) *body {
	return &body{labels: map[string]int{}, literal: literal}
}

// has takes a position in the same declaration. Inner function literals count too.
func (b *body) has(at token.Pos) bool {
	return b.literal == nil || b.literal.Pos() <= at && at < b.literal.End()
}

// A breakable is a statement that break can leave.
type breakable struct {
	label  string
	done   int
	next   int // where continue goes in a loop, or fallthrough in a switch
	isLoop bool
	key    string // the name that a repair would give to a loop's index
}

func (l *lowering) statements(list ...ast.Stmt) {
	for _, s := range list {
		l.statement(s, "")
	}
}

// statement takes a nil s for a part that's left out.
func (l *lowering) statement(s ast.Stmt, label string) {
	switch s := s.(type) {
	case nil:
		return
	case *ast.BlockStmt:
		l.statements(s.List...)
	case *ast.ExprStmt:
		l.setTiming(s.X, timing{areResultsDropped: true})
		l.evaluate(s.X)
		if l.builtinName(s.X) == "panic" {
			l.stop()
		}
	case *ast.SendStmt:
		l.evaluate(s.Chan, s.Value)
	case *ast.IncDecStmt:
		l.update(s.X, Revision)
	case *ast.AssignStmt:
		l.assignment(s)
	case *ast.DeclStmt:
		l.declaration(s.Decl.(*ast.GenDecl))
	case *ast.GoStmt:
		l.delayedCall(s, s.Call)
	case *ast.DeferStmt:
		l.delayedCall(s, s.Call)
	case *ast.ReturnStmt:
		l.evaluate(s.Results...)
		l.endCramped(s.Pos(), s.End())
		if len(s.Results) > 0 {
			l.flowTo(l.newNode())
			l.noteFields(l.body.results, Replacement)
		}
		l.stop()
	case *ast.LabeledStmt:
		l.flowTo(l.labelNode(s.Label.Name))
		l.statement(s.Stmt, s.Label.Name)
	case *ast.BranchStmt:
		l.flowTo(l.jumpNode(s))
		l.stop()
	case *ast.IfStmt:
		l.ifStatement(s)
	case *ast.ForStmt:
		l.forStatement(s, label)
	case *ast.RangeStmt:
		l.rangeStatement(s, label)
	case *ast.SwitchStmt:
		l.headStatement(s.Init)
		l.header(s.Tag)
		l.cases(s.Body, label, nil)
	case *ast.TypeSwitchStmt:
		l.headStatement(s.Init)
		value := switchedValue(s)
		l.header(value)
		l.cases(s.Body, label, &Origin{Holder: Interface, Original: types.ExprString(value)})
	case *ast.SelectStmt:
		l.selectStatement(s, label)
	}
	l.endStatement(s.Pos(), s.End())
}

// cramped lowers code that no store can follow. A closure in it has a body of its own.
func (l *lowering) cramped(lower func()) {
	l.body.isCramped = true
	lower()
	l.body.isCramped = false
}

func (l *lowering) headStatement(s ast.Stmt) {
	l.cramped(func() { l.statements(s) })
}

// header evaluates conditions and the like, each as if it were a statement.
func (l *lowering) header(expressions ...ast.Expr) {
	for _, e := range expressions {
		if e != nil {
			l.evaluate(e)
			l.endCramped(e.Pos(), e.End())
		}
	}
}

func (l *lowering) endCramped(from, to token.Pos) {
	l.cramped(func() { l.endStatement(from, to) })
}

// The statement ends in a side branch, since its call may run at any later time, as a closure may.
func (l *lowering) delayedCall(s ast.Stmt, call *ast.CallExpr) {
	_, isGoroutine := s.(*ast.GoStmt)
	l.setTiming(call, timing{areResultsDropped: true, isDelayed: true, isGoroutine: isGoroutine})
	l.evaluate(call)
	l.sideBranch(false, func() {
		l.assignElements(call)
		l.endStatement(s.Pos(), s.End())
	})
}

// stop ends the current path. What follows is only reached by a jump.
func (l *lowering) stop() {
	l.current = l.newNode()
}

func (l *lowering) labelNode(name string) int {
	if _, ok := l.body.labels[name]; !ok {
		l.body.labels[name] = l.newNode()
	}
	return l.body.labels[name]
}

// jumpNode is the node that a jump goes to.
func (l *lowering) jumpNode(jump *ast.BranchStmt) int {
	if jump.Tok == token.GOTO {
		return l.labelNode(jump.Label.Name)
	}
	for _, around := range slices.Backward(l.body.enclosing) {
		switch {
		case jump.Label != nil && jump.Label.Name != around.label:
		case jump.Tok == token.BREAK:
			return around.done
		case jump.Tok == token.FALLTHROUGH || around.isLoop:
			return around.next
		}
	}
	panic("the type checker accepted a jump that has nowhere to go")
}

func (l *lowering) inside(around breakable, list ...ast.Stmt) {
	l.body.enclosing = append(l.body.enclosing, around)
	l.statements(list...)
	l.body.enclosing = l.body.enclosing[:len(l.body.enclosing)-1]
}

func (l *lowering) ifStatement(s *ast.IfStmt) {
	l.headStatement(s.Init)
	l.header(s.Cond)
	fork, done := l.current, l.newNode()
	for _, branch := range []ast.Stmt{s.Body, s.Else} {
		l.current = fork
		l.statements(branch)
		l.flowTo(done)
	}
}

func (l *lowering) forStatement(s *ast.ForStmt, label string) {
	l.headStatement(s.Init)
	outer := l.shared
	if init, ok := s.Init.(*ast.AssignStmt); ok {
		l.shareVariables(init.Tok, init.Lhs...)
	}
	head := l.newNode()
	loop := breakable{label: label, done: l.newNode(), next: l.newNode(), isLoop: true}
	l.flowTo(head)
	if s.Cond != nil {
		l.header(s.Cond)
		l.mayFlowTo(loop.done)
	}
	l.inside(loop, s.Body)
	l.flowTo(loop.next)
	if init, ok := s.Init.(*ast.AssignStmt); ok && init.Tok == token.DEFINE && !l.isOld {
		for _, name := range init.Lhs {
			l.noteMutation(l.placeOf(name), Renewal, nil)
		}
	}
	l.headStatement(s.Post)
	l.flowTo(head)
	l.current, l.shared = loop.done, outer
}

func (l *lowering) rangeStatement(s *ast.RangeStmt, label string) {
	var link *Link
	if is[*types.Array](l.typeOf(s.X)) && isBlank(s.Value) {
		l.locate(s.X) // Only its length is used.
	} else {
		link = l.evaluateCollection(s.X)
	}
	l.endCramped(s.X.Pos(), s.X.End())
	first, second := l.loopOrigins(s, link)
	loop := breakable{label: label, done: l.newNode(), next: l.newNode(), isLoop: true}
	l.flowTo(loop.next)
	l.mayFlowTo(loop.done)
	if second != nil {
		loop.key = second.Loop.Key
	}
	declared := len(l.variables)
	l.assign(
		assigned{target: s.Key, origin: first, isSharedByRounds: l.isOld},
		assigned{target: s.Value, origin: second, isSharedByRounds: l.isOld},
	)
	l.endCramped(s.Body.Lbrace, s.Body.Lbrace+1)
	if s.Tok == token.DEFINE {
		for _, v := range l.variables[declared:] {
			v.standsIn = true
		}
	}
	outer := l.shared
	l.shareVariables(s.Tok, s.Key, s.Value)
	l.inside(loop, s.Body)
	l.flowTo(loop.next)
	l.current, l.shared = loop.done, outer
}

// cases evaluates every case before any is chosen. That may add reads, and never hides one.
// A type switch gives the origin of the variable that each of its clauses declares.
func (l *lowering) cases(block *ast.BlockStmt, label string, origin *Origin) {
	hasDefault := false
	for _, clause := range block.List {
		values := clause.(*ast.CaseClause).List
		hasDefault = hasDefault || values == nil
		l.header(values...)
	}
	fork, done := l.current, l.newNode()
	if !hasDefault {
		l.mayFlowTo(done)
	}

	start := l.newNode()
	for _, clause := range block.List {
		following := l.newNode()
		l.current = fork
		l.flowTo(start)
		if v := l.track(l.info.Implicits[clause]); v != nil {
			l.record(v, clause, Bind{origin})
		}
		l.noteMutation(wholePlace(l.info.Implicits[clause]), Declaration, nil)
		l.inside(breakable{label: label, done: done, next: following}, clause.(*ast.CaseClause).Body...)
		l.flowTo(done)
		start = following
	}
	l.current = done
}

func switchedValue(s *ast.TypeSwitchStmt) ast.Expr {
	if assignment, ok := s.Assign.(*ast.AssignStmt); ok {
		return ast.Unparen(assignment.Rhs[0]).(*ast.TypeAssertExpr).X
	}
	return ast.Unparen(s.Assign.(*ast.ExprStmt).X).(*ast.TypeAssertExpr).X
}

// A select evaluates all of its channels and sent values, whichever case it then chooses.
// Its cases count as its head.
func (l *lowering) selectStatement(s *ast.SelectStmt, label string) {
	received := make([][]assigned, len(s.Body.List))
	for i, clause := range s.Body.List {
		communication := clause.(*ast.CommClause).Comm
		if receive, ok := communication.(*ast.AssignStmt); ok {
			received[i] = l.evaluateFor(receive.Lhs, receive.Rhs)
			l.endCramped(receive.Pos(), receive.End())
		} else {
			l.headStatement(communication)
		}
	}

	fork, done := l.current, l.newNode()
	for i, clause := range s.Body.List {
		l.current = fork
		l.assign(received[i]...)
		l.endCramped(clause.Pos(), clause.(*ast.CommClause).Colon)
		l.inside(breakable{label: label, done: done}, clause.(*ast.CommClause).Body...)
		l.flowTo(done)
	}
	l.current = done
}
