package gofacts

import (
	"go/ast"
	"go/token"
	"go/types"
	"slices"
)

// A lowering turns one function into a graph of nodes, with an event for each use of a variable.
type lowering struct {
	*unit
	file       *ast.File
	circle     *types.Func // the function's, in circles
	next       [][]int
	current    int // the node that ran last
	variables  []*variable
	tracked    map[types.Object]*variable
	pointers   map[types.Object]*trackedPart // what each pointer variable that's followed points to
	timings    map[*ast.CallExpr]timing
	carried    map[ast.Expr]bool // the reads that are part of an update
	body       *body
	spelled    map[string]bool // the names that some store would use
	mutations  []mutation
	closures   []Closure
	references map[*types.Var][]*reference
	sources    map[*Origin]source
	shared     []sharedVariable // of the loops around the code that's being lowered
	isOld      bool             // The rounds of a loop share its variables.

	libraryFunctions map[*types.Var]bool // the local variables that have been given one, or its result
}

type variable struct {
	Variable
	index  int
	owner  *body        // Any other body that uses the variable is a closure.
	object types.Object // nil unless it may be a copy

	// A receiver, a parameter or a loop's variable stands in for one original throughout, so
	// assigning to all of it is a write like any other.
	standsIn         bool
	isDeclaredAsCopy bool
}

// functions describes each function that has a variable to track. A function literal counts as
// part of the declaration that it's in.
func (u *unit) functions(files []*ast.File) []Function {
	var functions []Function
	for _, file := range files {
		for _, declaration := range file.Decls {
			l := u.newLowering(file)
			at := declaration.Pos()
			switch declaration := declaration.(type) {
			case *ast.GenDecl:
				l.initializers(declaration)
			case *ast.FuncDecl:
				at = declaration.Name.Pos()
				l.declaredFunction(declaration)
			}
			if len(l.variables) > 0 {
				functions = append(functions, l.finish(declaration, at))
			}
		}
	}
	return functions
}

func (u *unit) newLowering(file *ast.File) *lowering {
	return &lowering{
		unit:       u,
		file:       file,
		isOld:      u.oldFiles[file],
		next:       [][]int{nil},
		tracked:    map[types.Object]*variable{},
		pointers:   map[types.Object]*trackedPart{},
		timings:    map[*ast.CallExpr]timing{},
		body:       newBody(nil),
		carried:    map[ast.Expr]bool{},
		spelled:    map[string]bool{},
		references: map[*types.Var][]*reference{},
		sources:    map[*Origin]source{},

		libraryFunctions: map[*types.Var]bool{},
	}
}

// Any code may read a package's variables, so only the function literals in their values matter.
func (l *lowering) initializers(declaration *ast.GenDecl) {
	for _, spec := range declaration.Specs {
		if spec, ok := spec.(*ast.ValueSpec); ok {
			l.evaluate(spec.Values...)
		}
	}
}

func (l *lowering) function(name string, receiver *ast.FieldList, signature *ast.FuncType, code *ast.BlockStmt) {
	if code == nil {
		return
	}
	l.body.results, l.body.firstNode = signature.Results, len(l.next)
	l.noteFields(signature.Params, Declaration)
	l.noteFields(signature.Results, Declaration)
	l.parameters(receiver, Origin{Holder: Receiver, Original: name})
	l.parameters(signature.Params, Origin{Holder: Parameter, Original: name})
	l.statements(code)
}

// A closure is a side branch that never comes back. What it does to outer variables is delayed.
func (l *lowering) closure(literal *ast.FuncLit, isGoroutine bool) {
	outer := l.body
	l.body = newBody(literal)
	l.sideBranch(isGoroutine, func() { l.function("the function literal", nil, literal.Type, literal.Body) })
	l.body = outer
}

func (l *lowering) sideBranch(isGoroutine bool, lower func()) {
	fork := l.newNode()
	l.flowTo(fork)
	l.flowTo(l.newNode())
	lower()
	l.closures = append(l.closures, Closure{fork, len(l.next) - 1, isGoroutine})
	l.current = fork
}

func (l *lowering) finish(declaration ast.Decl, at token.Pos) Function {
	l.finishOrigins()
	function := Function{At: l.position(at), Next: l.next, Closures: l.closures}
	function.Names, function.Mutations = l.spelledNames(declaration), l.spelledMutations()
	for _, v := range l.variables {
		slices.Sort(v.WholeUses)
		v.WholeUses = slices.Compact(v.WholeUses)
		function.Variables = append(function.Variables, v.Variable)
	}
	return function
}

// Named results aren't tracked, since the caller reads them.
func (l *lowering) parameters(list *ast.FieldList, origin Origin) {
	if list == nil {
		return
	}
	for _, field := range list.List {
		for _, name := range field.Names {
			if v := l.track(l.info.Defs[name]); v != nil {
				v.standsIn = true
				l.record(v, name, Bind{&origin})
			}
		}
	}
}

// declaredFunction also says which variable stands for what a caller passes to each parameter. For a
// pointer that's what it points to, which may be the caller's copy.
func (l *lowering) declaredFunction(function *ast.FuncDecl) {
	var parameters []*types.Var
	if declared, ok := l.info.Defs[function.Name].(*types.Func); ok && function.Body != nil {
		l.circle, parameters = l.circles[declared], parametersOf(declared)
	}
	for number, parameter := range parameters {
		switch {
		case parameter == nil:
		case is[*types.Pointer](parameter.Type()):
			l.pointers[parameter] = &trackedPart{variable: l.addVariable(Variable{Name: parameter.Name(), Parameter: &number})}
		case isPlain(parameter) && (!hasParts(parameter.Type()) || parameter.Name() == "" || parameter.Name() == "_"):
			// It's never taken for a copy, so it's only tracked for what's read of it.
			v := l.addVariable(Variable{Name: parameter.Name()})
			l.tracked[parameter], v.standsIn = v, true
		}
	}
	l.function(function.Name.Name, function.Recv, function.Type, function.Body)
	for number, parameter := range parameters {
		if v := l.tracked[parameter]; v != nil {
			v.Parameter = &number
		}
	}
}

func (l *lowering) addVariable(described Variable) *variable {
	v := &variable{Variable: described, index: len(l.variables), owner: l.body}
	l.variables = append(l.variables, v)
	return v
}

// track starts to follow a variable that has just been declared, if it holds a struct or an array.
func (l *lowering) track(object types.Object) *variable {
	if object == nil || object.Name() == "_" || !hasParts(object.Type()) {
		return nil
	}
	v := l.addVariable(Variable{Name: object.Name(), TypeName: l.typeName(object.Type(), l.file)})
	l.tracked[object], v.object = v, object
	return v
}

// record adds a node that follows the current one.
func (l *lowering) record(v *variable, at ast.Node, action Action) {
	l.flowTo(l.newNode())
	position := l.position(at.Pos())
	v.Events = append(v.Events, Event{
		Node:      l.current,
		Line:      position.Line,
		Column:    position.Column,
		IsDelayed: v.owner != l.body,
		IsMarked:  l.markedLines[l.file][position.Line],
		Action:    action,
	})
	if mayWrite(action) {
		l.body.writes = append(l.body.writes, eventIndex{variable: v, index: len(v.Events) - 1})
	}
	if _, isAccess := action.(Access); isAccess {
		l.noteWholeUse(at)
	}
}

// noteWholeUse does nothing unless the code is just the name of a tracked variable.
func (l *lowering) noteWholeUse(code ast.Node) {
	e, _ := code.(ast.Expr)
	name, _ := ast.Unparen(e).(*ast.Ident)
	if v := l.tracked[l.info.Uses[name]]; v != nil {
		v.WholeUses = append(v.WholeUses, l.position(name.Pos()).Line)
	}
}

func mayWrite(action Action) bool {
	access, _ := action.(Access)
	_, isCall := action.(Call)
	return access.Use == Write || access.Use == Update || isCall
}

// putOffLatestWrite is for a call that's itself made by go or defer. The next statement runs first.
func (l *lowering) putOffLatestWrite() {
	write := &l.body.writes[len(l.body.writes)-1]
	write.isPutOff, write.variable.Events[write.index].IsDelayed = true, true
}

// endStatement tells the latest writes where a store would go.
func (l *lowering) endStatement(from, to token.Pos) {
	for _, write := range l.body.writes {
		hasRoom := !l.body.isCramped && !write.isPutOff
		write.variable.Events[write.index].Statement = &Statement{Span{int(from), int(to)}, l.current, hasRoom}
	}
	l.body.writes, l.body.firstNode = nil, len(l.next)
}

func (l *lowering) newNode() int {
	l.next = append(l.next, nil)
	return len(l.next) - 1
}

func (l *lowering) mayFlowTo(node int) {
	l.next[l.current] = append(l.next[l.current], node)
}

func (l *lowering) flowTo(node int) {
	l.mayFlowTo(node)
	l.current = node
}
