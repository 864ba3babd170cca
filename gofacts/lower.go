package gofacts

import (
	"go/ast"
	"go/types"
)

// A lowering turns one function into a graph of nodes, with an event for each use of a variable.
type lowering struct {
	*unit
	next          [][]int
	current       int // the node that ran last
	variables     []*variable
	tracked       map[types.Object]*variable
	isUnsupported bool
}

type variable struct {
	Variable
}

// functions describes each function that has a variable to track.
func (u *unit) functions(files []*ast.File) []Function {
	var functions []Function
	for _, file := range files {
		for _, declaration := range file.Decls {
			l := &lowering{unit: u, next: [][]int{nil}, tracked: map[types.Object]*variable{}}
			function, ok := declaration.(*ast.FuncDecl)
			if !ok || function.Body == nil {
				continue
			}
			l.parameters(function.Recv, Origin{Holder: Receiver, Original: function.Name.Name})
			l.parameters(function.Type.Params, Origin{Holder: Parameter, Original: function.Name.Name})
			l.statement(function.Body)
			if len(l.variables) > 0 && !l.isUnsupported {
				functions = append(functions, l.finish(function.Name))
			}
		}
	}
	return functions
}

func (l *lowering) finish(name ast.Node) Function {
	function := Function{At: l.position(name.Pos()), Next: l.next}
	for _, v := range l.variables {
		function.Variables = append(function.Variables, v.Variable)
	}
	return function
}

// Named results aren't tracked, since the caller reads them.
func (l *lowering) parameters(list *ast.FieldList, origin Origin) {
	if list == nil {
		return
	}
	for _, field := range list.List {
		for _, name := range field.Names {
			if v := l.track(l.info.Defs[name]); v != nil {
				l.record(v, name, Bind{&origin})
			}
		}
	}
}

// track starts to follow a variable that has just been declared, if it holds a struct or an array.
func (l *lowering) track(object types.Object) *variable {
	if object == nil || object.Name() == "_" || !hasParts(object.Type()) {
		return nil
	}
	v := &variable{Variable: Variable{Name: object.Name()}}
	l.variables = append(l.variables, v)
	l.tracked[object] = v
	return v
}

// record adds a node that follows the current one.
func (l *lowering) record(v *variable, at ast.Node, action Action) {
	l.flowTo(l.newNode())
	position := l.position(at.Pos())
	v.Events = append(v.Events, Event{l.current, position.Line, position.Column, action})
}

func (l *lowering) newNode() int {
	l.next = append(l.next, nil)
	return len(l.next) - 1
}

func (l *lowering) flowTo(node int) {
	l.next[l.current] = append(l.next[l.current], node)
	l.current = node
}
