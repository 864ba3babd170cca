// The Go side of golang.stet. The work is done in package gofacts, and this file only converts its
// types to the ones that Stet declares.
package main

import "lostwrite/gofacts"

type Checker struct{ inner *gofacts.Checker }

func NewChecker() *Checker {
	return &Checker{gofacts.NewChecker()}
}

func (c *Checker) Parse(folder string, sources []Source, isLibrary bool, goVersion *string) Parsed {
	converted := convertAll(sources, func(source Source) gofacts.Source { return gofacts.Source(source) })
	return Parsed(c.inner.Parse(folder, converted, isLibrary, goVersion))
}

func (c *Checker) Check(folder string, importPath string, imports map[string]string) Facts {
	return convertFacts(c.inner.Check(folder, importPath, imports))
}

func (c *Checker) CheckTests(folder string, imports map[string]string) Facts {
	return convertFacts(c.inner.CheckTests(folder, imports))
}

func convertAll[From, To any](items []From, convert func(From) To) []To {
	converted := make([]To, len(items))
	for i, item := range items {
		converted[i] = convert(item)
	}
	return converted
}

func convertOptional[From, To any](item *From, convert func(From) To) *To {
	if item == nil {
		return nil
	}
	converted := convert(*item)
	return &converted
}

func convertFacts(facts gofacts.Facts) Facts {
	return Facts{
		Problem:   convertOptional(facts.Problem, convertProblem),
		Functions: convertAll(facts.Functions, convertFunction),
		Reliances: convertAll(facts.Reliances, convertReliance),
	}
}

func convertProblem(problem gofacts.Problem) Problem {
	return Problem{At: Position(problem.At), Message: problem.Message}
}

func convertReliance(reliance gofacts.Reliance) Reliance {
	return Reliance{
		At:      Position(reliance.At),
		Kind:    RelianceKind(reliance.Kind),
		Text:    reliance.Text,
		From:    reliance.From,
		To:      reliance.To,
		Methods: convertAll(reliance.Methods, func(at gofacts.Position) Position { return Position(at) }),
	}
}

func convertFunction(function gofacts.Function) Function {
	return Function{
		At:        Position(function.At),
		Variables: convertAll(function.Variables, convertVariable),
		Next:      function.Next,
		Names:     convertAll(function.Names, convertName),
		Mutations: convertAll(function.Mutations, convertMutation),
		Closures:  convertAll(function.Closures, func(closure gofacts.Closure) Closure { return Closure(closure) }),
	}
}

func convertMutation(mutation gofacts.Mutation) Mutation {
	return Mutation{
		Node:       mutation.Node,
		Place:      convertPlace(mutation.Place),
		Subscripts: convertAll(mutation.Subscripts, convertSubscript),
		Change:     Change(mutation.Change),
		Stored:     convertOptional(mutation.Stored, convertName),
	}
}

func convertSubscript(subscript gofacts.Subscript) Subscript {
	return Subscript{Depth: subscript.Depth, Name: convertName(subscript.Name)}
}

func convertPlace(place gofacts.Place) Place {
	return Place{Name: convertName(place.Name), Path: convertAll(place.Path, convertStep)}
}

func convertName(name gofacts.Name) Name {
	return Name{Text: name.Text, Block: Span(name.Block), Start: name.Start}
}

func convertVariable(variable gofacts.Variable) Variable {
	return Variable{
		Name:          variable.Name,
		TypeName:      variable.TypeName,
		Events:        convertAll(variable.Events, convertEvent),
		WholeUses:     variable.WholeUses,
		Substitutions: variable.Substitutions,
		Parameter:     variable.Parameter,
	}
}

func convertEvent(event gofacts.Event) Event {
	return Event{
		Node:      event.Node,
		Line:      event.Line,
		Column:    event.Column,
		IsDelayed: event.IsDelayed,
		IsMarked:  event.IsMarked,
		Action:    convertAction(event.Action),
		Statement: convertOptional(event.Statement, convertStatement),
	}
}

func convertStatement(statement gofacts.Statement) Statement {
	return Statement{Span: Span(statement.Span), LastNode: statement.LastNode, HasRoom: statement.HasRoom}
}

func convertAction(action gofacts.Action) Action {
	switch action := action.(type) {
	case gofacts.Bind:
		return ActionBind{convertOptional(action.Origin, convertOrigin)}
	case gofacts.Access:
		return ActionAccess{Access{Use: Use(action.Use), Path: convertAll(action.Path, convertStep)}, action.Text}
	case gofacts.Call:
		return ActionCall{Call{
			At:          Position(action.At),
			Callee:      Position(action.Callee),
			Parameter:   action.Parameter,
			Path:        convertAll(action.Path, convertStep),
			Text:        action.Text,
			IsForEffect: action.IsForEffect,
			Preceding:   convertAll(action.Preceding, func(nodes gofacts.Nodes) Nodes { return Nodes(nodes) }),
		}}
	case gofacts.Handover:
		return ActionHandOver{Handover{
			Callee:    Position(action.Callee),
			Parameter: action.Parameter,
			Path:      convertAll(action.Path, convertStep),
			Text:      action.Text,
		}}
	}
	panic("unknown action")
}

func convertOrigin(origin gofacts.Origin) Origin {
	return Origin{
		Holder:          Holder(origin.Holder),
		Original:        origin.Original,
		IsRepeatable:    origin.IsRepeatable,
		IsElement:       origin.IsElement,
		Range:           (*Loop)(origin.Loop),
		TakenFrom:       convertOptional(origin.TakenFrom, convertLink),
		Containers:      convertAll(origin.Containers, func(container gofacts.Container) Container { return Container(container) }),
		SharedVariables: convertAll(origin.SharedVariables, func(shared gofacts.SharedVariable) SharedVariable { return SharedVariable(shared) }),
		Destination:     convertOptional(origin.Destination, convertDestination),
	}
}

func convertDestination(destination gofacts.Destination) Destination {
	return Destination{
		Variable: convertName(destination.Variable),
		Key:      convertOptional(destination.Key, convertName),
		Names:    convertAll(destination.Names, convertName),
		Place:    convertOptional(destination.Place, convertPlace),
		Indexes:  convertAll(destination.Indexes, convertPlace),
		PickedAt: destination.PickedAt,
	}
}

func convertLink(link gofacts.Link) Link {
	return Link{Variable: link.Variable, Path: convertAll(link.Path, convertStep), Node: link.Node}
}

func convertStep(step gofacts.Step) Step {
	switch step.Kind {
	case gofacts.Field:
		return StepField{step.Name}
	case gofacts.ArrayElement:
		return StepArrayElement{step.Index}
	case gofacts.Pointer:
		return StepPointer{}
	case gofacts.SliceElement:
		return StepSliceElement{}
	case gofacts.MapElement:
		return StepMapElement{}
	}
	panic("unknown step")
}
