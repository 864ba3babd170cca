package gofacts

import (
	"go/ast"
	"go/token"
	"go/types"
	"slices"
)

// A sharedVariable is one that a loop assigns at a node, and that all of its rounds use.
type sharedVariable struct {
	object types.Object
	node   int
}

// shareVariables notes the variables that a loop's head has just assigned, unless each round has its
// own. The caller forgets them once the loop ends.
func (l *lowering) shareVariables(assignment token.Token, targets ...ast.Expr) {
	if assignment == token.DEFINE && !l.isOld {
		return
	}
	for _, target := range targets {
		name, _ := ast.Unparen(target).(*ast.Ident)
		if object := l.info.ObjectOf(name); object != nil && hasParts(object.Type()) && !isBlank(name) {
			l.shared = append(slices.Clip(l.shared), sharedVariable{object, l.lastMutationOf(object)})
		}
	}
}

func (l *lowering) lastMutationOf(object types.Object) int {
	for _, m := range slices.Backward(l.mutations) {
		if m.target.root == object {
			return m.node
		}
	}
	panic("the variable was just assigned")
}

// sharedAmong finds those of an original's containers that the loops around its copy share.
func sharedAmong(containers []container, around []sharedVariable) []SharedVariable {
	var found []SharedVariable
	for _, c := range containers {
		for _, shared := range around {
			if shared.object == c.object {
				found = append(found, SharedVariable{shared.object.Name(), shared.node})
			}
		}
	}
	return found
}
