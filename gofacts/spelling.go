package gofacts

import (
	"go/ast"
	"go/printer"
	"go/token"
	"go/types"
	"regexp"
	"strconv"
	"strings"
	"unicode"
)

// typeName spells a type as the file's own code would.
func (u *unit) typeName(t types.Type, file *ast.File) string {
	return types.TypeString(t, func(other *types.Package) string {
		if other == u.types {
			return ""
		}
		for _, spec := range file.Imports {
			switch name := u.info.PkgNameOf(spec); {
			case name == nil || name.Imported() != other || name.Name() == "_":
			case name.Name() == ".":
				return ""
			default:
				return name.Name()
			}
		}
		return other.Name()
	})
}

// codeOf spells e on one line, as code that means the same. types.ExprString is only good for messages.
func codeOf(e ast.Expr) string {
	code := types.ExprString(e)
	if isShortened(e) {
		var printed strings.Builder
		if err := printer.Fprint(&printed, token.NewFileSet(), e); err != nil {
			panic(err) // It only fails for what isn't syntax.
		}
		code = printed.String()
	}
	return literalOrBreak.ReplaceAllStringFunc(code, onOneLine)
}

// isShortened reports whether types.ExprString would leave out a literal's contents, a field's tag or
// the space between two signs.
func isShortened(e ast.Expr) bool {
	for node := range ast.Preorder(e) {
		switch node := node.(type) {
		case *ast.CompositeLit, *ast.FuncLit, *ast.StructType:
			return true
		case *ast.UnaryExpr:
			if _, ok := node.X.(*ast.UnaryExpr); ok {
				return true
			}
		}
	}
	return false
}

var literalOrBreak = regexp.MustCompile(quoted.String() + `|'(\\.|[^'\\])*'|[{(]\n\s*|\n\s*[})]?|[\t ]+`)

// onOneLine takes a quoted literal, or some white space with any bracket that it's just inside.
func onOneLine(text string) string {
	switch trimmed := strings.TrimSpace(text); trimmed {
	case "":
		if strings.Contains(text, "\n") {
			return "; "
		}
		return " "
	case "{", "(":
		return trimmed + " "
	case "}", ")":
		return " " + trimmed
	}

	if !strings.ContainsFunc(text, func(r rune) bool { return !unicode.IsPrint(r) }) {
		return text
	}
	value, err := strconv.Unquote(text)
	if err != nil {
		panic(err) // The parser accepted it.
	}
	if text[0] == '\'' {
		return strconv.QuoteRune([]rune(value)[0])
	}
	return strconv.Quote(value)
}
