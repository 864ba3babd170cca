package gofacts

import (
	"bytes"
	"go/scanner"
	"go/token"
	"strings"
)

// The marker says that the copies on its line are there on purpose.
const marker = "lostwrite:scratch"

// markedLines finds the lines that end with the marker. It scans the source again, since comments
// that the parser kept would turn up in the code that a repair spells.
func markedLines(source []byte) map[int]bool {
	if !bytes.Contains(source, []byte(marker)) {
		return nil
	}
	file := token.NewFileSet().AddFile("", -1, len(source))
	var tokens scanner.Scanner
	tokens.Init(file, source, nil, scanner.ScanComments) // The parser reports any errors.

	lines := map[int]bool{}
	for at, kind, text := tokens.Scan(); kind != token.EOF; at, kind, text = tokens.Scan() {
		if kind == token.COMMENT && isMarker(text) {
			lines[file.PositionFor(at, false).Line] = true
		}
	}
	return lines
}

func isMarker(comment string) bool {
	text, isLineComment := strings.CutPrefix(comment, "//")
	words := strings.Fields(text)
	return isLineComment && len(words) > 0 && words[0] == marker
}
