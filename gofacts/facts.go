package gofacts

// These types mirror those in src/facts.stet, which says what each field means.

type Position struct {
	File   string
	Line   int
	Column int
}

type Problem struct {
	At      Position
	Message string
}

type Facts struct {
	Problem *Problem
}
