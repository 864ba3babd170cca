// What the Go side finds in a package. These are plain facts about the code, and Stet judges them.

// A place in a source file. The column counts bytes, as Go's own tools do.
pub data Position { file: Text, line: Int, column: Int }

Position is Ordered

// The first syntax or type error in some code.
pub data Problem { at: Position, message: Text }

// Code that has a problem has no other facts.
pub data Facts { problem: Problem? }
