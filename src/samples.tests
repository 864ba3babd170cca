// Helpers for tests that check a piece of Go along with testdata/fleet.go.
import ./facts { Facts }
import ./finder { Finding }
import ./golang { Checker, Source }

const fleet: [u8] = embed "../testdata/fleet.go"

pub fn facts_of(code: [u8]) -> Facts {
  var checker = Checker.new()
  sources = [
    Source { path: "fleet.go", contents: copy fleet },
    Source { path: "sample.go", contents: copy code },
  ]

  _ = checker.parse("fleet", sources, false, none)
  facts = checker.check("fleet", "fleet", Map())
  expect facts.problem is none
  facts
}

pub fn findings_of(code: [u8]) -> List<Finding> {
  functions = Map.of(facts_of(code).functions, function => (function.at, function))
  finder.findings_in(functions, Set.of(["fleet.go", "sample.go"]))
}

// The numbers of the lines that end with a marker.
pub fn marked_lines(code: [u8], marker: Str) -> List<Int> {
  var lines = List<Int>()
  for index, line in code.split('\n').list() {
    if line.ends_with(marker) { lines.push(index + 1) }
  }

  lines
}
