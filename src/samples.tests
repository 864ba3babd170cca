// Helpers for tests that check a piece of Go.
import ./facts { Facts }
import ./finder { Finding }
import ./golang { Checker, Source }
import ./repairs { NewUses }

pub fn source(path: Str, code: [u8]) -> Source { Source { path, contents: copy code } }

// A checker that has parsed these as the package in the folder "a".
pub fn parse(sources: [Source]) -> Checker {
  var checker = Checker.new()
  _ = checker.parse("a", sources, false, none)
  checker
}

// The facts about a package that imports nothing, or else its problem.
pub fn check(sources: [Source]) -> Facts {
  var checker = parse(sources)
  checker.check("a", "a", Map())
}

const fleet: [u8] = embed "../testdata/fleet.go"

// The package of some code and testdata/fleet.go, which declares the trucks.
pub fn with_fleet(code: [u8]) -> List<Source> {
  [source("fleet.go", fleet), source("sample.go", code)]
}

// The code has to have no problem.
pub fn facts_of(code: [u8]) -> Facts {
  facts = check(with_fleet(code))
  expect facts.problem is none
  facts
}

pub fn findings_from(facts: Facts) -> List<Finding> {
  functions = Map.of(facts.functions, function => (function.at, function))
  finder.findings_in(functions, Set.of(["fleet.go", "sample.go"]))
}

pub fn findings_of(code: [u8]) -> List<Finding> { findings_from(facts_of(code)) }

pub fn only_finding_of(code: [u8]) -> Finding {
  [finding] = findings_of(code) else panic("expected one finding")
  finding
}

// The advice for each of a finding's copies, with that for outer copies last.
pub fn advice_in(finding: Finding) -> List<Text> {
  report = finding.all_repairs()
  added = NewUses(report)
  report.map(repair => repair.advice(added))
}

// The numbers of the lines that end with a marker.
pub fn marked_lines(code: [u8], marker: Str) -> List<Int> {
  var lines = List<Int>()
  for index, line in code.split('\n').list() {
    if line.ends_with(marker) { lines.push(index + 1) }
  }

  lines
}
