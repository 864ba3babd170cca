import ./golang { Checker, Source }

const fleet: [u8] = embed "../testdata/fleet.go"
const copies: [u8] = embed "../testdata/copies.go"
const flow: [u8] = embed "../testdata/flow.go"
const receivers: [u8] = embed "../testdata/receivers.go"

fn reported_lines(code: [u8]) -> List<Int> {
  var checker = Checker.new()
  sources = [
    Source { path: "fleet.go", contents: copy fleet },
    Source { path: "sample.go", contents: copy code },
  ]

  _ = checker.parse("fleet", sources, false)
  facts = checker.check("fleet", "fleet", Map())
  expect facts.problem is none
  findings = facts.functions.flat_map(function => findings_in(function))
  var lines = findings.flat_map(finding => finding.writes.map(write => write.at.line)).sorted()
  lines.dedup()
  lines
}

fn marked_lines(code: [u8]) -> List<Int> {
  var lines = List<Int>()
  for index, line in code.split('\n').list() {
    if line.ends_with("// lost") { lines.push(index + 1) }
  }

  lines
}

test "writes to value receivers and parameters" {
  expect reported_lines(receivers) == marked_lines(receivers)
}

test "branches, loops, jumps and closures" { expect reported_lines(flow) == marked_lines(flow) }

test "copies made by loops and assignments" {
  expect reported_lines(copies) == marked_lines(copies)
}
