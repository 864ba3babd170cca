import ./golang { Checker, Source }
import ./samples

const calls: [u8] = embed "../testdata/calls.go"
const copies: [u8] = embed "../testdata/copies.go"
const flow: [u8] = embed "../testdata/flow.go"
const foreign_code: [u8] = embed "../testdata/unsafe.go"
const pointers: [u8] = embed "../testdata/pointers.go"
const receivers: [u8] = embed "../testdata/receivers.go"

fn reported_lines(code: [u8]) -> List<Int> {
  writes = samples.findings_of(code).flat_map(finding => finding.writes)
  var lines = writes.map(write => write.at.line).sorted()
  lines.dedup()
  lines
}

fn marked_lines(code: [u8]) -> List<Int> { samples.marked_lines(code, "// lost") }

test "writes to value receivers and parameters" {
  expect reported_lines(receivers) == marked_lines(receivers)
}

test "branches, loops, jumps and closures" { expect reported_lines(flow) == marked_lines(flow) }

test "copies made by loops and assignments" {
  expect reported_lines(copies) == marked_lines(copies)
}

test "code that uses unsafe or C" {
  expect reported_lines(foreign_code) == marked_lines(foreign_code)
}

test "local pointers into a copy" { expect reported_lines(pointers) == marked_lines(pointers) }

test "calls that are given a copy's address" { expect reported_lines(calls) == marked_lines(calls) }

test "a call's report names the fields that it loses" {
  expect samples.findings_of(calls)[0].writes[0].target
    == "t.Fuel, t.Tires[_].Wear in the call to t.Drive"
}

const fleet: [u8] = embed "../testdata/fleet.go"

// Most damage is a problem, and the rest makes code that nobody would have thought to write.
test "damaged code doesn't crash either side" (from: u16, to: u16, size: u8) {
  for sample in [calls, copies, flow, foreign_code, pointers, receivers] {
    var contents = copy sample
    start = Int(to) % sample.size
    for offset, byte in sample[Int(from) % sample.size..].first_items(Int(size) % 8) {
      contents.insert(start + offset, byte)
    }

    var checker = Checker.new()
    _ = checker.parse(
      "a",
      [Source { path: "a.go", contents: copy fleet }, Source { path: "b.go", contents }],
      false,
      none,
    )
    facts = checker.check("a", "a", Map())
    expect (facts.problem is none) == (facts.functions.size > 0)
    functions = Map.of(facts.functions, function => (function.at, function))
    _ = findings_in(functions, Set.of(["a.go", "b.go"]))
  }
}
