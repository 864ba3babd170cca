import ./samples

const calls: [u8] = embed "../testdata/calls.go"
const copies: [u8] = embed "../testdata/copies.go"
const flow: [u8] = embed "../testdata/flow.go"
const foreign_code: [u8] = embed "../testdata/unsafe.go"
const pointers: [u8] = embed "../testdata/pointers.go"
const receivers: [u8] = embed "../testdata/receivers.go"

fn reported_lines(code: [u8]) -> List<Int> {
  writes = samples.findings_of(code).flat_map(finding => finding.writes)
  var lines = writes.map(write => write.at.line).sorted()
  lines.dedup()
  lines
}

fn marked_lines(code: [u8]) -> List<Int> { samples.marked_lines(code, "// lost") }

test "writes to value receivers and parameters" {
  expect reported_lines(receivers) == marked_lines(receivers)
}

test "branches, loops, jumps and closures" { expect reported_lines(flow) == marked_lines(flow) }

test "copies made by loops and assignments" {
  expect reported_lines(copies) == marked_lines(copies)
}

test "code that uses unsafe or C" {
  expect reported_lines(foreign_code) == marked_lines(foreign_code)
}

test "local pointers into a copy" { expect reported_lines(pointers) == marked_lines(pointers) }

test "calls that are given a copy's address" { expect reported_lines(calls) == marked_lines(calls) }

test "a call's report names the fields that it loses" {
  expect samples.findings_of(calls)[0].writes[0].target
    == "t.Fuel, t.Tires[_].Wear in the call to t.Drive"
}
