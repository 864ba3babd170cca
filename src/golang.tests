import ./facts { Position, Problem }
import ./field_path { Step }
import ./history { Access, Use }
import ./samples { source }

fn problem_in(text: Str) -> Problem? { samples.check([source("a/a.go", text)]).problem }

test "a syntax error, a type error and a missing import are problems" {
  expect problem_in("package a\nfunc (")?.at.line == 2
  expect problem_in("package a\nvar x = y")
    == Problem { at: Position { file: "a/a.go", line: 2, column: 9 }, message: "undefined: y" }

  expect problem_in("package a\nimport \"b\"")?.message
    == "could not import b (its source wasn't found)"
}

test "so is an error that Go's checker can carry on from, or that only quotes an unknown type" {
  code =
    "package a\ntype T struct\{ N int }\nfunc f(all *[]T) \{ for _, t := range all \{ t.N-- } }"
  expect problem_in(code)?.message == "cannot range over all (variable of type *[]T)"
  expect problem_in("package a\nvar n int = \"an invalid type\"")?.at.line == 2
}

test "an unused variable and a call to C are not problems" {
  expect problem_in("package a\nfunc f() \{ x := 1 }") is none
  expect problem_in("package a\nimport \"C\"\nfunc f() \{ C.abort() }") is none
}

test "nor is anything else that's unused, or a loop over what may be one of C's arrays" {
  code = each(
    `import "unsafe"`,
    `import raw "unsafe"`,
    `func f() { end: }`,
    `func f(x any) { switch y := x.(type) {} }`,
    `import "C"; type Row C.row; func f(row *Row) { for range row {} }`,
  )

  expect problem_in("package a\n{code}") is none
}

test "files for another system are left out, and tests' imports are listed apart" {
  var checker = Checker.new()
  sources = [
    source("a/a.go", "package a\nimport \"b\""),
    source("a/a_plan9.go", "package a\nimport \"c\""),
    source("a/tool.go", "//go:build ignore\n\npackage main\nimport \"d\""),
    source("a/a_test.go", "package a\nimport \"e\""),
  ]

  expect checker.parse("a", sources, false, none)
    == Parsed { files: ["a/a.go", "a/a_test.go"], imports: ["b"], test_imports: ["e"] }
}

test "an external test sees the package, with what its own tests add" {
  var checker = samples.parse([
    source("a/a.go", "package a\ntype T int"),
    source("a/export_test.go", "package a\nfunc (T) Peek() \{}"),
    source("a/a_test.go", "package a_test\nimport \"x/a\"\nvar _ = a.T.Peek\nvar _ = a.Missing"),
  ])

  expect checker.check("a", "x/a", Map()).problem is none
  expect checker.check_tests("a", Map.of_pairs([("x/a", "a")])).problem?.message
    == "undefined: a.Missing"
}

const truck_type = """
  package a
  type Engine struct \{ Heat int }
  func (e *Engine) Cool() \{}
  type Cab struct \{ Seats int }
  func (c Cab) Size() int \{ return 0 }
  type Truck struct \{ *Engine; Cab; Fuel int; Wear [4]int; Log []int; Load map[int]int }
  """

// What a statement does to the parameter `t`.
fn accesses_in(statement: Str) -> List<Access> {
  facts = samples.check([source("a/a.go", "{truck_type}\nfunc f(t Truck) \{ {statement} }")])
  expect facts.problem is none
  function = facts.functions.last() else panic("f has a variable")
  function.variables[0].events.filter_map(event => match event.action {
    :access(access, _) => copy access
    :hand_over(handover) => Access { use: :read, path: handover.path }
    else => none
  })
}

fn only(use: Use, take path: List<Step>) -> List<Access> { [Access { use, path }] }

test "paths spell out embedded fields and pointers" {
  expect accesses_in("t.Seats = 2") == only(:write, [:field("Cab"), :field("Seats")])
  expect accesses_in("t.Heat++") == only(:update, [:field("Engine"), :pointer, :field("Heat")])
  expect accesses_in("t.Engine = nil") == only(:write, [:field("Engine")])
  expect accesses_in("t.Wear[1+1] += 1") == only(:update, [:field("Wear"), :array_element(2)])
  expect accesses_in("t.Log[0] = 1") == only(:write, [:field("Log"), :slice_element])
  expect accesses_in("_ = t.Load[0]") == only(:read, [:field("Load"), :map_element])
}

test "a method uses only the field that it belongs to" {
  expect accesses_in("t.Size()") == only(:read, [:field("Cab")])
  expect accesses_in("_ = t.Cool") == only(:address, [:field("Engine"), :pointer])
}

test "an array's length reads nothing, and slicing it takes its address" {
  expect accesses_in("_ = len(t.Wear)") == []
  expect accesses_in("_ = t.Wear[:]") == only(:address, [:field("Wear")])
  expect accesses_in("_ = t.Log[:]") == only(:read, [:field("Log")])
  expect accesses_in("_ = &t.Wear[0]") == only(:address, [:field("Wear"), :array_element(none)])
}

test "a test file may give a method to a generic type that's already in use" {
  code = """
    package a
    type Box[T any] struct\{ v T }
    func (b Box[T]) Get() T \{ return b.v }
    func init() \{}
    var Shared Box[int]
    var _ = Shared.Get()
    """

  tests = "package a\nfunc (b Box[T]) Put(v T) \{ b.v = v }\nvar _ interface\{ Put(int) } = Shared"
  var checker = samples.parse([source("a/a.go", code), source("a/a_test.go", tests)])
  expect checker.check("a", "a", Map()).problem is none
  facts = checker.check_tests("a", Map())
  expect facts.problem is none and facts.functions.size == 1 and facts.reliances.size == 1
}
