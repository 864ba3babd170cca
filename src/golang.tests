import ./facts { Position, Problem }

fn source(path: Str, text: Str) -> Source { Source { path, contents: copy text.bytes } }

fn problem_in(text: Str) -> Problem? {
  var checker = Checker.new()
  _ = checker.parse("a", [source("a/a.go", text)], false)
  checker.check("a", "a", Map()).problem
}

test "a syntax error, a type error and a missing import are problems" {
  expect problem_in("package a\nfunc (")?.at.line == 2
  expect problem_in("package a\nvar x = y")
    == Problem { at: Position { file: "a/a.go", line: 2, column: 9 }, message: "undefined: y" }

  expect problem_in("package a\nimport \"b\"")?.message
    == "could not import b (its source wasn't found)"
}

test "an unused variable and a call to C are not problems" {
  expect problem_in("package a\nfunc f() \{ x := 1 }") is none
  expect problem_in("package a\nimport \"C\"\nfunc f() \{ C.abort() }") is none
}

test "files for another system are left out, and tests' imports are listed apart" {
  var checker = Checker.new()
  sources = [
    source("a/a.go", "package a\nimport \"b\""),
    source("a/a_plan9.go", "package a\nimport \"c\""),
    source("a/tool.go", "//go:build ignore\n\npackage main\nimport \"d\""),
    source("a/a_test.go", "package a\nimport \"e\""),
  ]

  expect checker.parse("a", sources, false)
    == Parsed { files: ["a/a.go", "a/a_test.go"], imports: ["b"], test_imports: ["e"] }
}

test "an external test sees the package, with what its own tests add" {
  var checker = Checker.new()
  sources = [
    source("a/a.go", "package a\ntype T int"),
    source("a/export_test.go", "package a\nfunc (T) Peek() \{}"),
    source("a/a_test.go", "package a_test\nimport \"x/a\"\nvar _ = a.T.Peek\nvar _ = a.Missing"),
  ]

  _ = checker.parse("a", sources, false)
  expect checker.check("a", "x/a", Map()).problem is none
  expect checker.check_tests("a", Map.of_pairs([("x/a", "a")])).problem?.message
    == "undefined: a.Missing"
}
