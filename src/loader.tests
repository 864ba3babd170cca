import file_details
import system { FakeDisk }
import ./workspace { Installation }

with Fs, Disk, FileInfo, FileControl = FakeDisk.new()

fn loaded(files: [(Text, Text)]) -> Loader {
  for (path, text) in files { Disk.write_file(path, text) }
  go = Installation { standard_library: "/go/src", module_cache: "/cache" }
  var loader = Loader(disk.workspace_of(go, disk.module_of("/sim/app")), Map())
  loader.load("/sim/app")
  loader
}

fn messages(loader: Loader) -> List<Text> {
  loader.troubles.map(trouble => match trouble {
    :invalid(problem) => problem.message
    :unreadable(e) => "{e}"
    :nothing_checked(operand) => operand
  })
}

test "imports are found in the module, the workspace, the standard library and the cache" {
  loader = loaded([
    ("/go.work", "use ./sim\nuse ./ui"),
    ("/sim/go.mod", "module sim\nrequire x.io/geo v1.0.0"),
    (
      "/sim/app/a.go",
      "package app\nimport (\"sim/fleet\"; \"x.io/geo\"; \"ui\")\nvar _ = fleet.N + geo.N + ui.N",
    ),
    ("/sim/fleet/f.go", "package fleet\nimport \"math\"\nconst N = math.Pi"),
    ("/ui/go.mod", "module ui"),
    ("/ui/u.go", "package ui\nconst N = 1"),
    ("/go/src/math/m.go", "package math\nconst Pi = 3\nfunc f() \{ not checked }"),
    ("/cache/x.io/geo@v1.0.0/g.go", "package geo\nconst N = 2"),
  ])

  expect messages(loader) == []
  expect loader.files == ["/sim/fleet/f.go", "/ui/u.go", "/sim/app/a.go"]
}

test "a test may import a package that imports the tested one" {
  loader = loaded([
    ("/sim/go.mod", "module sim"),
    ("/sim/app/a.go", "package app\ntype T struct\{}"),
    ("/sim/app/export_test.go", "package app\nfunc (T) Peek() \{}"),
    ("/sim/app/b_test.go", "package app_test\nimport \"sim/b\"\nvar _ = b.V.Peek"),
    ("/sim/app/a_test.go", "package app_test\nimport (\"sim/app\"; \"sim/b\")\nvar _ app.T = b.V"),
    ("/sim/b/b.go", "package b\nimport \"sim/app\"\nvar V app.T"),
  ])

  expect messages(loader) == []
}

test "a nested module's folder doesn't stand in for a version that wasn't downloaded" {
  loader = loaded([
    ("/sim/go.mod", "module sim\n{each("", "require sim/api v1.0.0")}"),
    ("/sim/app/a.go", "package app\nimport _ \"sim/api/wire\""),
    ("/sim/api/go.mod", "module sim/api"),
    ("/sim/api/wire/w.go", "package wire"),
  ])

  expect messages(loader) == ["could not import sim/api/wire (its source wasn't found)"]
}

test "an import cycle is a trouble" {
  loader = loaded([
    ("/sim/go.mod", "module sim"),
    ("/sim/app/a.go", "package app\nimport _ \"sim/b\""),
    ("/sim/b/b.go", "package b\nimport _ \"sim/app\""),
  ])

  expect messages(loader)
    == ["could not import sim/app (it has no files for this system, or is in an import cycle)"]
}

test "a type from a module that a library needs, but that wasn't downloaded, is a trouble" {
  loader = loaded([
    ("/sim/go.mod", "module sim\nrequire x.io/depot v1.0.0\nrequire x.io/core v1.0.0"),
    (
      "/sim/app/a.go",
      "package app\nimport \"x.io/depot\"\nfunc f() \{ for _, t := range depot.All \{ t.Fuel-- } }",
    ),
    ("/cache/x.io/depot@v1.0.0/d.go", "package depot\nimport \"x.io/core\"\nvar All []core.Truck"),
  ])

  cause = "/cache/x.io/depot@v1.0.0/d.go:2:8: could not import x.io/core (its source wasn't found)"
  expect messages(loader) == ["the type of t isn't known, because of {cause}"]
}

const core = "package core\ntype Truck struct\{ Fuel int }\ntype Vehicle interface\{ Drive() }"

const depot = """
  package depot
  import "x.io/core"
  type Truck = core.Truck
  type Lorry core.Truck
  type Bay struct\{ core.Truck; Next core.Vehicle; Size int }
  type Convoy []core.Vehicle
  var All []core.Truck
  func Park(core.Vehicle) \{}
  func Count() int
  """

// Loads some code that gets to core's types through depot, or through a package that uses depot.
fn loaded_with_core(core_code: Str, code: Str) -> Loader {
  loaded([
    ("/sim/go.mod", "module sim\nrequire x.io/depot v1.0.0\nrequire x.io/core v1.0.0"),
    ("/sim/app/a.go", "package app\ntype Bike struct\{}\nfunc (Bike) Drive() \{}"),
    ("/sim/app/b.go", "package app\n{code}"),
    ("/sim/yard/y.go", "package yard\nimport \"x.io/depot\"\ntype Yard struct\{ depot.Bay }"),
    ("/cache/x.io/depot@v1.0.0/d.go", depot),
    ("/cache/x.io/core@v1.0.0/c.go", core_code),
  ])
}

const damaged_cores: List<Text> = [
  "//go:build ignore\n\n{core}",
  "package core",
  "package core\nimport \"x.io/gone\"\ntype Truck gone.Truck\ntype Vehicle gone.Vehicle",
  "package core\ntype Truck = 1\ntype Vehicle = 2",
]

test "whatever is wrong with a library, code is either a trouble or is seen in full" {
  code = each(
    `import "x.io/depot"; func f() { for _, t := range depot.All { t.Fuel-- } }`,
    `import "x.io/depot"; func f(t depot.Truck) { t.Fuel-- }`,
    `import "x.io/depot"; func f(t depot.Lorry) { t.Fuel-- }`,
    `import "x.io/depot"; func f(b depot.Bay) { b.Fuel-- }`,
    `import "x.io/depot"; func f() { depot.Park(Bike{}) }`,
    `import "x.io/depot"; var _ = depot.Bay{Next: Bike{}}`,
    `import "x.io/depot"; var _ = depot.Convoy{Bike{}}`,
    `import "sim/yard"; func f(y yard.Yard) { y.Fuel-- }`,
  )

  whole = loaded_with_core(core, code)
  expect messages(whole) == []
  damaged = loaded_with_core(each(damaged_cores), code)
  expect damaged.troubles.size > 0
    or damaged.functions == whole.functions and damaged.reliances == whole.reliances
}

test "a library's error is no trouble to code that needs none of its unknown types" {
  code = `import "x.io/depot"; func f(b depot.Bay) { b.Size = depot.Count() }`
  expect messages(loaded_with_core(each(damaged_cores), code)) == []
}

const importing_b: List<(Text, Text)> = [
  ("/sim/go.mod", "module sim"),
  ("/sim/app/a.go", "package app\nimport _ \"sim/b\""),
]

test "a file that can't be looked up is a trouble" {
  Disk.write_file("/sim/b/b.go", "package b")
  Disk.denied = ["/sim/b/b.go"]
  expect messages(loaded(importing_b))
    == ["\"/sim/b/b.go\": access is denied", "could not import sim/b (its source wasn't found)"]
}

test "a file that can't be read is a trouble" {
  Disk.write_file("/sim/b/b.go", "package b")
  file_details.chmod("/sim/b/b.go", 0)
  expect messages(loaded(importing_b))
    == ["\"/sim/b/b.go\": access is denied", "could not import sim/b (its source couldn't be read)"]
}
