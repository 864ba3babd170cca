// These tests run the real main, and the real Go parser, on a simulated disk.
import file_details
import server/scenarios { CommandResult, run_command, write_file }

const truck = "package sim\n\ntype Truck struct\{ Fuel int }\n"
const drive = "package sim\n\nfunc (t Truck) Drive() \{\n\tt.Fuel--\n}\n"

const drive_report = """
  sim/drive.go:4:2: lost write to t.Fuel
    sim/drive.go:3:7: t is a copy of the Truck that Drive is called on
    repair: use a pointer receiver: func (t *Truck) Drive
    that breaks no interface assignment in the code that was checked

  """

fn with_files(files: [(Str, Str)], scene: fn(), settings: [Str] = ["PATH=/bin:/go/bin"]) {
  installed = [("/go/bin/go", ""), ("/go/src/runtime/runtime.go", "package runtime")]
  scenarios.run(main, autostart: false, settings: settings, () => {
    for (path, text) in installed { write_file(path, text) }
    for (path, text) in files { write_file(path, text) }
    scene()
  })
}

test "a lost write is reported with its copy and its repair" with scenarios {
  with_files([("go.mod", "module x"), ("sim/truck.go", truck), ("sim/drive.go", drive)], () => {
    for operands in ["", "sim", "./...", "sim/drive.go", "sim/drive.go . sim"] {
      expect run_command(operands) == CommandResult { exit_code: 1, stdout: drive_report }
    }

    expect run_command("sim/truck.go") == CommandResult {}
  })
}

test "a package with an error is named, and the others are still checked" with scenarios {
  files = [("sim/truck.go", truck), ("sim/drive.go", drive), ("bad/a.go", "package a\nvar x = y")]
  with_files(files, () => {
    if each(false, true) { write_file("go.mod", "module ex.test/fleet\n\ngo 1.23\n") }
    expect run_command("") == CommandResult {
      exit_code: 2,
      stdout: drive_report,
      stderr: "bad/a.go:2:9: not checked: undefined: y\n",
    }
  })
}

test "outside a module, the files that are named make up the package" with scenarios {
  with_files([("sim/truck.go", truck), ("sim/drive.go", drive), ("sim/z.go", "junk")], () => {
    expect run_command("sim/truck.go sim/drive.go")
      == CommandResult { exit_code: 1, stdout: drive_report }
  })
}

test "hidden, vendored and testdata folders are only searched if they're named" with scenarios {
  folder = each(".git", "_old", "vendor", "testdata")
  with_files(
    [("truck.go", truck), ("{folder}/a/truck.go", truck), ("{folder}/a/drive.go", drive)],
    () => {
      expect run_command("") == CommandResult {}
      expect run_command(folder).exit_code == 1
    },
  )
}

test "a path with nothing to check isn't called clean" with scenarios {
  with_files([("docs/a.txt", "text"), ("a_plan9.go", truck)], () => {
    for operand in ["docs", "docs/a.txt", "a_plan9.go"] {
      stderr = "lostwrite: {operand}: no Go files for this system were checked\n"
      expect run_command(operand) == CommandResult { exit_code: 2, stderr }
    }

    expect run_command("missing")
      == CommandResult { exit_code: 2, stderr: "lostwrite: missing: no such file or folder\n" }
  })
}

test "findings are in order of position, with a blank line between them" with scenarios {
  with_files(
    [("b/truck.go", truck), ("b/drive.go", drive), ("a/truck.go", truck), ("a/drive.go", drive)],
    () => {
      stdout = "{drive_report.replace("sim/", "a/")}\n{drive_report.replace("sim/", "b/")}"
      expect run_command("b a") == CommandResult { exit_code: 1, stdout }
    },
  )
}

test "without Go's source, it says what to set" with scenarios {
  with_files([("truck.go", truck)], settings: ["PATH=/go/bin", "GOROOT=/nowhere"], scene: () => {
    stderr = "lostwrite: can't find Go's standard library, so set GOROOT\n"
    expect run_command("") == CommandResult { exit_code: 2, stderr }
  })
}

test "downloaded modules are found by each of Go's settings" with scenarios {
  setting = each("GOMODCACHE=/me/go/pkg/mod", "GOPATH=/me/go:/other", "HOME=/me")
  files = [
    ("go.mod", "module x\nrequire y.io/sim v1.0.0"),
    ("a.go", "package a\nimport \"y.io/sim\"\nfunc f(t sim.Truck) \{ t.Fuel-- }"),
    ("/me/go/pkg/mod/y.io/sim@v1.0.0/truck.go", truck),
  ]

  with_files(files, settings: ["GOROOT=/go", setting], scene: () => {
    expect run_command("").stdout
      .ends_with("repair: pass a pointer to the original: t *sim.Truck\n")
  })
}

test "a type is spelled as its file imports it" with scenarios {
  code = "package app\nimport corev1 \"x/sim\"\nfunc f(t corev1.Truck) \{ t.Fuel-- }"
  with_files([("go.mod", "module x"), ("sim/truck.go", truck), ("app/a.go", code)], () => {
    expect run_command("").stdout.ends_with("pass a pointer to the original: t *corev1.Truck\n")
  })
}

test "however a parameter's type is written, its repair only adds a star" with scenarios {
  (imported, prefix) = each(
    (`"x/sim"`, "sim."),
    (`v1 "x/sim"`, "v1."),
    (`. "x/sim"`, ""),
    (`(_ "x/sim"; v2 "x/sim")`, "v2."),
  )

  form = each("@Truck", "@Lorry", "@Box[@Truck]", "[2]@Truck", "struct\{@Truck}", "Own")
  written = form.replace("@", prefix)
  types = "package sim\ntype Lorry = van\ntype van struct\{}\ntype Box[T any] struct\{ V T }"
  code = """
    package app
    import {imported}
    type Own = {prefix}Truck
    func f(t {written}) \{ t = *new({written}) }
    """

  other_file = "package app\nimport other \"x/sim\"\nvar _ other.Truck"
  files = [("sim/truck.go", truck[..]), ("sim/types.go", types), ("app/a.go", code[..])]
  with_files(files + [("app/b.go", other_file[..]), ("go.mod", "module x")], () => {
    expect run_command("").stdout.contains("pass a pointer to the original: t *{written} (then")
  })
}

test "a file's name can't control the terminal" with scenarios {
  with_files([("truck.go", truck), ("\x1b[2J.go", drive)], () => {
    expect run_command("").stdout.starts_with("\u{fffd}[2J.go:4:2: lost write")
  })
}

test "a pointer receiver comes with what it breaks anywhere in the module, tests too"
    with scenarios {
  user = "import \"x/sim\"\nvar _ interface\{ Drive() } = sim.Truck\{}"
  files = [
    ("go.mod", "module x"),
    ("sim/truck.go", truck),
    ("sim/drive.go", drive),
    ("sim/sim_test.go", "package sim_test\n{user}"),
    ("app/app.go", "package app\n{user}"),
    ("other/go.mod", "module other"),
    ("other/other.go", "not in this module"),
  ]

  stdout = """
    sim/drive.go:4:2: lost write to t.Fuel
      sim/drive.go:3:7: t is a copy of the Truck that Drive is called on
      repair: use a pointer receiver: func (t *Truck) Drive
      that would break:
        app/app.go:3:30: sim.Truck\{}, of type sim.Truck, is assigned to interface\{Drive()}
        sim/sim_test.go:3:30: sim.Truck\{}, of type sim.Truck, is assigned to interface\{Drive()}

    """

  with_files(files, () => {
    expect run_command("sim/drive.go") == CommandResult { exit_code: 1, stdout }
  })
}

test "it also comes with what it breaks in another module that was searched" with scenarios {
  files = [
    ("sim/go.mod", "module x/sim"),
    ("sim/truck.go", truck),
    ("sim/drive.go", drive),
    ("app/go.mod", "module app\nrequire x/sim v0.0.0\nreplace x/sim => ../sim"),
    ("app/app.go", "package app\nimport \"x/sim\"\nvar _ interface\{ Drive() } = sim.Truck\{}"),
  ]

  with_files(files, () => {
    expect run_command("").stdout.contains("that would break:\n    app/app.go:3:30:")
  })
}

test "and in the tests of a module that's only in the same go.work" with scenarios {
  user = """
    package app
    import "ex.test/sim"
    type Vehicle interface\{ Drive() }
    var lead sim.Truck
    var _ Vehicle = lead
    """

  files = [
    ("go.work", "go 1.23\n\nuse ./sim\nuse ./app\n"),
    ("sim/go.mod", "module ex.test/sim\n\ngo 1.23\n"),
    ("sim/truck.go", truck),
    ("sim/drive.go", drive),
    ("app/go.mod", "module ex.test/app\n\ngo 1.23\n"),
    ("app/app_test.go", user),
  ]

  stdout = """
    sim/drive.go:4:2: lost write to t.Fuel
      sim/drive.go:3:7: t is a copy of the Truck that Drive is called on
      repair: use a pointer receiver: func (t *Truck) Drive
      that would break:
        app/app_test.go:5:17: lead, of type sim.Truck, is assigned to Vehicle

    """

  with_files(files, () => {
    expect run_command("sim") == CommandResult { exit_code: 1, stdout }
  })
}

test "it does so when the other code gets to the package through a link" with scenarios {
  (manifests, import_path, operands) = each(
    (
      `sim/go.mod: module x/sim; app/go.mod: module app|require x/sim v0.0.0|replace x/sim => ../link`,
      "x/sim",
      "sim app",
    ),
    (
      `sim/go.mod: module x/sim; app/go.mod: module app; go.work: use ./link|use ./app`,
      "x/sim",
      "sim",
    ),
    (`go.mod: module x`, "x/link", "sim"),
  )

  user = "package app\nimport \"{import_path}\"\nvar _ interface\{ Drive() } = sim.Truck\{}"
  with_files([("sim/truck.go", truck), ("sim/drive.go", drive), ("app/app.go", user)], () => {
    for manifest in manifests.split(';') {
      (path, text) = manifest.trim().cut(':')
      write_file(path, (text else "").replace("|", "\n"))
    }

    scenarios.main_host().edit_disk(disk => {
      with Fs, Disk, FileInfo, FileControl = edit disk { file_details.make_symlink("sim", "link") }
    })

    expect run_command(operands).stdout.contains("that would break:\n    app/app.go:3:30:")
  })
}

test "a copy of a part of a receiver needs the receiver repaired too" with scenarios {
  code = """
    package sim
    type Truck struct\{ Tires [4]struct\{ Wear int } }
    func (t Truck) Drive() \{
    \tfor _, tire := range t.Tires \{ tire.Wear++ }
    }
    var _ = Truck.Drive
    """

  stdout = """
    a.go:4:33: lost write to tire.Wear
      a.go:4:9: tire is a copy of an element of t.Tires
      repair: loop by index, and point at each element: for i := range t.Tires \{ tire := &t.Tires[i]
      a.go:3:7: t is itself a copy of the Truck that Drive is called on
      so unless t is returned or stored back, also use a pointer receiver: func (t *Truck) Drive
      that would break:
        a.go:6:9: Truck.Drive is used with no Truck to take the address of

    """

  with_files([("a.go", code)], () => {
    expect run_command("") == CommandResult { exit_code: 1, stdout }
  })
}

test "a folder whose entries can't be looked up isn't called clean" with scenarios {
  with_files([("sim/truck.go", truck), ("locked/a.go", truck)], () => {
    scenarios.main_host().edit_disk(disk => disk.denied.push("locked"))
    expect run_command("")
      == CommandResult { exit_code: 2, stderr: "lostwrite: /here: access is denied\n" }
  })
}

test "a go.mod that can't be read is a trouble, and the rest is still checked" with scenarios {
  with_files(
    [
      ("sim/truck.go", truck),
      ("sim/drive.go", drive),
      ("app/go.mod", "module app"),
      ("app/a.go", truck),
      ("app/go.work", "use .\nuse ./gone"),
    ],
    () => {
      expect run_command("") == CommandResult {
        exit_code: 2,
        stdout: drive_report,
        stderr: "lostwrite: /here/app/gone/go.mod: no such file or folder\n",
      }
    },
  )
}

const advice = embed "../testdata/advice/"
const calls = embed "../testdata/calls/"
const iterators = embed "../testdata/iterators/"
const markers = embed "../testdata/markers/"
const repairs = embed "../testdata/repairs/"
const rounds = embed "../testdata/rounds/"
const stores = embed "../testdata/stores/"
const versions = embed "../testdata/versions/"

// Each folder that has a report.txt is a case. That's the report on the rest of what's in it.
fn check_each_report(cases: [(Str, [u8])], library: [(Str, Str)] = []) {
  (name, report) = each(cases.filter(file => file.0.ends_with("report.txt")))
  folder = name.trim_suffix("report.txt")
  with_files(library, () => {
    var operands = Set<Text>()
    for (path, contents) in cases {
      inside = path.strip_prefix(folder) else continue
      write_file(inside, contents)
      if path != name { operands.add(inside.cut('/').0) }
    }

    exit_code: u8 = if report.is_empty() { 0 } else { 1 }
    expect run_command(operands.keys().join(" "))
      == CommandResult { exit_code, stdout: report.utf8_lossy() }
  })
}

test "each kind of copy has advice that fits it" with scenarios { check_each_report(advice) }

test "a store is only spelled out where it's safe" with scenarios { check_each_report(stores) }

test "a call only hides a write that it may read" with scenarios { check_each_report(calls) }

test "a marked copy isn't reported" with scenarios { check_each_report(markers) }

test "a repair that may damage working code isn't given, or has a warning" with scenarios {
  check_each_report(repairs)
}

const vehicle = """
  package vehicle

  type Truck struct\{ ID, Fuel, Miles int }

  func (t Truck) Name() int \{ return t.ID }

  func Label(t Truck) int \{ return t.Name() }

  func (t *Truck) Drive() \{
  \tt.Fuel--
  \tprintln(t.Name())
  }
  """

const world = """
  package world

  import "example.com/sim/vehicle"

  func Tick(trucks []vehicle.Truck) \{
  \tfor _, t := range trucks \{
  \t\tt.Drive()
  \t}
  }

  func Tow(byID map[int]vehicle.Truck, id int) \{
  \tt := byID[id]
  \tt.Miles++
  \tprintln(vehicle.Label(t))
  }
  """

test "calls are followed into a package that wasn't named" with scenarios {
  stdout = """
    world/world.go:7:3: lost write to t.Fuel in the call to t.Drive
      world/world.go:6:9: t is a copy of an element of trucks
      repair: loop by index, and point at each element: for i := range trucks \{ t := &trucks[i]

    world/world.go:13:2: lost write to t.Miles
      world/world.go:14:10: vehicle.Label is handed the change, but never reads it
      world/world.go:12:2: t is a copy of byID[id]
      repair: store it back after the change: byID[id] = t

    """

  manifest = "module example.com/sim\n\ngo 1.23\n"
  with_files(
    [("go.mod", manifest), ("vehicle/truck.go", vehicle), ("world/world.go", world)],
    () => {
      expect run_command("world") == CommandResult { exit_code: 1, stdout }
    },
  )
}

test "but not into a library, or a package that can't be checked" with scenarios {
  (path, folder, mistake) = each(
    ("vehicle", "/go/src/vehicle", ""),
    ("y.io/vehicle", "/cache/y.io/vehicle@v1.0.0", ""),
    ("x/vehicle", "vehicle", "\nvar x = y"),
  )

  files: List<(Text, Text)> = [
    ("go.mod", "module x\nrequire y.io/vehicle v1.0.0"),
    ("{folder}/truck.go", "{vehicle}{mistake}"),
    ("world/world.go", world.replace("example.com/sim/vehicle", path)),
  ]

  settings = ["GOROOT=/go", "GOMODCACHE=/cache"]
  with_files(files.map(file => (file.0[..], file.1[..])), settings: settings, scene: () => {
    result = run_command("world")
    expect result.stdout == "" and result.exit_code == if mistake.is_empty() { 0 } else { 2 }
  })
}

test "before Go 1.22, a closure shares a loop's variables with the next round" with scenarios {
  (language, constraint, is_shared) = each(
    ("go 1.22", "", false),
    ("go 1.23.4", "", false),
    ("go 1.21.9", "", true),
    ("go 1.9", "", true),
    ("", "", true),
    ("go 1.21", "//go:build go1.22", false),
    ("go 1.23", "//go:build go1.21", true),
  )

  code = """
    {constraint}

    package sim
    func ranged(m map[int]Truck) \{ for k := range m \{ t := m[k]; go func() \{ t.Fuel-- }() } }
    func counted(m map[int]Truck) \{ for k := 0; ; k++ \{ t := m[k]; go func() \{ t.Fuel-- }() } }
    func direct(m map[int]Truck) \{ for id, t := range m \{ t.Fuel = id } }
    """

  files = [("go.mod", "module x\n{language}"), ("sim/truck.go", truck), ("sim/a.go", code)]
  with_files(files.map(file => (file.0[..], file.1[..])), () => {
    report = run_command("").stdout
    expect report.count("m[k] = t") == if is_shared { 0 } else { 2 }
    expect report.count("m[id] = t") == 1
  })
}

test "a copy that keeps the rounds of a loop apart is only dropped with a warning" with scenarios {
  check_each_report(rounds)
}

test "an import means the required version, unless a replacement picks the folder" with scenarios {
  check_each_report(versions)
}

const iter_source = """
  package iter
  type Seq[V any] func(func(V) bool)
  type Seq2[K, V any] func(func(K, V) bool)
  """

const slices_source = """
  package slices
  import "iter"
  func All[S ~[]E, E any](s S) iter.Seq2[int, E] \{ return nil }
  func Values[S ~[]E, E any](s S) iter.Seq[E] \{ return nil }
  """

const maps_source = """
  package maps
  import "iter"
  func Values[M ~map[K]V, K comparable, V any](m M) iter.Seq[V] \{ return nil }
  """

test "the standard library's iterators aren't asked to give pointers" with scenarios {
  check_each_report(iterators, [
    ("/go/src/iter/iter.go", iter_source),
    ("/go/src/slices/iter.go", slices_source),
    ("/go/src/maps/iter.go", maps_source),
  ])
}

const yard = """
  package yard
  type Truck struct\{ Fuel int }
  type Seq[V any] func(func(V) bool)
  type Yard struct\{}
  type Source interface\{ All() Seq[Truck] }
  func Values[V any]([]V) Seq[V] \{ return nil }
  func Open() (error, func(func(int, Truck) bool)) \{ return nil, nil }
  func (Yard) All() Seq[Truck] \{ return nil }
  func (Yard) Each(func(Truck) bool) \{}
  """

test "an iterator is only asked to give pointers if it's the user's to change" with scenarios {
  (path, folder, is_own) = each(
    ("yard", "/go/src/yard", false),
    ("y.io/yard", "/cache/y.io/yard@v1.0.0", false),
    ("y.io/yard", "vendor/y.io/yard", false),
    ("z.io/yard", "replaced", true),
    ("x/yard", "yard", true),
  )

  start = each(
    `for t := range yard.Values(all)`,
    `for t := range (yard.Values[yard.Truck](all))`,
    `for t := range y.All()`,
    `for t := range y.Each`,
    `for t := range yard.Source(y).All()`,
    `for t := range (struct{ yard.Yard }{}).All()`,
    `for t := range yard.Seq[yard.Truck](y.Each)`,
    `seq := y.All(); same := seq; for t := range same`,
    `_, seq := yard.Open(); for _, t := range seq`,
  )

  files: List<(Text, Text)> = [
    (
      "go.mod",
      "module x\ngo 1.23\nrequire y.io/yard v1.0.0\nrequire z.io/yard v1.0.0\nreplace z.io/yard => ./replaced",
    ),
    ("{folder}/yard.go", yard),
    (
      "a.go",
      "package a\nimport \"{path}\"\nfunc f(all []yard.Truck, y *yard.Yard) \{ {start} \{ t.Fuel-- } }",
    ),
  ]

  settings = ["GOROOT=/go", "GOMODCACHE=/cache"]
  with_files(files.map(file => (file.0[..], file.1[..])), settings: settings, scene: () => {
    words = if is_own {
      "give pointers to the originals, of type *yard.Truck"
    } else {
      "repair: store t back where it came from, after the change"
    }

    expect run_command("a.go").stdout.ends_with("{words}\n")
  })
}
