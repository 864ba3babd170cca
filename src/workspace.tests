const go = Installation { standard_library: "/go/src", module_cache: "/cache" }

fn listing(folder: Str, text: Str) -> Listing { Listing { folder, manifest: manifest.parse(text) } }

fn folders_for(workspace: Workspace, path: Str) -> List<Text> {
  workspace.candidates(path, workspace.package_at("/sim")).map(found => found.package.folder)
}

fn sim(lines: Str) -> Workspace {
  Workspace(go, [listing("/sim", "module x.io/sim\ngo 1.23\n{lines}")], none)
}

test "the module comes first, then the standard library, the vendor folder and the cache" {
  expect folders_for(sim(""), "x.io/sim/fleet")[0] == "/sim/fleet"
  expect folders_for(sim("require x.io/Geo v1.2.0"), "x.io/Geo/maps")
    == ["/go/src/x.io/Geo/maps", "/sim/vendor/x.io/Geo/maps", "/cache/x.io/!geo@v1.2.0/maps"]
}

test "the longest module path is tried first" {
  expect folders_for(sim("require x.io/a v1.0.0\nrequire x.io/a/v2 v2.0.0"), "x.io/a/v2/b")[2..]
    == ["/cache/x.io/a/v2@v2.0.0/b", "/cache/x.io/a@v1.0.0/v2/b"]
}

test "a replacement names a folder or another module" {
  required = "require x.io/a v1.0.0\nreplace x.io/a => ../a\n"
  expect folders_for(sim(required), "x.io/a").last() == "/a"
  expect folders_for(sim("{required}replace x.io/a v0.9.0 => x.io/b v1.1.0"), "x.io/a").last()
    == "/a"
  expect folders_for(sim("{required}replace x.io/a v1.0.0 => x.io/b v1.1.0"), "x.io/a").last()
    == "/cache/x.io/b@v1.1.0"
}

test "modules in one workspace find each other, and share the newest version of the rest" {
  modules = [
    listing("/sim", "module x.io/sim\nrequire x.io/a v1.10.0"),
    listing("/ui", "module x.io/ui\nrequire x.io/a v1.9.0\nrequire x.io/a v1.10.0-rc1"),
  ]

  workspace = Workspace(go, modules, listing("/", "use ./sim\nuse ./ui"))
  expect folders_for(workspace, "x.io/ui")[0] == "/ui"
  expect folders_for(workspace, "x.io/a")[1..] == ["/cache/x.io/a@v1.10.0", "/vendor/x.io/a"]
}

test "a vendor folder that Go wouldn't use comes last" {
  module = listing("/sim", "module x.io/sim\nrequire x.io/a v1.0.0\n{each("", "go 1.13")}")
  expect folders_for(Workspace(go, [module], none), "x.io/a").last() == "/sim/vendor/x.io/a"

  work = Listing { ..listing("/", "go 1.23\nuse ./sim"), has_workspace_vendor: true }
  expect folders_for(Workspace(go, [module], work), "x.io/a")[1] == "/vendor/x.io/a"
}

test "a replacement that isn't required only counts before Go 1.17" {
  expect not folders_for(sim("replace x.io/a => ../a"), "x.io/a").has("/a")
  expect folders_for(sim("go 1.16\nreplace x.io/a => ../a"), "x.io/a").has("/a")
}

test "the standard library has its own vendor folder" {
  net = Location { path: "net", folder: "/go/src/net", is_library: true }
  expect sim("").candidates("x.io/dns", net).map(found => found.package.folder)
    == ["/go/src/x.io/dns", "/go/src/vendor/x.io/dns"]
}

test "an import can't climb out of where packages are kept" {
  expect folders_for(sim(""), each("../secret", "/etc", "fmt/../../x", "")) == []
}

test "a folder's import path" {
  expect sim("").package_at("/sim").path == "x.io/sim"
  expect sim("").package_at("/sim/fleet").path == "x.io/sim/fleet"
}

test "the standard library can be searched as a module of its own" {
  workspace = Workspace(go, [listing("/go/src", "module std")], none)
  net = workspace.package_at("/go/src/net")
  expect net.path == "net"
  expect workspace.candidates("io", net)[0].package
    == Location { path: "io", folder: "/go/src/io", is_library: false }
}

test "the nearest module gives the version of Go" {
  modules = [listing("/sim", "module a\ngo 1.21"), listing("/sim/ui", "module b\ngo 1.23")]
  workspace = Workspace(go, modules, listing("/", "go 1.24\nuse ./sim\nuse ./sim/ui"))
  expect workspace.go_version_at("/sim/fleet") == "1.21"
  expect workspace.go_version_at("/sim/ui") == "1.23"
  expect workspace.go_version_at("/elsewhere") is none
}
