// Works out which folder an import path names, as the go command would.
import ./folders { below, join }
import ./manifest { Manifest, Name }

// Where Go keeps the standard library's source, and the modules that it has downloaded.
pub data Installation { standard_library: Text, module_cache: Text? }

// A manifest, and the folder that it's in.
pub data Listing {
  folder: Text,
  manifest: Manifest,
  has_workspace_vendor: Bool = false,  // The vendor folder beside it was made by `go work vendor`.
}

// A module or a package. A library is somebody else's code, whose functions aren't looked into.
pub data Location { path: Text, folder: Text, is_library: Bool }

// A place to look for an import, and the folder of the module that it would be a part of.
pub data Candidate { package: Location, module: Text }

// Modules that are built together. Code that's in no module has a workspace with none.
pub type Workspace {
  pub readonly modules: List<Location>,
  dependencies: List<Location>,
  unlisted: List<Location>,      // those that are replaced, and that a dependency may require
  go_versions: Map<Text, Text>,  // by the folders of `modules`
  vendor: Text?,
  prefers_vendor: Bool,  // Otherwise that only stands in for what hasn't been downloaded.
  standard_library: Text,
}

const assumed_go_version = "1.16"  // This is what the go command takes a module's language to be.

// The module cache writes each capital letter as `!` and the small one.
fn escaped(name: Str) -> Text {
  var text = ""
  for char in name.chars {
    if char is 'A'..='Z' { text.push('!') }
    text.push_char(char.lower_ascii())
  }

  text
}

// Sorts versions from oldest to newest. Prereleases of one version go by their spelling.
fn version_key(version: Str) -> (List<Int>, Bool, Text) {
  (release, prerelease) = version.cut('+').0.trim_prefix("v").cut('-')
  (release.split('.').filter_map(number => number.to_int()), prerelease is none, "{version}")
}

// A manifest that gives no version counts as the oldest.
fn Listing.is_before(self, minor: Int) -> Bool {
  version_key(@manifest.go_version else "").0 < [1, minor]
}

// The first listing that replaces the module decides, and there an exact version comes before any.
fn locate(required: Name, listings: [Listing], cache: Text?) -> Location? {
  var source = required
  for listing in listings {
    replacements = listing.manifest.replacements
    replacement = replacements.first_where(each => each.from == required)
      else replacements.first_where(
        each => each.from == Name { path: required.path, version: none }
      )
      else continue

    if replacement.to.version is none {
      folder = join(listing.folder, replacement.to.path)
      return Location { path: required.path, folder, is_library: false }
    }

    source = replacement.to
    break
  }

  folder = join(try cache, escaped("{source.path}@{try source.version}"))
  Location { path: required.path, folder, is_library: true }
}

// `work` is the go.work file that lists the modules, if there is one.
pub fn Workspace.new(go: Installation, modules: [Listing], work: Listing?) -> Workspace {
  var listings = copy modules
  if work is some(listing) { listings.insert(0, listing) }

  var required = modules.flat_map(module => module.manifest.requirements)
  required.sort_by(name => version_key(name.version else ""))
  newest = Map.of(required, name => (name.path, name))

  // Before Go 1.17, a go.mod needn't list what its requirements require.
  unlisted = modules
    .filter(module => module.is_before(17))
    .flat_map(module => module.manifest.replacements.map(replacement => replacement.from))
    .filter(name => not newest.has(name.path))

  Workspace {
    modules: modules.filter_map(module => Location {
      path: try module.manifest.module_path,
      folder: module.folder,
      is_library: false,
    }),
    dependencies: newest.filter_map((_, name) => locate(name, listings, go.module_cache)),
    unlisted: unlisted.filter_map(name => locate(name, listings, go.module_cache)),
    go_versions: Map.of(
      modules,
      module => (module.folder, module.manifest.go_version else assumed_go_version),
    ),
    vendor: listings.first().map(top => join(top.folder, "vendor")),
    prefers_vendor: listings.first() is some(top)
      and not top.is_before(14)
      and top.has_workspace_vendor == (work is not none),
    standard_library: go.standard_library,
  }
}

// The standard library is a module named std, whose import paths don't begin with that name.
fn packages_in(modules: [Location], path: Str) -> List<Candidate> {
  modules.sorted_by(module => -module.path.size).filter_map(module => {
    rest = if module.path == "std" { "{path}" } else { try below(module.path, path) }
    package = Location { path, folder: join(module.folder, rest), is_library: module.is_library }
    Candidate { package, module: module.folder }
  })
}

fn library_in(top: Str, path: Str) -> Candidate {
  Candidate { package: Location { path, folder: join(top, path), is_library: true }, module: top }
}

fn Workspace.is_standard(self, package: Location) -> Bool {
  rest = below(@standard_library, package.folder) else return false
  package.is_library and rest.trim_prefix("vendor/") == package.path
}

// The places to look for an import, in order. The first that has Go files is the one.
pub fn Workspace.candidates(self, path: Str, importer: Location) -> List<Candidate> {
  if path.split('/').any(name => name is "" | "." | "..") { return [] }

  standard = library_in(@standard_library, path)
  if @is_standard(importer) {
    return [standard, library_in(join(@standard_library, "vendor"), path)]
  }

  var required = packages_in(@dependencies, path) + packages_in(@unlisted, path)
  if @vendor is some(vendor) {
    required.insert(if @prefers_vendor { 0 } else { required.size }, library_in(vendor, path))
  }

  packages_in(@modules, path) + [standard] + required
}

// The package in one of the user's folders.
pub fn Workspace.package_at(self, folder: Str) -> Location {
  for module in @modules.sorted_by(each => -each.folder.size) {
    rest = below(module.folder, folder) else continue
    path = if module.path == "std" { rest } else { "{module.path}/{rest}".trim_suffix("/") }
    return Location { path, folder, is_library: false }
  }

  Location { path: folder, folder, is_library: false }
}

// The version of the language in one of the user's folders. It's none outside a module.
pub fn Workspace.go_version_at(self, folder: Str) -> Text? {
  around = @go_versions.keys().filter(top => below(top, folder) is not none)
  @go_versions[try around.max_by(top => top.size)]
}
