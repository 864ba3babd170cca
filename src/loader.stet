// Type-checks the packages of one workspace, each after those that it imports.
import io
import ./disk
import ./facts { Facts, Function, Position, Reliance }
import ./golang { Checker }
import ./workspace { Location, Workspace }

// Why some code wasn't checked.
pub type Trouble = invalid(facts.Problem) | unreadable(io.Error) | nothing_checked(Text)

pub type Loader {
  pub readonly workspace: Workspace,
  pub readonly functions: Map<Position, Function> = Map(),
  pub readonly reliances: List<Reliance> = [],
  pub readonly files: List<Text> = [],  // those that were used, apart from libraries'
  pub readonly troubles: List<Trouble> = [],
  checker: Checker,
  wanted: Map<Text, List<Text>>,
  listed: Map<Text, List<Text>> = Map(),
  started: Set<Text> = Set(),
  untested: Map<Text, List<Text>> = Map(),  // the imports of the tests that are still unchecked
}

// Whether these have each problem that Go's checker has found, in the calls that a claim is about.
pub spec fn has_every_problem(troubles: [Trouble]) -> Bool {
  every Checker.check returned found {
    found.problem is not some(problem) or troubles.has(:invalid(problem))
  }
    and every Checker.check_tests returned found {
      found.problem is not some(problem) or troubles.has(:invalid(problem))
    }
}

// `wanted` gives the files in each folder that will be passed to `load`.
pub fn Loader.new(take workspace: Workspace, take wanted: Map<Text, List<Text>>) -> Loader {
  Loader { workspace, checker: Checker.new(), wanted }
}

fn Loader.files_in(edit self, folder: Str) -> List<Text> {
  if (@wanted.get(folder) else @listed.get(folder)) is some(files) { return files }
  files = disk.go_files(folder) catch e {
    @troubles.push(:unreadable(e))
    []
  }

  @listed[folder] = files
  files
}

fn Loader.find(edit self, import_path: Str, importer: Location) -> Location? {
  for candidate in @workspace.candidates(import_path, importer) {
    package = candidate.package
    if @files_in(package.folder).is_empty() { continue }
    if package.is_library {
      return Location { ..package, is_library: not @wanted.has(package.folder) }
    }

    // A method is known by its position, so the user's folders each have to have one name.
    folder = {
      if disk.is_in_nested_module(package.folder, candidate.module) { continue }
      disk.real_path(package.folder)
    } catch e {
      @troubles.push(:unreadable(e))
      continue
    }

    return Location { ..package, folder }
  }

  none
}

// Returns the folder of each import that was found. The type checker reports the others.
fn Loader.check_imports(edit self, import_paths: [Text], importer: Location) -> Map<Text, Text> {
  claim (old @troubles).is_prefix_of(@troubles) and has_every_problem(@troubles)

  var found = Map<Text, Text>()
  for path in import_paths {
    imported = @find(path, importer) else continue
    @check(imported)
    found[path] = imported.folder
  }

  found
}

fn Loader.keep(edit self, take found: Facts) {
  if found.problem is some(problem) { @troubles.push(:invalid(problem)) }
  @reliances.append(take found.reliances)
  for function in take found.functions { @functions.put(copy function.at, function) }
}

fn Loader.check(edit self, package: Location) {
  claim (old @troubles).is_prefix_of(@troubles) and has_every_problem(@troubles)

  if @started.has(package.folder) { return }
  @started.add(package.folder)

  paths = @files_in(package.folder)
    .filter(path => not (package.is_library and path.ends_with("_test.go")))
  sources = paths.map(path => disk.read_source(path)) catch e {
    @troubles.push(:unreadable(e))
    return
  }

  go_version = @workspace.go_version_at(package.folder)
  parsed = @checker.parse(package.folder, sources, package.is_library, go_version)
  imports = @check_imports(parsed.imports, package)
  @keep(@checker.check(package.folder, package.path, imports))
  if not package.is_library {
    @files.append(parsed.files)
    @untested[package.folder] = parsed.test_imports
  }
}

// Checks one of the user's packages, with its tests.
pub fn Loader.load(edit self, folder: Str) {
  claim (old @troubles).is_prefix_of(@troubles) and has_every_problem(@troubles)

  package = @workspace.package_at(folder)
  @check(package)
  test_imports = @untested.swap_remove(folder) else return
  imports = @check_imports(test_imports, package)
  @keep(@checker.check_tests(folder, imports))
}
