// All of the tool's file access. It only reads.
import io
import system
import ./folders { below, join, parent }
import ./golang { Source }
import ./manifest
import ./workspace { Installation, Listing, Workspace }

// A go.mod may be anywhere above the code, and may name any folder as a replacement.
fn on_disk(path: Str) -> Path { system.any_path(path) }

pub fn real_path(path: Str) -> Text { io.real_path(on_disk(path)) }

pub fn is_folder(path: Str) -> Bool { io.stat(on_disk(path))?.kind is some(:folder) }

fn is_file(path: Str) -> Bool { io.stat(on_disk(path))?.kind is some(:file) }

fn is_hidden(name: Str) -> Bool { name.starts_with(".") or name.starts_with("_") }

// It's empty if there's no such folder.
pub fn go_files(folder: Str) -> List<Text> {
  if not is_folder(folder) { return [] }
  names =
    io.list_names(on_disk(folder)).filter(name => name.ends_with(".go") and not is_hidden(name))
  names.map(name => join(folder, name)).filter(path => is_file(path))
}

pub fn read_source(path: Str) -> Source { Source { path, contents: io.read(on_disk(path)) } }

fn is_searched(subfolder: Str) -> Bool {
  name = subfolder.split('/').last() else subfolder
  not is_hidden(name) and name is not "testdata" | "vendor"
}

// A folder and those below it, apart from the ones that Go's `./...` leaves out.
pub fn folders_in(top: Str, on_failure: fn(io.Error)) -> List<Text> {
  entries = io.walk(on_disk(top), path => is_searched(path), on_failure: (_, e) => on_failure(e))
  subfolders = entries.filter(entry => entry.stat.kind is :folder and is_searched(entry.name))
  ["{top}"] + subfolders.map(entry => join(top, entry.name))
}

fn read_text(path: Str) -> Text { io.read(on_disk(path)).utf8_lossy() }

fn read_listing(folder: Str, name: Str) -> Listing {
  vendored = join(folder, "vendor/modules.txt")
  Listing {
    folder,
    manifest: manifest.parse(read_text(join(folder, name))),
    has_workspace_vendor: is_folder(parent(vendored))
      and is_file(vendored)
      and read_text(vendored).starts_with("## workspace"),
  }
}

// The nearest folder, at or above this one, that has a file with the name.
fn find_upward(start: Str, name: Str) -> Text? {
  var folder: Text = start
  while not is_file(join(folder, name)) {
    if folder == "/" { return none }
    folder = parent(folder)
  }

  folder
}

pub fn module_of(folder: Str) -> Text? { find_upward(folder, "go.mod") }

// Whether a folder below a module's is in another module, which begins on the way down to it.
pub fn is_in_nested_module(folder: Str, module: Str) -> Bool {
  module_of(folder) is some(nearest) and nearest != module and below(module, nearest) is not none
}

// The workspace of the module in this folder, or of code that's in no module.
pub fn workspace_of(go: Installation, module: Text?) -> Workspace {
  folder = module else return Workspace(go, [], none)
  if find_upward(folder, "go.work") is some(top) {
    work = read_listing(top, "go.work")
    members = work.manifest.uses
      .map(used => join(top, used))
      .map(member => if is_folder(member) { real_path(member) } else { member })

    if members.has(folder) {
      return Workspace(go, members.map(member => read_listing(member, "go.mod")), work)
    }
  }

  Workspace(go, [read_listing(folder, "go.mod")], none)
}

// The source of the standard library, if Go is installed in this folder.
pub fn standard_library_in(root: Str) -> Text? {
  if is_folder(join(root, "src/runtime")) { real_path(join(root, "src")) } else { none }
}
