// Looks for lost writes in the files and folders that the user named.
import ./disk
import ./facts { Reliance }
import ./finder { Finding }
import ./folders
import ./loader { Loader, Trouble, has_every_problem }
import ./workspace { Installation, Workspace }

pub data Survey {
  findings: List<Finding> = [],
  reliances: Set<Reliance> = Set(),
  troubles: List<Trouble> = [],
}

// The work in one workspace.
type Batch {
  workspace: Workspace,
  packages: Map<Text, List<Text>> = Map(),  // the files of each package, by folder
  requested: Set<Text> = Set(),             // the files to report on
}

fn Survey.add_trouble(edit self, take trouble: Trouble) { _ = @troubles.push_unique(trouble) }

// The Go files in a folder and those below it.
fn Survey.files_below(edit self, top: Str) -> List<Text> {
  claim @findings == old @findings and (old @troubles).is_prefix_of(@troubles)

  var files = List<Text>()
  for folder in disk.folders_in(top, e => @add_trouble(:unreadable(e))) {
    files.append(disk.go_files(folder)) catch e { @add_trouble(:unreadable(e)) }
  }

  files
}

// A folder is searched all the way down, so `./...` means the same as `.`.
fn Survey.files_named(edit self, operand: Str) -> List<Text> {
  path = disk.real_path(operand.trim_suffix("/..."))
  if disk.is_folder(path) { return @files_below(path) }
  if path.ends_with(".go") { [path] } else { [] }
}

// In a module, a file is checked with the rest of its package. Outside one, the files that were
// named make up the package, as they do for `go vet`.
fn add_package(edit batches: List<Batch>, go: Installation, folder: Str, named: [Text]) {
  module = disk.module_of(folder)
  files = if module is none { copy named } else { disk.go_files(folder) }
  workspace = disk.workspace_of(go, module)
  if not batches.any(batch => batch.workspace == workspace) { batches.push(Batch { workspace }) }
  edit batch = batches.first_where(each => each.workspace == workspace) else panic("it was added")
  batch.packages[folder] = files
  batch.requested.extend(named)
}

// Loads every package of the workspace's modules, whether or not it was asked for.
fn Survey.load_all(edit self, edit loader: Loader) {
  claim @findings == old @findings and (old @troubles).is_prefix_of(@troubles)
  claim (old loader.troubles).is_prefix_of(loader.troubles) and has_every_problem(loader.troubles)

  for module in copy loader.workspace.modules {
    for folder in Set.of(@files_below(module.folder).map(file => folders.parent(file))) {
      if disk.module_of(folder) == module.folder { loader.load(folder) }
    }
  }
}

// Whether the survey has every finding that the finder has given, and no other.
spec fn has_what_was_found(survey: Survey) -> Bool {
  every finder.findings_in returned found {
    every finding in found { survey.findings.has(finding) }
  }
    and every finding in survey.findings {
      any finder.findings_in returned found { found.has(finding) }
    }
}

// Returns the files that this system's build uses.
fn Survey.search(edit self, batch: Batch) -> List<Text> {
  claim any finder.findings_in(_, files) returned _ { files == batch.requested }
  claim every finder.findings_in returned found { @findings == old @findings + found }
  claim (old @troubles).is_prefix_of(@troubles) and has_every_problem(@troubles)

  var loader = Loader(batch.workspace, batch.packages)
  for folder, _ in batch.packages { loader.load(folder) }
  findings = finder.findings_in(loader.functions, batch.requested)

  // What a pointer receiver breaks may be in any package that can import its type.
  if findings.any(finding => finding.suggests_pointer_receiver()) {
    @load_all(edit loader) catch e { @add_trouble(:unreadable(e)) }
  }

  @findings.append(findings)
  @reliances.extend(loader.reliances)
  prove has_every_problem(loader.troubles)
  for at, trouble in loader.troubles {
    invariant (old @troubles).is_prefix_of(@troubles)
    invariant every done in loader.troubles[..at] { @troubles.has(done) }

    @add_trouble(trouble)
  }

  loader.files
}

pub fn run(go: Installation, operands: [Text]) -> Survey {
  claim has_what_was_found(result) and has_every_problem(result.troubles)

  // It's never clean for want of looking.
  claim if operands.size > 0 and result.troubles.is_empty() { finder.findings_in called }

  var survey = Survey {}, named = Map<Text, List<Text>>()
  for operand in operands {
    files = survey.files_named(operand) catch e {
      survey.add_trouble(:unreadable(e))
      continue
    }

    named[operand] = files
  }

  var batches = List<Batch>(), built = Set<Text>()
  all_files = Set.of(named.values().flat_map(files => files)).keys()
  for folder, files in all_files.group_by(file => folders.parent(file)) {
    add_package(edit batches, go, folder, files) catch e { survey.add_trouble(:unreadable(e)) }
  }

  prove if operands.size > 0 { named.size > 0 or survey.troubles.size > 0 }
  for batch in batches {
    invariant has_what_was_found(survey) and has_every_problem(survey.troubles)
    invariant built.is_empty() or finder.findings_in called

    built.extend(survey.search(batch))
  }

  for operand, files in named {
    if not files.any(file => built.has(file)) { survey.add_trouble(:nothing_checked(operand)) }
  }

  survey.findings.sort_by(finding => finding.writes[0].at)
  survey
}
