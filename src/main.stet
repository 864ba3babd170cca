// lostwrite [PATH...]
import cli
import io
import system
import ./disk
import ./folders { join }
import ./report { Report }
import ./survey
import ./workspace { Installation }

// Finds changes that Go code makes to a copy of a struct, and then throws away. Each PATH is a Go
// file, or a folder to search all the way down. With none, it searches the current folder. It exits
// with 0 if nothing is lost, 1 if something is, and 2 if some code couldn't be checked.
data Options { paths: List<cli.File> }

Options is cli.Cli { paths as "PATH" }

// As for the go command, an empty variable counts as unset.
fn nonempty(value: system.Setting?) -> Text? {
  text = try value
  if text.is_empty() { none } else { "{text}" }
}

// Go's source is in GOROOT, or else beside the folder of the go command.
fn standard_library(working_folder: Str) -> Text? {
  if nonempty(Env.get("GOROOT")) is some(root) {
    return disk.standard_library_in(join(working_folder, root))
  }

  for folder in (try nonempty(Env.get("PATH"))).split(':') {
    // As in a shell, a folder that can't be searched is passed over.
    command = disk.real_path("{folder}/go") catch _ { continue }
    if disk.standard_library_in(join(command, "../..")) is some(found) { return found }
  }

  none
}

fn module_cache() -> Text? {
  if nonempty(Env.get("GOMODCACHE")) is some(cache) { return cache }
  if nonempty(Env.get("GOPATH")) is some(list) { return join(list.cut(':').0, "pkg/mod") }
  join(try nonempty(Env.get("HOME")), "go/pkg/mod")
}

fn run(options: Options) -> u8 {
  // All that it prints is the survey's report.
  claim before io.write_stdout(text) {
    any survey.run returned found {
      any disk.real_path returned working_folder {
        text == report.printable(Report { working_folder }.lines(found)).bytes
      }
    }
  }

  claim io.write_stdout.calls.size <= 1
  claim never uses Stdout except [io.write_stdout]

  // Unless it exits with 2, it has printed that, and the exit code is the survey's.
  claim if succeeds and result != 2 {
    io.write_stdout returned _
      and any survey.run returned found { result == report.exit_code(found) }
  }

  claim if succeeds and result == 2 {
    standard_library returned none
      or io.write_stdout failed _
      or any survey.run returned found { found.troubles.size > 0 }
  }

  working_folder = disk.real_path(".")
  library = standard_library(working_folder)
    else return io.report(2, "lostwrite: can't find Go's standard library, so set GOROOT")

  var operands: List<Text> = options.paths.map(path => "{path.setting()}")
  if operands.is_empty() { operands.push(".") }
  found =
    survey.run(Installation { standard_library: library, module_cache: module_cache() }, operands)

  words = Report { working_folder }
  io.write_stdout(report.printable(words.lines(found))) catch e {
    return io.report(2, "lostwrite: output was lost: {e}")
  }

  for trouble in found.troubles { io.print_error(words.trouble(trouble)) }
  report.exit_code(found)
}

fn main() -> u8 {
  options = cli.read<Options>("lostwrite") catch e { return cli.report(e) }
  run(options) catch e { io.report(2, "lostwrite: {e}") }
}
