// Go's parser and type checker. They run in a sandbox, and see only the sources that are passed in.
import ./facts { Facts }

pub data Source { path: Text, contents: List<u8> }

pub data Parsed {
  files: List<Text>,  // the paths of the sources that were used
  imports: List<Text>,
  test_imports: List<Text>,
}

// A set of packages that may import each other. Each is known by its folder.
pub foreign type Checker

pub port Go {
  Checker.new() -> Checker

  // Parses those of the sources that this system's build would use. Of a library, only the
  // declarations matter, so it never has facts. `go_version` is that of their module.
  Checker.parse(
    edit self,
    folder: Str,
    sources: [Source],
    is_library: Bool,
    go_version: Text?,
  ) -> Parsed

  // Checks a parsed package, without its tests. `imports` gives the folder for each import path
  // that was found. Check those first.
  Checker.check(edit self, folder: Str, import_path: Str, imports: Map<Text, Text>) -> Facts

  // Checks the tests of a package that has been checked.
  Checker.check_tests(edit self, folder: Str, imports: Map<Text, Text>) -> Facts
}
