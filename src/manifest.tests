test "single lines, blocks, quotes and comments" {
  text = """
    module "example.com/sim" // the name
    go 1.23
    require example.com/a v1.0.0
    require(
    \texample.com/b v2.0.0+incompatible// indirect
    \t// example.com/old v1.0.0
    )
    exclude (
    \texample.com/c v1.0.0
    )
    replace example.com/a => "../my a"
    replace (
    \texample.com/b v2.0.0 => example.com/fork v2.0.1
    \tnonsense =>
    )
    use ./tools
    """

  expect parse(text) == Manifest {
    module_path: "example.com/sim",
    go_version: "1.23",
    requirements: [
      Name { path: "example.com/a", version: "v1.0.0" },
      Name { path: "example.com/b", version: "v2.0.0+incompatible" },
    ],
    replacements: [
      Replacement {
        from: Name { path: "example.com/a", version: none },
        to: Name { path: "../my a", version: none },
      },
      Replacement {
        from: Name { path: "example.com/b", version: "v2.0.0" },
        to: Name { path: "example.com/fork", version: "v2.0.1" },
      },
    ],
    uses: ["./tools"],
  }
}

test "whatever precedes it, a last line outside a block names the module" (text: Text) {
  expect parse("{text}\n)\r\nmodule sim\r\n").module_path == "sim"
}
