import file_details
import system { FakeDisk }

with Fs, Disk, FileInfo, FileControl = FakeDisk.new()

test "a folder that can't be read is a trouble, and the rest is still checked" {
  Disk.write_file("/sim/a.go", "package a\nfunc f(t struct\{ n int }) \{ t.n++ }")
  Disk.write_file("/sim/locked/b.go", "package b")
  file_details.chmod("/sim/locked", 0)
  found = run(Installation { standard_library: "/go/src", module_cache: none }, ["/sim"])
  expect found.findings.size == 1
  expect found.troubles is [:unreadable(e)] and "{e}" == "\"/sim/locked\": access is denied"
}
