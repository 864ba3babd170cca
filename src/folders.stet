// Absolute paths as text, with no slash at the end except in "/".

// Follows a path from a folder, unless the path is absolute.
pub fn join(folder: Str, path: Str) -> Text {
  whole = if path.starts_with("/") { "{path}" } else { "{folder}/{path}" }
  var names = List<Str>()
  for name in whole.split('/') {
    match name {
      "" | "." => {}
      ".." => _ = names.pop()
      else => names.push(name)
    }
  }

  "/{names.join("/")}"
}

pub fn parent(path: Str) -> Text { join(path, "..") }

// The rest of a path that's in `folder` or is that folder. This works for import paths too.
pub fn below(folder: Str, path: Str) -> Text? {
  if path == folder { return "" }
  "{try path.strip_prefix("{folder.trim_suffix("/")}/")}"
}

test join {
  "/a/b", "../c/./d/" => "/a/c/d"
  "/a/b", "/c"        => "/c"
  "/a", ""            => "/a"
  "/", ".."           => "/"
}

test below {
  "/a", "/a/b/c" => "b/c"
  "/a", "/a"     => ""
  "/a", "/ab"    => none
  "/", "/a"      => "a"
}
