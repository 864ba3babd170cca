// Reads what's needed to find packages from a go.mod or go.work file. The go command is the judge
// of those files, so a line that makes no sense is passed over. An import that needed it then
// fails.

// A module's path, or a folder. Only the right side of a replacement can be a folder, and there it
// has no version. On the left, no version means any.
pub data Name { path: Text, version: Text? }

pub data Replacement { from: Name, to: Name }

pub data Manifest {
  module_path: Text? = none,
  go_version: Text? = none,
  requirements: List<Name> = [],
  replacements: List<Replacement> = [],
  uses: List<Text> = [],  // the folders of a go.work file's modules
}

// Splits a line into words, without their quotes, as far as its comment.
fn words_of(line: Str) -> List<Text> {
  var words = List<Text>(), word = "", quote: Char? = none
  for char in line.chars {
    if char == quote {
      quote = none
    } else if quote is not none {
      word.push_char(char)
    } else if char is '"' | '`' {
      quote = char
    } else if char == '/' and word.ends_with("/") {
      _ = word.pop()
      break
    } else if char.is_space() or char is '(' | ')' {
      if not word.is_empty() { words.push(replace(edit word, "")) }
      if not char.is_space() { words.push("{char}") }
    } else {
      word.push_char(char)
    }
  }

  if not word.is_empty() { words.push(word) }
  words
}

fn name_of(words: [Text]) -> Name? {
  match words {
    [path] => Name { path, version: none }
    [path, version] => Name { path, version }
    else => none
  }
}

fn replacement_of(words: [Text]) -> Replacement? {
  arrow = try words.find("=>")
  Replacement { from: try name_of(words[..arrow]), to: try name_of(words[arrow + 1..]) }
}

fn Manifest.add(edit self, verb: Str, words: [Text]) {
  match (verb, words) {
    ("module", [path]) => @module_path = path
    ("go", [version]) => @go_version = version
    ("require", [path, version]) => @requirements.push(Name { path, version })
    ("use", [folder]) => @uses.push(folder)
    ("replace", _) => if replacement_of(words) is some(found) { @replacements.push(found) }
    else => {}
  }
}

pub fn parse(text: Str) -> Manifest {
  var manifest = Manifest {}, block: Text? = none
  for line in text.lines() {
    words = words_of(line)
    match words {
      [] => {}
      [")"] => block = none
      [verb, "("] => block = verb
      [first, ..] => if block is some(verb) {
        manifest.add(verb, words)
      } else {
        manifest.add(first, words[1..])
      }
    }
  }

  manifest
}
