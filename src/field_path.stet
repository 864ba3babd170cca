// The way from a Go variable to a part of it, as in `truck.Tires[2].Wear`.

// One step of a path. Steps that Go leaves implicit, through an embedded field or a pointer to a
// struct, are spelled out.
pub type Step =
  | field(Text)
  | array_element(Int?)  // The index is none unless it's a constant.
  | pointer
  | slice_element
  | map_element

// Copying a struct copies its fields and arrays, but not what its pointers, slices and maps lead
// to.
table leaves_variable(step: Step) -> Bool {
  :field(_) or :array_element(_)             => false
  :pointer or :slice_element or :map_element => true
}

// Whether the path ends in storage that a copy shares with its original.
pub fn is_shared(path: [Step]) -> Bool {
  claim result == (path.has(:pointer) or path.has(:slice_element) or path.has(:map_element))

  path.any(step => leaves_variable(step))
}

// The path as far as it stays inside the variable.
pub fn own_part(path: [Step]) -> List<Step> {
  claim result.is_prefix_of(path) and not is_shared(result)
  claim if not is_shared(path) { result == path }

  copy path[..path.find_where(step => leaves_variable(step)) else path.size]
}

// What's left of `path` once `other` has ended.
pub fn beyond(path: [Step], other: [Step]) -> [Step] { path[min(path.size, other.size)..] }

// Writes a path as Go would, with `_` for an index that isn't known.
pub fn spell(variable: Str, path: [Step]) -> Text {
  var text: Text = variable
  for step in path {
    match step {
      :field(name) => text.add(".{name}")
      :array_element(some(index)) => text.add("[{index}]")
      :array_element(none) | :slice_element | :map_element => text.add("[_]")
      :pointer => text = "(*{text})"
    }
  }

  text
}

fn are_apart(a: Step, b: Step) -> Bool {
  match (a, b) {
    (:field(first), :field(second)) => first != second
    (:array_element(some(first)), :array_element(some(second))) => first != second
    else => false
  }
}

// Whether two paths from one variable may have storage in common, or one may lead through the
// other.
pub fn overlap(a: [Step], b: [Step]) -> Bool {
  // They only miss each other by different fields, or different constant indexes.
  claim result == every at in 0..min(a.size, b.size) {
    a[at] == b[at]
      or not (a[at] is :field(_) and b[at] is :field(_)
        or a[at] is :array_element(some(_)) and b[at] is :array_element(some(_)))
  }

  for at in 0..min(a.size, b.size) {
    if are_apart(a[at], b[at]) { return false }
  }

  true
}

// Whether `path` may lead to `cell`, or to a struct or an array that holds it, or through it. A
// cell is one value in a running program, so its indexes are all known.
pub spec fn may_touch(path: [Step], cell: [Step]) -> Bool {
  every at in 0..min(path.size, cell.size) {
    path[at] == cell[at] or path[at] is :array_element(none) and cell[at] is :array_element(_)
  }
}

// If a write may change a cell, it overlaps every path that may touch that cell.
pub proof fn overlap_misses_nothing(written: [Step], other: [Step], cell: [Step]) {
  require written.size <= cell.size, may_touch(written, cell), may_touch(other, cell)

  claim overlap(written, other)
}

// Using one field says nothing about another field of the same struct.
pub proof fn other_fields_are_apart(a: [Step], b: [Step], at: Size, first: Text, second: Text) {
  require at < a.size, at < b.size, a[at] == :field(first), b[at] == :field(second), first != second

  claim not overlap(a, b)
}
