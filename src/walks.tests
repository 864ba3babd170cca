const node_count = 6

type Node = Size where it < node_count

fn edges_of(pairs: [(Node, Node)]) -> List<List<Size>> {
  var edges = List.filled(node_count, List<Size>())
  for (from, to) in pairs { edges[from].push(to) }
  edges
}

test "a start is only reached around a cycle" {
  expect reach([[1], []], [false, false], [0]) == [false, true]
  expect reach([[1], [0]], [false, false], [0]) == [true, true]
}

test "a walk ends at a stop" {
  expect reach([[1], [2], []], [false, true, false], [0]) == [false, true, false]
}

test "reach agrees with a plain model" (
  pairs: List<(Node, Node)>,
  stops: [Bool; 6],
  starts: List<Node>,
) {
  var expected = List.filled(node_count, false)
  for _ in 0..node_count {
    for (from, to) in pairs {
      if starts.has(from) or expected[from] and not stops[from] { expected[to] = true }
    }
  }

  expect reach(edges_of(pairs), stops, starts) == expected
}

test "a reversed graph has the same walks, backward" (
  pairs: List<(Node, Node)>,
  stops: [Bool; 6],
  from: Node,
  to: Node,
) {
  edges = edges_of(pairs)
  expect reach(edges, stops, [from])[to] == reach(reversed(edges), stops, [to])[from]
}
