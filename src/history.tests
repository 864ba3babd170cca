fn doing(use: Use, field: Str) -> Node {
  Node { accesses: [Access { use, path: [:field(field)] }] }
}

const copied = Node { binds: true }

// Lists the nodes whose writes are lost.
fn lost_in(take nodes: List<Node>, take next: List<List<Size>>) -> List<Size> {
  flow = Flow(next)
  history = History(flow, nodes)
  var lost = List<Size>()
  for at, node in history.nodes {
    if node.accesses.any(access => history.is_lost(at, access)) { lost.push(at) }
  }

  lost
}

test "only a later read of the same field keeps a write" {
  expect lost_in([doing(:write, "Fuel"), doing(:read, "Fuel")], [[1], []]) == []
  expect lost_in([doing(:write, "Fuel"), doing(:read, "Name")], [[1], []]) == [0]
  expect lost_in([doing(:read, "Fuel"), doing(:write, "Fuel")], [[1], []]) == [1]
}

test "the next round of a loop reads the write, unless it makes a new copy" {
  expect lost_in([copied, doing(:read, "Fuel"), doing(:write, "Fuel")], [[1], [2], [1]]) == []
  expect lost_in([copied, doing(:read, "Fuel"), doing(:write, "Fuel")], [[1], [2], [0]]) == [2]
}

test "of updates in a row the last is lost, and in a loop they all are" {
  expect lost_in([doing(:update, "Fuel"), doing(:update, "Fuel")], [[1], []]) == [1]
  expect lost_in([doing(:update, "Fuel"), doing(:update, "Fuel")], [[1], [0]]) == [0, 1]
}

test "an earlier address or closure may read a write" {
  in_closure = Node { ..doing(:read, "Fuel"), is_delayed: true }
  expect lost_in([doing(:address, "Fuel"), doing(:write, "Fuel")], [[1], []]) == []
  expect lost_in([doing(:address, "Lock"), doing(:write, "Fuel")], [[1], []]) == [1]
  expect lost_in([in_closure, doing(:write, "Fuel")], [[1], []]) == []
}

test "a variable's value comes from the nearest bindings" {
  flow = Flow([[1, 2], [3], [3], [4], []])
  history = History(flow, [copied, copied, copied, doing(:write, "Fuel"), copied])
  expect history.bindings(3) == [false, true, true, false, false]
}

type Position = Size where it < 5
type Deed = nothing | bind | set_fuel | read_fuel | read_name | read_all

// Tries every run of up to `steps` nodes.
fn model_is_read(deeds: [Deed], jumps: [(Position, Position)], at: Size, steps: Int) -> Bool {
  for to, deed in deeds {
    if steps == 0 or not jumps.any(jump => jump.0 == at and jump.1 == to) { continue }
    if deed is :read_fuel | :read_all { return true }
    if deed is not :bind and model_is_read(deeds, jumps, to, steps - 1) { return true }
  }

  false
}

test "a write is lost exactly when no run reads it" (
  deeds: [Deed; 5],
  jumps: List<(Position, Position)>,
) {
  var next = List.filled(5, List<Size>()), expected = List<Size>()
  for (from, to) in jumps { next[from].push(to) }
  for at, deed in deeds {
    if deed is :set_fuel and not model_is_read(deeds, jumps, at, 5) { expected.push(at) }
  }

  nodes = deeds.map(deed => match deed {
    :nothing => Node {}
    :bind => copied
    :set_fuel => doing(:write, "Fuel")
    :read_fuel => doing(:read, "Fuel")
    :read_name => doing(:read, "Name")
    :read_all => Node { accesses: [Access { use: :read, path: [] }] }
  })

  expect lost_in(nodes, next) == expected
}
