// Everything that a function may do to one variable, and in what order. This is where a write is
// judged lost or not.
import ./field_path { Step, is_shared, overlap }
import ./walks

// Which of a function's nodes may run right after which.
pub type Flow { pub readonly next: List<List<Size>>, previous: List<List<Size>> }
  claim walks.is_graph(@next) and walks.is_graph(@previous) and @previous.size == @next.size
  claim walks.is_reversed(@next, @previous) and walks.is_reversed(@previous, @next)

pub fn Flow.new(take next: List<List<Size>>) -> Flow {
  require next.all(targets => targets.all(target => target < next.size))

  claim result.next == old next

  Flow { previous: walks.reversed(next), next }
}

pub fn Flow.size(self) -> Size { @next.size }

// Says for each node whether it may run before one of `ends`, with no node that's marked in
// between.
fn Flow.search_back(self, stops: [Bool], ends: [Size]) -> List<Bool> {
  proved require stops.size == @next.size, every end in ends { end < @next.size }

  claim result.size == @next.size
  claim every node in 0..@next.size {
    result[node] == any end in ends { walks.leads(@next, stops, node, end) }
  }

  prove every end in ends {
    every node in 0..@next.size {
      walks.leads(@previous, stops, end, node) == walks.leads(@next, stops, node, end)
    }
  } by {
    if walks.leads(@previous, stops, end, node) {
      walks.leads_back(@previous, @next, stops, end, node)
    }
  }

  walks.reach(@previous, stops, ends)
}

fn Flow.marking(self, nodes: [Size]) -> List<Bool> {
  claim result.size == @next.size
  claim every node in 0..@next.size { result[node] == nodes.has(node) }
  claim result == walks.marks(@next.size, nodes)

  var marks = List.filled(@next.size, false)
  for node in nodes { marks[node] = true }
  marks
}

// Says for each node whether it may run after one of `starts`, with none of `stops` in between.
pub fn Flow.after(self, starts: [Size], stops: [Size]) -> List<Bool> {
  require starts.all(start => start < @next.size)

  claim result.size == @next.size
  claim every node in 0..@next.size {
    result[node] == any start in starts { walks.leads_around(@next, stops, start, node) }
  }

  walks.reach(@next, @marking(stops), starts)
}

// Says for each node whether it may run before one of `ends`, with none of `stops` in between.
pub fn Flow.before(self, ends: [Size], stops: [Size]) -> List<Bool> {
  require ends.all(end => end < @next.size)

  claim result.size == @next.size
  claim every node in 0..@next.size {
    result[node] == any end in ends { walks.leads_around(@next, stops, node, end) }
  }

  @search_back(@marking(stops), ends)
}

// Says for each node whether it may run after `first` last did, and no later than one of `lasts`.
pub fn Flow.between(self, first: Size, lasts: [Size]) -> List<Bool> {
  require first < @next.size, lasts.all(last => last < @next.size)

  claim result.size == @next.size
  claim every node in 0..@next.size {
    result[node] == any last in lasts {
      node != first and (node == last or walks.leads_around(@next, [first], node, last))
    }
  }

  claim every last in lasts {
    every start: Size, run: List<Size> {
      if @leads(start, run, last, first) { result[start] }
    }
  }

  var earlier = @before(lasts, [first])
  prove every last in lasts {
    every start: Size, run: List<Size> {
      if @leads(start, run, last, first) { earlier[start] }
    }
  } by {
    walks.walk_leads(@next, walks.marks(@next.size, [first]), start, walks.Walk { nodes: run })
  }

  for last in lasts { earlier[last] = true }
  earlier[first] = false
  earlier
}

// Whether the function may get from `start` to `last` through the nodes of `run`, and not
// `avoided`.
pub spec fn Flow.leads(self, start: Size, run: [Size], last: Size, avoided: Size) -> Bool {
  start < @next.size
    and start != avoided
    and not run.has(avoided)
    and walks.is_walk(@next, List.filled(@next.size, false), start, run)
    and run[run.size - 1] == last
}

pub type Use =
  | read
  | write
  | update   // a write, such as `t.Fuel -= 1`, that only reads the old value to make the new one
  | address  // After `&t.Fuel`, any code may read the field at any time.

pub data Access { use: Use, path: List<Step> }

// What one node does to the variable. Its reads come before its writes.
pub data Node {
  accesses: List<Access> = [],
  binds: Bool = false,  // The variable is declared or given a fresh value, so older writes end.
  // It's in a closure, or a `go` or `defer` call, so it may run at any time.
  is_delayed: Bool = false,
}

pub type History { pub readonly flow: read Flow, pub readonly nodes: List<Node> }
  where nodes.size == flow.next.size

pub fn History.new(flow: Flow, take nodes: List<Node>) -> History { History { flow, nodes } }

// Whether the access uses the value at `written`. Even a write does if it goes through a pointer, a
// slice or a map that's stored there.
fn Access.reads(self, written: [Step]) -> Bool {
  (@use is :read | :address or is_shared(@path)) and overlap(written, @path)
}

fn Access.exposes(self, written: [Step]) -> Bool {
  @use is :address and not is_shared(@path) and overlap(written, @path)
}

fn Access.updates(self, written: [Step]) -> Bool { @use is :update and overlap(written, @path) }

// Whether the function may get from node `at` to node `other` with the same copy throughout.
pub spec fn History.leads(self, at: Size, other: Size) -> Bool {
  walks.leads(@flow.next, @nodes.map(node => node.binds), at, other)
}

// Says for each node whether it may run after `at`, while the variable is still the same copy.
fn History.later(self, at: Size) -> List<Bool> {
  proved require at < @nodes.size

  claim result.size == @nodes.size
  claim every node in 0..@nodes.size { result[node] == @leads(at, node) }

  walks.reach(@flow.next, @nodes.map(node => node.binds), [at])
}

// The same for the nodes that may run before it.
fn History.earlier(self, at: Size) -> List<Bool> {
  proved require at < @nodes.size

  claim result.size == @nodes.size
  claim every node in 0..@nodes.size { result[node] == @leads(node, at) }

  @flow.search_back(@nodes.map(node => node.binds), [at])
}

fn History.is_unordered(self, a: Size, b: Size) -> Bool {
  @nodes[a].is_delayed or @nodes[b].is_delayed
}

// Says for each node whether it may find the variable as node `at` leaves it.
pub fn History.followers(self, at: Size) -> List<Bool> {
  require at < @nodes.size

  claim result.size == @nodes.size
  claim every node in 0..@nodes.size { result[node] == @timing(node, at).may_be_after }

  var later = @later(at)
  for node in 0..@nodes.size {
    if @is_unordered(at, node) { later[node] = true }
  }

  later
}

// Whether node `reader` can see what node `at` writes to `written`. `later` is what follows `at`.
fn History.sees(self, reader: Size, at: Size, written: [Step], later: [Bool]) -> Bool {
  may_follow = later[reader] or @is_unordered(at, reader)
  @nodes[reader].accesses.any(
    access => access.exposes(written) or may_follow and access.reads(written)
  )
}

// Whether any node may read what node `at` writes to `written`. Updates don't count.
pub fn History.is_read(self, at: Size, written: [Step]) -> Bool {
  require at < @nodes.size

  claim result == any reader in 0..@nodes.size { @sees(reader, at, written, @later(at)) }

  later = @later(at)
  for reader in 0..@nodes.size {
    if @sees(reader, at, written, later) { return true }
  }

  false
}

// Whether an update takes the written value further. Updates that feed each other around a loop
// don't count, since none of them is the last.
fn History.is_passed_on(self, at: Size, write: Access) -> Bool {
  require at < @nodes.size

  claim result == any index, node in @nodes {
    timing = @timing(index, at)
    index != at
      and timing.may_be_after
      and not (write.use is :update and timing.may_be_before)
      and any other in node.accesses { other.updates(write.path) }
  }

  later = @later(at)
  earlier = @earlier(at)
  for index, node in @nodes {
    if index == at or not node.accesses.any(access => access.updates(write.path)) { continue }
    may_follow = later[index] or @is_unordered(at, index)
    feeds_back = write.use is :update and (earlier[index] or @is_unordered(at, index))
    if may_follow and not feeds_back { return true }
  }

  false
}

// When another access may happen, compared with a write. If either is delayed, any order may.
pub spec data Timing { is_same_node: Bool, may_be_after: Bool, may_be_before: Bool }

// The rule for when one access keeps a write from being lost, as NOTES.md gives it.
pub spec fn keeps(other: Access, write: Access, timing: Timing) -> Bool {
  if not overlap(write.path, other.path) { return false }
  if is_shared(other.path) and timing.may_be_after { return true }

  match other.use {
    :read => timing.may_be_after
    :write => false
    :address => not is_shared(other.path)
    :update => timing.may_be_after
      and not timing.is_same_node
      and not (write.use is :update and timing.may_be_before)
  }
}

pub spec fn History.timing(self, other: Size, at: Size) -> Timing {
  is_delayed = @nodes[at].is_delayed or @nodes[other].is_delayed
  Timing {
    is_same_node: other == at,
    may_be_after: is_delayed or @leads(at, other),
    may_be_before: is_delayed or @leads(other, at),
  }
}

// Whether `access`, which node `at` makes, is a write that dies with the variable.
pub fn History.is_lost(self, at: Size, access: Access) -> Bool {
  require at < @nodes.size

  claim result
    == (access.use is :write | :update
      and not is_shared(access.path)
      and every index, node in @nodes {
        every other in node.accesses { not keeps(other, access, @timing(index, at)) }
      })

  access.use is :write | :update
    and not is_shared(access.path)
    and not @is_read(at, access.path)
    and not @is_passed_on(at, access)
}

// Says for each node whether it may have given the variable the value that it has at node `at`.
pub fn History.bindings(self, at: Size) -> List<Bool> {
  require at < @nodes.size

  claim result.size == @nodes.size
  claim every index, node in @nodes { result[index] == (node.binds and @leads(index, at)) }

  var earlier = @earlier(at)
  for index, node in @nodes {
    if not node.binds { earlier[index] = false }
  }

  earlier
}

// **Shared storage.** A write through a pointer, a slice element or a map element is never lost.
pub proof fn shared_writes_are_kept(history: History, at: Size, write: Access) {
  require at < history.nodes.size
  require write.path.has(:pointer) or write.path.has(:slice_element) or write.path.has(:map_element)

  claim not history.is_lost(at, write)
}

// Whether the function may run the nodes of `run` after node `at`, with the same copy throughout.
spec fn History.may_run(self, at: Size, run: [Size]) -> Bool {
  walks.is_walk(@flow.next, @nodes.map(node => node.binds), at, run)
}

// **Later reads.** A write isn't lost if any run from it, however long, ends at a read of what it
// wrote. Returning the copy and storing it back are reads of all of it.
pub proof fn read_writes_are_kept(
  history: History,
  at: Size,
  write: Access,
  run: [Size],
  later: Access,
) {
  require at < history.nodes.size, history.may_run(at, run)
  require history.nodes[run[run.size - 1]].accesses.has(later), overlap(write.path, later.path)
  require later.use is :read | :address or is_shared(later.path)

  claim not history.is_lost(at, write)

  // The search for later nodes gets to the end of this run.
  walks.walk_leads(history.flow.next, history.nodes.map(node => node.binds), at, walks.Walk {
    nodes: run,
  })
}

// **Reads at any time.** Nor is it lost if its address is taken anywhere, or if it's read anywhere
// and either the write or the read is delayed.
pub proof fn exposed_writes_are_kept(
  history: History,
  at: Size,
  write: Access,
  elsewhere: Size,
  other: Access,
) {
  require at < history.nodes.size, elsewhere < history.nodes.size
  require history.nodes[elsewhere].accesses.has(other), overlap(write.path, other.path)
  require other.use is :address and not is_shared(other.path)
    or other.use is :read and (history.nodes[at].is_delayed or history.nodes[elsewhere].is_delayed)

  claim not history.is_lost(at, write)
}

// **Not too quiet.** A write inside the copy is lost if nothing in the function reads or updates
// it.
pub proof fn untouched_writes_are_lost(history: History, at: Size, write: Access) {
  require at < history.nodes.size, write.use is :write | :update, not is_shared(write.path)
  require every index, node in history.nodes {
    every other in node.accesses {
      not overlap(write.path, other.path)
        or other.use is :write and not is_shared(other.path)
        or index == at and other == write
    }
  }

  claim history.is_lost(at, write)
}

// **After the last use.** It's lost too if the function does use that part, but only earlier, on
// another branch or in another copy, so that no run from the write gets there.
pub proof fn last_writes_are_lost(history: History, at: Size, write: Access) {
  require at < history.nodes.size, write.use is :write | :update, not is_shared(write.path)
  require not history.nodes[at].is_delayed
  require every index, node in history.nodes {
    every other in node.accesses {
      not overlap(write.path, other.path)
        or other.use is :write and not is_shared(other.path)
        or index == at and other == write
        or other.use is not :address and not node.is_delayed and not history.leads(at, index)
    }
  }

  claim history.is_lost(at, write)
}
