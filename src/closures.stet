// A closure is a dead end in the flow graph, but it may run at any time once it's made. This finds
// the orders of events that the graph therefore doesn't show.
import ./history { Flow }

// A function literal, or a call made by `go` or `defer`. It's made at node `fork`, and its own
// nodes are the ones after that, as far as `last_node`.
pub data Closure { fork: Size, last_node: Size, is_goroutine: Bool }

fn Closure.has(self, node: Size) -> Bool { @fork < node <= @last_node }

// Says for each node whether a closure may let it run between `first` and `last`. It only follows
// one variable, and at each of `declarations` its name passes to a new one.
pub fn out_of_order(
  closures: [Closure],
  flow: Flow,
  first: Size,
  last: Size,
  declarations: [Size],
) -> List<Bool> {
  var found = List.filled(flow.size(), false)
  if closures.is_empty() { return found }

  // A closure that was made earlier may run now. One that has `first` is the one that's running.
  earlier = flow.before(last, declarations)
  for closure in closures {
    if earlier[closure.fork] and not closure.has(first) {
      for node in closure.fork + 1..=closure.last_node { found[node] = true }
    }
  }

  // If `last` is put off, or is in a goroutine, what follows its closure may overtake it. So may a
  // goroutine's own code, if it can be started twice.
  around = closures.filter(closure => closure.has(last))
  is_put_off = around.any(closure => not closure.has(first))
  for closure in around {
    if not is_put_off and not closure.is_goroutine { continue }
    later = flow.after(closure.fork, declarations)
    may_overtake_itself = is_put_off or later[closure.fork]
    for node, is_later in later {
      if is_later and (may_overtake_itself or not closure.has(node)) { found[node] = true }
    }
  }

  for node in declarations { found[node] = false }
  found
}
