// A closure is a dead end in the flow graph, but it may run at any time once it's made. This finds
// the orders of events that the graph therefore doesn't show.
import ./history { Flow }
import ./walks { leads_around }

// A function literal, or a call made by `go` or `defer`. It's made at node `fork`, and its own
// nodes are the ones after that, as far as `last_node`.
pub data Closure { fork: Size, last_node: Size, is_goroutine: Bool }

fn Closure.has(self, node: Size) -> Bool { @fork < node <= @last_node }

// The arguments of `out_of_order`, with one of its `lasts`, for the rules that it follows.
pub spec data Order {
  closures: List<Closure>,
  next: List<List<Size>>,
  first: Size,
  last: Size,
  declarations: List<Size>,
}

spec fn Order.leads(self, from: Size, to: Size) -> Bool {
  leads_around(@next, @declarations, from, to)
}

spec fn Order.is_put_off(self) -> Bool {
  any closure in @closures { closure.has(@last) and not closure.has(@first) }
}

// Whether the node is in a closure that has been made by the time of `last`.
spec fn Order.may_run_late(self, closure: Closure, node: Size) -> Bool {
  closure.has(node) and not closure.has(@first) and @leads(closure.fork, @last)
}

// Whether the node may run while a closure that has `last` is still waiting.
spec fn Order.may_run_early(self, closure: Closure, node: Size) -> Bool {
  @leads(closure.fork, node)
    and (@is_put_off()
      or closure.is_goroutine and (not closure.has(node) or @leads(closure.fork, closure.fork)))
}

pub spec fn Order.may_put_between(self, node: Size) -> Bool {
  not @declarations.has(node) and any closure in @closures {
    @may_run_late(closure, node) or closure.has(@last) and @may_run_early(closure, node)
  }
}

// If `first` is in a closure, that may run before anything that follows its making.
spec fn Order.may_follow_first(self, node: Size) -> Bool {
  @leads(@first, node) or any closure in @closures {
    closure.has(@first) and not closure.has(node) and @leads(closure.fork, node)
  }
}

// Whether the node is in a closure along with `first`, which may run any number of times by `last`.
spec fn Order.may_run_again(self, node: Size) -> Bool {
  any closure in @closures {
    closure.has(@first) and closure.has(node) and not closure.has(@last)
  }
}

pub spec fn Order.has_between(self, node: Size) -> Bool {
  precedes = node != @first and (node == @last or leads_around(@next, [@first], node, @last))
  @may_follow_first(node) and precedes or @may_run_again(node) or @may_put_between(node)
}

// Says for each node whether it may run between `first` and one of `lasts`, in order or not. Unlike
// `Flow.between`, it leaves out the runs that get to those without `first` having run at all.
pub fn between(
  closures: [Closure],
  flow: Flow,
  first: Size,
  lasts: [Size],
  declarations: [Size],
) -> List<Bool> {
  claim result.size == flow.next.size
  claim every node in 0..flow.next.size {
    result[node] == any last in lasts {
      Order { closures, next: flow.next, first, last, declarations }.has_between(node)
    }
  }

  follows = following(closures, flow, first, declarations)
  precedes = flow.between(first, lasts)
  unordered = out_of_order(closures, flow, first, lasts, declarations)
  rerun =
    closures.filter(closure => closure.has(first) and lasts.any(last => not closure.has(last)))

  List.filled_by(
    flow.size(),
    node => follows[node] and precedes[node]
      or unordered[node]
      or rerun.any(closure => closure.has(node)),
  )
}

// Says for each node whether it may run after `first`.
fn following(closures: [Closure], flow: Flow, first: Size, declarations: [Size]) -> List<Bool> {
  claim result.size == flow.next.size
  claim every node in 0..flow.next.size {
    result[node]
      == (leads_around(flow.next, declarations, first, node) or any closure in closures {
        closure.has(first)
          and not closure.has(node)
          and leads_around(flow.next, declarations, closure.fork, node)
      })
  }

  var found = flow.after([first], declarations)
  for closure in closures {
    if not closure.has(first) { continue }
    later = flow.after([closure.fork], declarations)
    found = List.filled_by(found.size, node => found[node] or later[node] and not closure.has(node))
  }

  found
}

// Says for each node whether a closure may let it run between `first` and one of `lasts`. It only
// follows one variable, and at each of `declarations` its name passes to a new one.
pub fn out_of_order(
  closures: [Closure],
  flow: Flow,
  first: Size,
  lasts: [Size],
  declarations: [Size],
) -> List<Bool> {
  claim result.size == flow.next.size
  claim every node in 0..flow.next.size {
    result[node] == any last in lasts {
      Order { closures, next: flow.next, first, last, declarations }.may_put_between(node)
    }
  }

  var found = List.filled(flow.size(), false)
  if closures.is_empty() { return found }

  // A closure that was made earlier may run now. One that has `first` is the one that's running.
  earlier = flow.before(lasts, declarations)
  for at, closure in closures {
    invariant every node in 0..found.size {
      found[node] == any done in closures[..at] {
        done.has(node) and not done.has(first) and earlier[done.fork]
      }
    }

    if earlier[closure.fork] and not closure.has(first) {
      spec before = found
      for node in closure.fork + 1..closure.last_node + 1 {
        invariant every other in 0..found.size {
          found[other] == (before[other] or closure.fork < other < node)
        }

        found[node] = true
      }
    }
  }

  // If a last is put off, what follows its closures may overtake it.
  spec late = found
  forks = put_off_at(closures, first, lasts)
  overtaking = flow.after(forks, declarations)
  for node, overtakes in overtaking {
    invariant every other in 0..found.size {
      found[other] == (late[other] or other < node and overtaking[other])
    }

    if overtakes { found[node] = true }
  }

  // So may what follows a goroutine that it's in, and that one's own code if it can be started
  // twice.
  spec waiting = found
  running = closures.filter(
    closure => closure.is_goroutine and closure.has(first) and lasts.any(last => closure.has(last))
  )
  for at, closure in running {
    invariant every node in 0..found.size {
      found[node]
        == (waiting[node]
          or any done in running[..at] { may_run_beside(flow.next, declarations, done, node) })
    }

    later = flow.after([closure.fork], declarations)
    spec before = found
    for node, is_later in later {
      invariant every other in 0..found.size {
        found[other]
          == (before[other]
            or other < node and may_run_beside(flow.next, declarations, closure, other))
      }

      if is_later and (later[closure.fork] or not closure.has(node)) { found[node] = true }
    }
  }

  prove every node in 0..found.size {
    late[node] == any last in lasts {
      any closure in closures {
        Order { closures, next: flow.next, first, last, declarations }.may_run_late(closure, node)
      }
    }
  }

  prove every last in lasts {
    every closure in closures {
      if Order { closures, next: flow.next, first, last, declarations }.is_put_off()
          and closure.has(last) {
        forks.has(closure.fork)
      }
    }
  }

  prove every node in 0..found.size {
    overtaking[node] == any last in lasts {
      Order { closures, next: flow.next, first, last, declarations }.is_put_off()
        and any closure in closures {
          closure.has(last) and leads_around(flow.next, declarations, closure.fork, node)
        }
    }
  }

  prove every node in 0..found.size {
    (any done in running { may_run_beside(flow.next, declarations, done, node) })
      == any last in lasts {
        any closure in closures {
          closure.has(last)
            and closure.has(first)
            and closure.is_goroutine
            and may_run_beside(flow.next, declarations, closure, node)
        }
      }
  }

  spec either = found
  for at, node in declarations {
    invariant every other in 0..found.size {
      found[other] == (either[other] and not declarations[..at].has(other))
    }

    found[node] = false
  }

  found
}

spec fn may_run_beside(
  next: [List<Size>],
  declarations: [Size],
  closure: Closure,
  node: Size,
) -> Bool {
  leads_around(next, declarations, closure.fork, node)
    and (not closure.has(node) or leads_around(next, declarations, closure.fork, closure.fork))
}

// The forks of the closures around each of `lasts` that's in one without `first`.
fn put_off_at(closures: [Closure], first: Size, lasts: [Size]) -> List<Size> {
  claim every fork: Size {
    result.has(fork) == any last in lasts {
      any closure in closures { closure.has(last) and not closure.has(first) }
        and any closure in closures { closure.has(last) and closure.fork == fork }
    }
  }

  var forks = List<Size>()
  for last in lasts {
    around = closures.filter(closure => closure.has(last))
    if around.any(closure => not closure.has(first)) {
      forks.extend(around.map(closure => closure.fork))
    }
  }

  forks
}
