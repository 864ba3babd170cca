// Walks in a directed graph, where `edges[n]` lists the nodes that node n leads to.

pub spec fn is_graph(edges: [List<Size>]) -> Bool {
  every targets in edges {
    every target in targets { target < edges.size }
  }
}

// Whether the nodes of `walk` follow one another from `start`. Only its last node may be a stop.
pub spec fn is_walk(edges: [List<Size>], stops: [Bool], start: Size, walk: [Size]) -> Bool {
  walk.size > 0
    and every node in walk { node < edges.size }
    and edges[start].has(walk[0])
    and every at in 1..walk.size {
      not stops[walk[at - 1]] and edges[walk[at - 1]].has(walk[at])
    }
}

pub spec data Walk { nodes: List<Size> }

// Whether some walk from `start`, of any length, ends at `end`.
pub spec fn leads(edges: [List<Size>], stops: [Bool], start: Size, end: Size) -> Bool {
  opaque
  is_graph(edges) and stops.size == edges.size and start < edges.size and any walk: Walk {
    is_walk(edges, stops, start, walk.nodes) and walk.nodes[walk.nodes.size - 1] == end
  }
}

// The same, with none of the nodes in `avoided` on the way.
pub spec fn leads_around(edges: [List<Size>], avoided: [Size], start: Size, end: Size) -> Bool {
  leads(edges, marks(edges.size, avoided), start, end)
}

pub spec fn marks(count: Int, nodes: [Size]) -> [Bool] {
  range_list(0, count).map(node => nodes.has(node))
}

spec fn has_all(reached: [Bool], nodes: [Size]) -> Bool {
  every node in nodes { reached[node] }
}

spec fn leads_from_any(edges: [List<Size>], stops: [Bool], starts: [Size], end: Size) -> Bool {
  any start in starts { leads(edges, stops, start, end) }
}

// Says for each node whether a walk from one of `starts` ends there. So a lone start is only
// reached itself if it's on a cycle.
pub fn reach(edges: [List<Size>], stops: [Bool], starts: [Size]) -> List<Bool> {
  proved require is_graph(edges), stops.size == edges.size
  proved require every start in starts { start < edges.size }

  claim result.size == edges.size
  claim every node in 0..edges.size { result[node] == leads_from_any(edges, stops, starts, node) }
  claim every start in starts { has_all(result, edges[start]) }
  claim every node in 0..edges.size {
    if result[node] and not stops[node] { has_all(result, edges[node]) }
  }

  var reached = List.filled(edges.size, false), waiting = List<Size>()
  for at, start in starts {
    invariant every found in waiting { leads_from_any(edges, stops, starts, found) }
    invariant every done in starts[..at] {
      every target in edges[done] { waiting.has(target) }
    }

    prove every node in edges[start] { leads(edges, stops, start, node) } by {
      walk_leads(edges, stops, start, Walk { nodes: [node] })
    }

    waiting.extend(edges[start])
  }

  while waiting.pop() is some(node) {
    invariant every start in starts {
      every target in edges[start] { reached[target] or waiting.has(target) }
    }

    invariant every done in 0..edges.size {
      if reached[done] and not stops[done] {
        every target in edges[done] { reached[target] or waiting.has(target) }
      }
    }

    invariant every found in waiting { leads_from_any(edges, stops, starts, found) }
    invariant every found in 0..edges.size {
      if reached[found] { leads_from_any(edges, stops, starts, found) }
    }

    decreases (reached.count(is_reached => not is_reached), waiting.size)

    if reached[node] { continue }
    reached[node] = true
    if not stops[node] {
      prove every start in starts {
        every target in edges[node] {
          if leads(edges, stops, start, node) { leads(edges, stops, start, target) }
        }
      } by {
        leads_on(edges, stops, start, node, target)
      }

      waiting.extend(edges[node])
    }
  }

  prove every start in starts {
    every node in 0..edges.size {
      if leads(edges, stops, start, node) { reached[node] }
    }
  } by {
    closed_has_ends(edges, stops, start, reached, node)
  }

  reached
}

pub proof fn walk_leads(edges: [List<Size>], stops: [Bool], start: Size, walk: Walk) {
  require is_graph(edges), stops.size == edges.size, start < edges.size
  require is_walk(edges, stops, start, walk.nodes)

  claim leads(edges, stops, start, walk.nodes[walk.nodes.size - 1])
}

proof fn leads_on(edges: [List<Size>], stops: [Bool], start: Size, node: Size, target: Size) {
  require node < edges.size,
    leads(edges, stops, start, node),
    not stops[node],
    edges[node].has(target)

  claim leads(edges, stops, start, target)

  prove every walk: Walk {
    if is_walk(edges, stops, start, walk.nodes) and walk.nodes[walk.nodes.size - 1] == node {
      leads(edges, stops, start, target)
    }
  } by {
    walk_leads(edges, stops, start, Walk { nodes: walk.nodes + [target] })
  }
}

proof fn closed_has_ends(
  edges: [List<Size>],
  stops: [Bool],
  start: Size,
  reached: [Bool],
  end: Size,
) {
  require leads(edges, stops, start, end),
    reached.size == edges.size,
    has_all(reached, edges[start])
  require every node in 0..edges.size {
    if reached[node] and not stops[node] { has_all(reached, edges[node]) }
  }

  claim end < edges.size and reached[end]
}

// A walk in one graph, taken backward, is one in the other.
pub proof fn leads_back(
  edges: [List<Size>],
  back: [List<Size>],
  stops: [Bool],
  start: Size,
  end: Size,
) {
  require is_graph(back),
    back.size == edges.size,
    is_reversed(edges, back),
    leads(edges, stops, start, end)

  claim leads(back, stops, end, start)

  prove every walk: Walk {
    if is_walk(edges, stops, start, walk.nodes) and walk.nodes[walk.nodes.size - 1] == end {
      leads(back, stops, end, start)
    }
  } by {
    walk_leads_back(edges, back, stops, start, walk.nodes)
  }
}

proof fn walk_leads_back(
  edges: [List<Size>],
  back: [List<Size>],
  stops: [Bool],
  start: Size,
  walk: [Size],
) {
  require is_graph(edges), is_graph(back), back.size == edges.size, is_reversed(edges, back)
  require stops.size == edges.size, start < edges.size, is_walk(edges, stops, start, walk)

  claim leads(back, stops, walk[walk.size - 1], start)

  if walk.size > 1 {
    walk_leads_back(edges, back, stops, walk[0], walk[1..])
    leads_on(back, stops, walk[walk.size - 1], walk[0], start)
  } else {
    walk_leads(back, stops, walk[0], Walk { nodes: [start] })
  }
}

// Whether `back` has each of the edges, turned around.
pub spec fn is_reversed(edges: [List<Size>], back: [List<Size>]) -> Bool {
  every node in 0..edges.size {
    every target in edges[node] { target < back.size and back[target].has(node) }
  }
}

// The same graph, with every edge turned around.
pub fn reversed(edges: [List<Size>]) -> List<List<Size>> {
  proved require is_graph(edges)

  claim result.size == edges.size and is_graph(result)
  claim is_reversed(edges, result) and is_reversed(result, edges)

  var sources = List.filled(edges.size, List<Size>())
  for node, targets in edges {
    for target in targets { sources[target].push(node) }
  }

  sources
}
