// Finds out whether some line could be read along two paths of a graph.

import ./graph { Edge, Node }

// Two nodes that the same words can reach. They're the same node if there are two ways into it.
pub data Pair { earlier: Size, later: Size }

type Search { nodes: [Node], seen: Set<Pair> = Set(), waiting: List<Pair> = [] }

// Returns the place where two readings of a line meet, or both end. Every node can be reached and
// can lead to an end, so paths that meet are two readings of a whole line. Each list of edges has
// to be sorted by its nodes' symbols.
pub fn find(nodes: [Node], first: [Edge]) -> Pair? {
  var search = Search { nodes }
  search.fork(first)
  for node in nodes { search.fork(node.edges) }

  while search.waiting.pop() is some(pair) {
    earlier = nodes[pair.earlier]
    later = nodes[pair.later]
    if pair.earlier == pair.later or (earlier.can_end and later.can_end) { return pair }
    for edge in earlier.edges {
      symbol = search.symbol(edge)
      start = later.edges.partition_point(other => search.symbol(other) < symbol)
      search.pair_with(edge, later.edges[start..])
    }
  }

  none
}

// Adds the pairs at which one path can split in two.
fn Search.fork(edit self, edges: [Edge]) {
  for index, edge in edges { @pair_with(edge, edges[index + 1..]) }
}

// Pairs the edge with those at the front of `others` that have its symbol.
fn Search.pair_with(edit self, edge: Edge, others: [Edge]) {
  for other in others {
    if @symbol(other) != @symbol(edge) { return }
    pair = Pair { earlier: min(edge.to, other.to), later: max(edge.to, other.to) }
    if @seen.add(pair) { @waiting.push(pair) }
  }
}

fn Search.symbol(self, edge: Edge) -> Str { @nodes[edge.to].label.symbol() }
