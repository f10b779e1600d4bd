// Finds out whether some line could be read along two paths of a graph.

import ./graph { Edge, Node }
import ./rivals { Need, Rivals }

// Two nodes that the same words can reach. They're the same node if there are two ways into it.
pub data Pair { earlier: Size, later: Size }

type Search { nodes: [Node], seen: Set<Pair> = Set(), waiting: List<Pair> = [] }

// Returns the place where two readings of a line meet, or both end, in the first definition that
// overlaps itself or an earlier one. Every node can be reached and can lead to an end, so paths
// that meet are two readings of a whole line. The nodes have to be in the order of their
// definitions, and each list of edges has to be sorted by its nodes' symbols, and then by their
// indexes. `needs` has each definition's.
pub fn find(nodes: [Node], first: [Edge], needs: [List<Need>]) -> Pair? {
  starts =
    first.group_by(edge => nodes[edge.to].definition).values().sorted_by(edges => edges[0].to)
  rivals = Rivals.new(nodes)

  // No edge leaves its definition, so the searches have no pairs in common. Keeping them all would
  // take memory for every two commands that begin alike.
  for own in nodes.chunks_by(node => node.definition) {
    var search = Search { nodes }
    for node in own { search.fork(node.edges) }
    definition = own[0].definition
    own_starts = starts[definition]
    earlier = rivals.of(definition, needs[definition])
    for at, edge in own_starts {
      for rival in earlier { search.pair_with_like(edge, starts[rival]) }
      search.pair_with_like(edge, own_starts[..at])
    }

    if search.finish() is some(pair) { return pair }
  }

  none
}

// Follows each waiting pair for as long as the same words fit both of its paths.
fn Search.finish(edit self) -> Pair? {
  nodes = @nodes
  while @waiting.pop() is some(pair) {
    earlier = nodes[pair.earlier]
    later = nodes[pair.later]
    if pair.earlier == pair.later or (earlier.can_end and later.can_end) { return pair }
    for edge in earlier.edges { @pair_with_like(edge, later.edges) }
  }

  none
}

// Pairs the edge with those of `others` that have its symbol.
fn Search.pair_with_like(edit self, edge: Edge, others: [Edge]) {
  @pair_with(edge, others[others.partition_point(other => @symbol(other) < @symbol(edge))..])
}

// Adds the pairs at which one path can split in two.
fn Search.fork(edit self, edges: [Edge]) {
  for index, edge in edges { @pair_with(edge, edges[index + 1..]) }
}

// Pairs the edge with those at the front of `others` that have its symbol.
fn Search.pair_with(edit self, edge: Edge, others: [Edge]) {
  for other in others {
    if @symbol(other) != @symbol(edge) { return }
    pair = Pair { earlier: min(edge.to, other.to), later: max(edge.to, other.to) }
    if @seen.add(pair) { @waiting.push(pair) }
  }
}

fn Search.symbol(self, edge: Edge) -> Str { @nodes[edge.to].label.symbol() }
