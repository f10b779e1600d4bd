// Finds the few earlier definitions that a definition could share a line with.
//
// Such a line has the words that the later definition needs. So the earlier one has them too, in
// that order, though perhaps with others between. That's quick to look for, however the two begin.

import ./graph { Node }

// Something that each line of a command has: a word for this node, or all that one of these choices
// needs. None of the lists is empty.
pub type Need = word(Size) | one_of(List<List<Need>>)

pub type Rivals {
  nodes: [Node],
  firsts: List<Size>,            // Each definition's first node.
  places: Map<Str, List<Size>>,  // The nodes that have each symbol, in order.
  onward: List<Size>,            // For each node, no path goes on from it to one before this.
}

// The nodes have to be in the order of their definitions, and then of their usage lines.
pub fn Rivals.new(nodes: [Node]) -> Rivals {
  var firsts = List<Size>(), places = Map<Str, List<Size>>()
  for at, node in nodes {
    if node.definition == firsts.size { firsts.push(at) }
    places.get_or_insert(node.label.symbol(), []).push(at)
  }

  // The last node of a repeat has an edge to its first, so one edge goes back as far as any path.
  var onward = List.filled(nodes.size, Size(0)), lowest = nodes.size
  for at, node in reverse nodes {
    lowest = min(lowest, at + 1)
    for edge in node.edges { lowest = min(lowest, edge.to) }
    onward[at] = lowest
  }

  Rivals { nodes, firsts, places, onward }
}

// Returns the rivals of the definition that has these needs, in order.
pub fn Rivals.of(self, definition: Size, needs: [Need]) -> List<Size> {
  var found = List<Size>(), next: Size = 0
  while next < definition {
    // No definition before the one that the words end in can have them all.
    other = @nodes[@earliest_end(needs, @firsts[next])].definition
    if other == next { found.push(other) }
    next = max(other, next + 1)
  }

  found
}

// Returns the earliest node by which the needs are met, looking through all of the nodes from
// `start` on. That's never after the needs' own nodes.
fn Rivals.earliest_end(self, needs: [Need], start: Size) -> Size {
  var end = @earliest(needs[0], start)
  for need in needs[1..] { end = @earliest(need, @onward[end]) }
  end
}

fn Rivals.earliest(self, need: Need, start: Size) -> Size {
  match need {
    :word(node) => @next_with(@nodes[node].label.symbol(), start)
    :one_of(choices) =>
      choices.map(needs => @earliest_end(needs, start)).min() else panic("a choice has parts")
  }
}

// Returns the first node from `start` on that has the symbol.
fn Rivals.next_with(self, symbol: Str, start: Size) -> Size {
  // A common symbol has the most places to search, but it's usually close by.
  nearby = @nodes[start..].first_items(8).find_where(node => node.label.symbol() == symbol)
  if nearby is some(distance) { return start + distance }

  places = @places[symbol]
  places[places.partition_point(place => place < start)]
}
