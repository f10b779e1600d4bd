// Shows that every completion can lead to a valid command, by typing the rest of one. C never calls
// this, and it's left out of the library's archive.

part of walk

// Takes the completion at `index`, if there is one, and goes on until a command is accepted.
pub fn Walk.completion_leads_to_command(take self, partial: Word, index: Int) -> Bool {
  claim result
  claim never panics
  claim terminates

  found = @complete(partial) catch _ { return true }
  offers = found.keywords + found.placeholders
  offer = offers.get(index) else return true
  chosen =
    @moves.first_where(move => @can_offer(move) and @label(move).usage() == offer) else return false

  var rest = self, node = chosen.edge.to
  loop {
    invariant node < rest.graph.nodes.size and can_take(rest.moves, node) and rest.is_allowed(node)
    decreases rest.graph.nodes.size - node

    here = copy rest.graph.nodes[node]
    rest.advance(typed_in_full(here.label)) catch _ { return false }
    rest.check_spelling() catch _ { return false }
    if here.can_end {
      _ = rest.finish() catch _ { return false }
      return true
    }

    onward = here.edges.first_where(edge => {
      edge.to > node
        and edge.pick is none
        and rest.graph.nodes[edge.to].definition == here.definition
    }) else return false

    node = onward.to
  }
}

fn typed_in_full(label: Label) -> Word {
  claim spells(result, label)

  match label {
    :keyword(text) => Word { text, is_quoted: false, start: 0, end: 0 }
    :value(slot) => {
      text: Text = if slot.value_type is :int(range) { "{range.low}" } else { "1" }
      Word { text, is_quoted: true, start: 0, end: 0 }
    }
  }
}
