// The terms that Walk's claims use, and the proof about completions. None of this is built.

part of walk

spec fn are_steps_of(steps: [Step], paths: [[Edge]]) -> Bool {
  (every step in steps { paths.has(step.path) }) and every path in paths {
    any step in steps { step.path == path }
  }
}

spec fn are_moves_of(moves: [Move], paths: [[Edge]]) -> Bool {
  (every move in moves { paths.has(move.path) }) and every path in paths {
    any move in moves { move.path == path }
  }
}

// Returns the path that a step or a move for the word at `index` goes on from.
spec fn path_to(steps: [List<Step>], index: Int, previous: Int) -> [Edge] {
  before = steps.get(index - 1) else return []
  step = before.get(previous) else return []
  step.path
}

// The step is at its path's end, and has the word's value.
spec fn Step.reads(self, graph: Graph, word: Word) -> Bool {
  @path.last() is some(last)
    and last.to == @node
    and @given == given_options(@path)
    and has_value(word, graph.label(@path), @value)
}

spec fn Step.makes(self, move: Move) -> Bool {
  @node == move.edge.to
    and @previous == move.previous
    and @path == move.path
    and @given == given_options(@path)
}

// The move knows whether it's a repeat, and only a keyword can be one.
spec fn Move.is_marked(self, graph: Graph) -> Bool {
  @is_repeat == ends_in_repeat(@path) and (not @is_repeat or graph.label_at(@edge) is :keyword(_))
}

spec fn Move.leaves(self, step: Step, graph: Graph) -> Bool {
  step.node < graph.nodes.size
    and graph.nodes[step.node].edges.has(@edge)
    and @path == step.path + [@edge]
    and @is_repeat == step.is_repeated_by(@edge)
}

proof fn Walk.is_allowed_is_right(self) {
  claim every step in @last_steps() {
    @is_allowed(step.node) == @graph.is_allowed(step.path, @typed, @purpose)
  }
}

// The word is the label's keyword in full, or such a value in quotes.
spec fn spells(word: Word, label: Label) -> Bool {
  word.flaw is none and match label {
    :keyword(keyword) => not word.is_quoted and word.text == keyword
    :value(slot) => word.is_quoted and slot.value_type.read(word) is not none
  }
}

// The last word was read as this node, and each of its edges that isn't an option can be taken.
spec fn Walk.is_at(self, node: Size) -> Bool {
  node < @graph.nodes.size
    and (any step in @last_steps() { step.node == node })
    and every edge in @graph.nodes[node].edges {
      edge.pick is not none or can_take(@moves, edge.to)
    }
}

spec fn can_take(moves: [Move], node: Size) -> Bool {
  any move in moves { move.edge.to == node and not move.is_repeat }
}

spec fn Walk.offers(self, text: Str) -> Bool {
  any move in @moves { @can_offer(move) and @label(move).usage() == text }
}

// Shows that every completion can lead to a valid command. It takes the one at `index`, if there is
// one, and types on until a command is accepted.
pub fn Walk.completion_leads_to_command(take self, partial: Word, index: Int) -> Bool {
  claim result
  claim never panics
  claim terminates

  found = @complete(partial) catch _ { return true }
  offers = found.keywords + found.placeholders
  offer = offers.get(index) else return true
  chosen =
    @moves.first_where(move => @can_offer(move) and @label(move).usage() == offer) else return false

  var rest = self, node = chosen.edge.to
  loop {
    invariant node < rest.graph.nodes.size and can_take(rest.moves, node) and rest.is_allowed(node)
    decreases rest.graph.nodes.size - node

    here = copy rest.graph.nodes[node]
    rest.advance(typed_in_full(here.label)) catch _ { return false }
    rest.check_spelling() catch _ { return false }
    if here.can_end {
      _ = rest.finish() catch _ { return false }
      return true
    }

    onward = here.edges.first_where(edge => {
      edge.to > node
        and edge.pick is none
        and rest.graph.nodes[edge.to].definition == here.definition
    }) else return false

    node = onward.to
  }
}

fn typed_in_full(label: Label) -> Word {
  claim spells(result, label)

  match label {
    :keyword(text) => Word { text, is_quoted: false, start: 0, end: 0 }
    :value(slot) => {
      text: Text = if slot.value_type is :int(range) { "{range.low}" } else { "1" }
      Word { text, is_quoted: true, start: 0, end: 0 }
    }
  }
}
