// The terms that Walk's claims use, and its lemmas. None of this is built.

part of walk

spec fn are_steps_of(steps: [Step], paths: [[Edge]]) -> Bool {
  (every step in steps { paths.has(step.path) }) and every path in paths {
    any step in steps { step.path == path }
  }
}

spec fn are_moves_of(moves: [Move], paths: [[Edge]]) -> Bool {
  (every move in moves { paths.has(move.path) }) and every path in paths {
    any move in moves { move.path == path }
  }
}

// Returns the path that a move goes on from.
spec fn path_to(steps: [Step], previous: Int) -> [Edge] {
  step = steps.get(previous) else return []
  step.path
}

spec fn Step.ends_its_path(self, graph: Graph) -> Bool {
  @edge.to < graph.nodes.size and @path.last() == @edge and @given == given_options(@path)
}

spec fn Step.knows_its_names(self, graph: Graph, typed: [Word], purpose: Purpose) -> Bool {
  @first_missing_name?.index == graph.first_missing_name(@path, typed, purpose)
    and if @first_missing_name is some(missing) {
      missing.node < graph.nodes.size and graph.has_lists and purpose is :run(_)
    }
}

// If the step is in the traced definition, the trail has its path at this mark.
spec fn Step.is_kept_at(self, mark: Int, trail: Trail, graph: Graph, traced: Size?) -> Bool {
  if graph.nodes.get(@edge.to) is some(node) and node.definition == traced {
    trail.has(mark) and trail.path(mark) == @path
  } else {
    true
  }
}

spec fn Step.makes(self, move: Move) -> Bool {
  @edge == move.edge
    and @previous == move.previous
    and @path == move.path
    and @given == given_options(@path)
}

// The move knows whether it's a repeat, and only a keyword can be one.
spec fn Move.is_marked(self, graph: Graph) -> Bool {
  @is_repeat == ends_in_repeat(@path) and (not @is_repeat or graph.label_at(@edge) is :keyword(_))
}

spec fn Move.leaves(self, step: Step, graph: Graph) -> Bool {
  step.edge.to < graph.nodes.size
    and graph.nodes[step.edge.to].edges.has(@edge)
    and @path == step.path + [@edge]
    and @is_repeat == step.is_repeated_by(@edge)
}

// If the steps make just the moves that the word means, they're the paths for one more word.
proof fn Walk.steps_are_the_paths(self, word: Word, steps: [Step]) {
  spec candidates = @graph.onward(@graph.paths(@typed))
  spec paths = @graph.paths(@typed + [word])

  require every step in steps {
    any move in @moves {
      step.makes(move) and not move.is_repeat and @graph.means(word, @label(move), candidates)
    }
  }

  require every move in @moves {
    if not move.is_repeat and @graph.means(word, @label(move), candidates) {
      any step in steps { step.makes(move) }
    }
  }

  claim are_steps_of(steps, paths) and steps.is_empty() == paths.is_empty()

  @graph.one_more_word(@typed, word)
  prove every move in @moves {
    paths.has(move.path) == (not move.is_repeat and @graph.means(word, @label(move), candidates))
  }
}

// The definitions of the last word's steps are those of the paths.
proof fn Walk.indexes_are_the_paths(self, indexes: [Size]) {
  require not @steps.is_empty()
  require every step in @steps { indexes.has(@graph.nodes[step.edge.to].definition) }
  require every index in indexes {
    any step in @steps { @graph.nodes[step.edge.to].definition == index }
  }

  claim every index in indexes {
    any path in @graph.paths(@typed) { @graph.definition(path) == index }
  }

  claim every path in @graph.paths(@typed) {
    any index in indexes {
      @graph.definition(path) == index and index < @graph.definitions.size
    }
  }
}

proof fn Walk.is_allowed_is_right(self) {
  claim every step in @steps {
    @ruled_out_at(step) == @graph.ruled_out_at(step.path, @typed, @purpose)
      and @short_word_against(step.edge.to)
        == @graph.short_word_against(step.path, @typed, @purpose)
  }
}

// If the last of these steps was ruled out at this word, so was the last of their paths, and for
// the same reason.
proof fn Walk.longest_steps_are_reported(self, steps: [Step], paths: [[Edge]], at: Int) {
  require are_steps_of(steps, paths), every step in steps { @steps.has(step) }
  require every step in steps { @ruled_out_at(step) is some(index) and index <= at }
  require any step in steps { @ruled_out_at(step) == at }
  claim at < @typed.size and @purpose is :run(_)
  claim every step in steps { step.knows_its_names(@graph, @typed, @purpose) }
  claim any path in paths { @graph.ruled_out_at(path, @typed, @purpose) == at }
  claim every path in paths {
    @graph.ruled_out_at(path, @typed, @purpose) is some(index) and index <= at
  }

  claim (any step in steps {
    @ruled_out_at(step) == at and @short_word_against(step.edge.to) == at
  })
    == any path in paths {
      @graph.ruled_out_at(path, @typed, @purpose) == at
        and @graph.short_word_against(path, @typed, @purpose) == at
    }

  @is_allowed_is_right()
}

proof fn Walk.knows_the_names_before(self, move: Move) {
  require @moves.has(move)
  claim move.path.size == @typed.size + 1
  claim @missing_name_before(move)?.index == @graph.first_missing_name(move.path, @typed, @purpose)
  claim if @missing_name_before(move) is some(missing) {
    missing.node < @graph.nodes.size and @graph.has_lists
  }
}

// The moves that can be offered have just these labels.
spec fn Walk.offers_just(self, choices: [Label], dead_ends: Set<Size>) -> Bool {
  (every move in @moves {
    if @can_offer(move, dead_ends) { choices.has(@label(move)) }
  })
    and every label in choices {
      any move in @moves { @can_offer(move, dead_ends) and @label(move) == label }
    }
}

proof fn Walk.offers_the_choices(self, lists: Lists, dead_ends: Set<Size>) {
  require identical(@purpose, :run(lists))
  require every at in 0..@graph.nodes.size { dead_ends.has(at) != @graph.has_way_out(at, lists) }
  claim @offers_just(@graph.choices(@typed, lists), dead_ends)

  prove every move in @moves {
    @can_offer(move, dead_ends) == @graph.can_offer(move.path, @typed, lists)
  }
}
