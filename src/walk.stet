// Follows a line through the graph, a word at a time, along every path that it could be on. Each
// thing that's then asked of the walk has a part of its own.

part ruling_out, finishing, completing, helping, suggesting, walk_proof

import ./command { Argument, Command }
import ./completions { Completions, are_usable_names, has_every_name, may_be_named }
import ./graph {
  Definition, Edge, Graph, Label, Pick, Purpose, ends_in_repeat, given_options, is_exactly,
  is_value_for,
}
import ./mistakes { Mistake }
import ./lists { Lists }
import ./quoting { Quoter }
import ./reading { Reading }
import ./spelling { Match }
import ./trail { Trail }
import ./values { Value }
import ./words { Word }

// One way to have read the last word. `previous` is an index in the steps of the word before.
// `given` has the options that this path can't take again.
type Step {
  edge: Edge,
  previous: Size,
  given: List<Pick>,
  first_missing_name: MissingName?,
  path: ProofOnly<List<Edge>>,
}

// The index of a word that isn't in its list, and the node that a path read it at.
type MissingName { index: Size, node: Size }

// One way to go on. `previous` is an index in the steps of the last word.
// A repeat of an option can't be taken, but still counts as a keyword at its position. So it isn't
// mistaken for a value, and an abbreviation means the same whatever the order of the options.
type Move { edge: Edge, previous: Size, is_repeat: Bool = false, path: ProofOnly<List<Edge>> }

// A word that's abbreviated or doubtful, and the moves that there were at its position.
type ShortWord { index: Size, is_doubtful: Bool, moves: List<Move> }

// A word may fit thousands of definitions, so a walk only remembers how earlier words were read in
// the one that it traces, if any. Otherwise the grammar would multiply a line's memory.
pub type Walk {
  pub readonly graph: read Graph,
  pub readonly purpose: Purpose,
  pub readonly traced: Size?,  // The index of a definition.
  pub readonly line: [Word],
  pub readonly typed: [Word],  // Those of the line's words that have been read so far.
  steps: List<Step> = [],
  moves: List<Move>,
  trail: Trail = Trail.new(),
  marks: List<Size> = [0],  // Each traced step's mark in the trail, or at first the empty path's.
  first_short_word: ShortWord? = none,
}
  claim @typed.size <= @line.size and @typed == @line[..@typed.size]
  claim every move in @moves {
    move.edge.to < @graph.nodes.size and move.previous < @marks.size
  }

  // The steps are just the paths that the words can be read along.
  claim not @graph.paths(@typed).is_empty()
  claim @steps.is_empty() == @typed.is_empty()
  claim @steps.is_empty() or are_steps_of(@steps, @graph.paths(@typed))
  claim every step in @steps { step.ends_its_path(@graph) }
  claim every step in @steps { step.knows_its_names(@graph, @typed, @purpose) }

  // The trail has each of those that's in the traced definition.
  claim if @steps.is_empty() { @marks == [0] } else { @marks.size == @steps.size }
  claim every index, step in @steps { step.is_kept_at(@marks[index], @trail, @graph, @traced) }

  // The moves are just the edges that leave those paths, so they include every option.
  claim are_moves_of(@moves, @graph.onward(@graph.paths(@typed)))
  claim every move in @moves {
    move.path == path_to(@steps, move.previous) + [move.edge] and move.is_marked(@graph)
  }

  // No abbreviated or doubtful word goes unnoticed.
  claim @graph.first_short_word(@typed) == @first_short_word?.index
  claim if @first_short_word is some(short) {
    every move in short.moves { move.edge.to < @graph.nodes.size }
  }

// Follows all of the words, or fails at the first that goes wrong.
pub fn follow(graph: Graph, line: [Word], purpose: Purpose, traced: Size? = none) -> Walk {
  from graph, line, purpose
  claim succeeds == graph.is_open(line, purpose)
  claim if fails mistake { graph.is_first_mistake(line, purpose, mistake) }
  claim if succeeds { result.typed == line and identical(result.graph, graph) }
  claim if succeeds {
    identical(result.purpose, purpose) and result.traced == traced
  }

  var cursor = Walk.new(graph, line, purpose, traced)
  cursor.advance_while_open()
  if not cursor.is_open() {
    fail cursor.ruled_out(cursor.steps, proof_only(graph.paths(cursor.typed)))
  }

  cursor
}

fn Walk.new(graph: Graph, line: [Word], purpose: Purpose, traced: Size?) -> Walk {
  claim identical(result.graph, graph) and identical(result.purpose, purpose)
  claim result.traced == traced and result.line == line and result.typed.is_empty()

  Walk { graph, purpose, traced, line, typed: line[..0], moves: graph.first.map(first_move) }
}

fn first_move(edge: Edge) -> Move { Move { edge, previous: 0, path: proof_only([edge]) } }

// Reads words until there are no more, or only ruled-out readings are left.
fn Walk.advance_while_open(edit self) fails Mistake {
  proved require @typed.is_empty()
  claim identical(@graph, old @graph) and identical(@purpose, old @purpose)
  claim @traced == old @traced and @line == old @line
  claim if succeeds {
    @graph.is_open(@line, @purpose) == @graph.is_open(@typed, @purpose)
  }

  claim if succeeds and @graph.is_open(@typed, @purpose) { @typed == @line }
  claim if succeeds and not @typed.is_empty() { @graph.is_open(@line[..@typed.size - 1], @purpose) }
  claim if fails mistake {
    not @graph.is_open(@line, @purpose) and @graph.is_first_mistake(@line, @purpose, mistake)
  }

  while @typed.size < @line.size and @is_open() {
    decreases @line.size - @typed.size

    proof @graph.stays_wrong(@line, @typed.size + 1, @purpose)
    @advance()
  }
}

// Reads the next word. It fails if no path takes that word, but not if it only rules readings out.
fn Walk.advance(edit self) fails Mistake {
  proved require @typed.size < @line.size
  spec count = old @typed.size
  claim identical(@graph, old @graph) and identical(@purpose, old @purpose)
  claim @traced == old @traced and @line == old @line
  claim if succeeds { @typed.size == count + 1 }
  claim fails == @graph.paths(@line[..count + 1]).is_empty()
  claim if fails mistake { mistake.refuses(count, @line[count]) }

  index = @typed.size
  word = @line[index]
  prove @line[..index + 1] == @typed + [word]
  (steps, meaning) = @steps_for(word)
  moves = @moves_after(steps)
  proof @graph.one_more_word(@typed, word)
  prove are_moves_of(moves, @graph.onward(@graph.paths(@typed + [word])))
  prove every move in moves { move.is_marked(@graph) }

  is_doubtful = meaning is :doubtful
  is_short = is_doubtful or meaning is :short_for(_)
  before = replace(edit @moves, moves)
  if is_short and @first_short_word is none {
    @first_short_word = ShortWord { index, is_doubtful, moves: before }
  }

  @marks = mark_steps(edit @trail, steps, @marks, @graph, @traced)
  @steps = steps
  @typed = @line[..index + 1]
}

// Returns each way to go on with the word, and what it's read as.
fn Walk.steps_for(self, word: Word) -> (List<Step>, Reading) fails Mistake {
  from self
  spec paths = @graph.paths(@typed + [word])
  claim fails == paths.is_empty()
  claim if fails mistake { mistake.refuses(@typed.size, word) }
  claim if succeeds { are_steps_of(result.0, paths) }
  claim if succeeds {
    every step in result.0 {
      (any move in @moves { step.makes(move) })
        and step.ends_its_path(@graph)
        and step.knows_its_names(@graph, @typed + [word], @purpose)
    }
  }

  claim if succeeds {
    (result.1 is :short_for(_) | :doubtful) == @graph.could_be_short(@typed, word)
  }

  proof @graph.one_more_word(@typed, word)
  index = @typed.size
  if word.flaw is some(flaw) { fail mistakes.flawed(index, word, flaw) }

  keywords = @keywords(@moves)
  value_steps = @value_steps(word)
  meaning = reading.read(word, keywords, not value_steps.is_empty())
  spec candidates = @graph.onward(@graph.paths(@typed))
  prove every move in @moves { @graph.label(move.path) == @label(move) }
  prove value_steps.is_empty() != any move in @moves { is_value_for(word, @label(move)) } by {
    if not value_steps.is_empty() { prove value_steps.has(value_steps[0]) }
  }

  prove every move in @moves {
    @graph.means(word, @label(move), candidates) == match meaning {
      :exact => is_exactly(word, @label(move))
      :value | :doubtful => is_value_for(word, @label(move))
      :short_for(keyword) => @label(move) is :keyword(text) and text == keyword
      :ambiguous | :unknown => false
    }
  }

  steps = match meaning {
    :exact => @keyword_steps(word, word.text)
    :value | :doubtful => value_steps
    :short_for(keyword) => @keyword_steps(word, keyword)
    :ambiguous => fail mistakes.ambiguous(index, word, keywords)
    :unknown => fail mistakes.unexpected(index, word, @expected(), @closest_keyword(word)?.text)
  }

  proof @steps_are_the_paths(word, steps)
  if steps.is_empty() { fail mistakes.repeated_option(index, word, @expected()) }
  (steps, meaning)
}

fn Walk.keyword_steps(self, word: Word, keyword: Str) -> List<Step> {
  claim every step in result { step.knows_its_names(@graph, @typed + [word], @purpose) }
  claim every step in result {
    any move in @moves {
      step.makes(move) and not move.is_repeat and @label(move) is :keyword(text) and text == keyword
    }
  }

  claim every move in @moves {
    if not move.is_repeat and @label(move) is :keyword(text) and text == keyword {
      any step in result { step.makes(move) }
    }
  }

  @moves
    .filter(move => not move.is_repeat and @label(move) is :keyword(text) and text == keyword)
    .map(move => @step(move, word))
}

fn Walk.value_steps(self, word: Word) -> List<Step> {
  claim every step in result { step.knows_its_names(@graph, @typed + [word], @purpose) }
  claim every step in result {
    any move in @moves { step.makes(move) and is_value_for(word, @label(move)) }
  }

  claim every move in @moves {
    if is_value_for(word, @label(move)) {
      any step in result { step.makes(move) }
    }
  }

  @moves
    .filter(move => @label(move) is :value(slot) and slot.value_type.read(word) is not none)
    .map(move => @step(move, word))
}

fn Walk.step(self, move: Move, word: Word) -> Step {
  proved require @moves.has(move)
  claim result.makes(move) and result.knows_its_names(@graph, @typed + [word], @purpose)

  proof @graph.one_more_name(move.path, @typed, word, @purpose)
  proof @knows_the_names_before(move)

  var given: List<Pick> = if @steps.is_empty() { [] } else { @steps[move.previous].given }
  if move.edge.pick is some(pick) {
    if pick.is_first { given.retain(earlier => earlier.group != pick.group) }
    if not pick.is_repeatable { given.push(pick) }
  }

  first_missing_name = if @graph.has_lists { @missing_name_after(move, word) } else { none }
  Step { edge: move.edge, previous: move.previous, given, first_missing_name, path: move.path }
}

fn Step.is_repeated_by(self, edge: Edge) -> Bool {
  pick = edge.pick else return false
  not pick.is_first and @given.any(earlier => earlier.option == pick.option)
}

fn Walk.moves_after(self, steps: [Step]) -> List<Move> {
  proved require every step in steps { step.edge.to < @graph.nodes.size }
  claim every move in result {
    move.previous < steps.size and move.leaves(steps[move.previous], @graph)
  }

  claim every step in steps {
    every edge in @graph.nodes[step.edge.to].edges {
      any move in result { move.edge == edge and move.leaves(step, @graph) }
    }
  }

  var moves = List<Move>()
  for previous, step in steps {
    for edge in @graph.nodes[step.edge.to].edges {
      moves.push(Move {
        edge,
        previous,
        is_repeat: step.is_repeated_by(edge),
        path: proof_only(step.path + [edge]),
      })
    }
  }

  moves
}

// Adds the traced steps to the trail, given the marks of the word before, and returns their marks.
fn mark_steps(
  edit trail: Trail,
  steps: [Step],
  before: [Size],
  graph: Graph,
  traced: Size?,
) -> List<Size> {
  proved require every step in steps {
    step.edge.to < graph.nodes.size
      and step.previous < before.size
      and if graph.nodes[step.edge.to].definition == traced {
        trail.has(before[step.previous])
          and step.path == trail.path(before[step.previous]) + [step.edge]
      }
  }

  claim result.size == steps.size
  claim every index, step in steps { step.is_kept_at(result[index], trail, graph, traced) }

  var marks = List<Size>()
  for index, step in steps {
    invariant marks.size == index

    is_traced = graph.nodes[step.edge.to].definition == traced
    marks.push(if is_traced { trail.extend(before[step.previous], step.edge) } else { 0 })
  }

  marks
}

fn Walk.keywords(self, moves: [Move]) -> List<Str> {
  from self
  proved require every move in moves { move.edge.to < @graph.nodes.size }
  claim every move in moves {
    if @label(move) is :keyword(keyword) { result.has(keyword) }
  }

  claim every text in result {
    any move in moves { @label(move) is :keyword(keyword) and keyword == text }
  }

  var keywords = List<Str>()
  for move in moves {
    if @label(move) is :keyword(keyword) { keywords.push(keyword) }
  }

  keywords
}

// Returns the lists that the line is checked against.
pub fn Walk.lists(self) -> read Lists {
  proved require @purpose is :run(_)

  :run(lists) = @purpose else panic("help has no lists")
  lists
}

fn Walk.definition(self, node: Size) -> read Definition {
  @graph.definitions[@graph.nodes[node].definition]
}

fn Walk.label(self, move: Move) -> read Label { @graph.nodes[move.edge.to].label }
