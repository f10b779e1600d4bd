// Follows a line through the graph, a word at a time, along every path that it could be on.

part walk_proof

import ./command { Argument, Command }
import ./graph {
  Definition, Edge, Graph, Label, Pick, Purpose, begins, end_of, ends_in_repeat, given_options,
  has_value, is_exactly, is_short_for, is_value_for,
}
import ./mistakes { Mistake }
import ./reading
import ./spelling
import ./values { Value }
import ./words { Word }

// What can be typed in place of the line's last word, which begins at the byte offset `start`. Each
// list is sorted. `placeholders` are hints such as `<size:size>`, to be shown and not inserted. One
// is listed if the word hasn't been begun, or is already such a value.
pub data Completions { start: Size, keywords: List<Text>, placeholders: List<Text> }

// One way to have read a word. `previous` is an index in the steps of the word before.
// `given` has the options that this path can't take again.
type Step {
  node: Size,
  previous: Size,
  value: Value,
  given: List<Pick>,
  path: ProofOnly<List<Edge>>,
}

// One way to go on. `previous` is an index in the steps of the last word.
// A repeat of an option can't be taken, but still counts as a keyword at its position. So it isn't
// mistaken for a value, and an abbreviation means the same whatever the order of the options.
type Move { edge: Edge, previous: Size, is_repeat: Bool = false, path: ProofOnly<List<Edge>> }

type Abbreviation { index: Size, word: Word, keyword: Text }

pub type Walk {
  pub readonly graph: read Graph,
  pub readonly purpose: Purpose,
  pub readonly typed: ProofOnly<List<Word>> = proof_only([]),  // The words so far.
  steps: List<List<Step>> = [],                                // For each word so far.
  moves: List<Move>,
  first_abbreviation: Abbreviation? = none,
  end: Size = 0,  // Where the last word ended.
}
  claim every move in @moves {
    move.edge.to < @graph.nodes.size
      and (@steps.is_empty() or move.previous < @steps[@steps.size - 1].size)
  }
  claim every index, steps in @steps {
    every step in steps {
      step.node < @graph.nodes.size and (index == 0 or step.previous < @steps[index - 1].size)
    }
  }

  // The last word's steps are just the paths that the words can be read along.
  claim @steps.size == @typed.size and not @graph.paths(@typed).is_empty()
  claim @steps.is_empty() or are_steps_of(@steps[@steps.size - 1], @graph.paths(@typed))

  // Each step goes on from the one that it points back to.
  claim every index, steps in @steps {
    every step in steps {
      step.reads(@graph, @typed[index])
        and step.path == path_to(@steps, index, step.previous) + [step.path[step.path.size - 1]]
        and step.path.size == index + 1
    }
  }

  // The moves are just the edges that leave those paths, so they include every option.
  claim are_moves_of(@moves, @graph.onward(@graph.paths(@typed)))
  claim every move in @moves {
    move.path == path_to(@steps, @steps.size, move.previous) + [move.edge]
      and move.is_marked(@graph)
  }

  // No abbreviation goes unnoticed.
  claim every path in @graph.paths(@typed) {
    @graph.first_abbreviation(path, @typed) == @first_abbreviation?.index
  }

  claim if @first_abbreviation is some(abbreviation) {
    @typed.get(abbreviation.index) == abbreviation.word
  }
  claim @end == end_of(@typed)

pub fn Walk.new(graph: Graph, purpose: Purpose) -> Walk {
  claim identical(result.graph, graph) and result.purpose == purpose and result.typed.is_empty()

  Walk { graph, purpose, moves: graph.first.map(first_move) }
}

fn first_move(edge: Edge) -> Move { Move { edge, previous: 0, path: proof_only([edge]) } }

// Reads one more word. It doesn't refuse an abbreviated destructive command: `check_spelling` does.
pub fn Walk.advance(edit self, word: Word) fails Mistake {
  claim identical(@graph, old @graph) and @purpose == old @purpose
  claim if succeeds { @typed == old @typed + [word] }
  claim fails == (old @graph).paths(old @typed + [word]).is_empty()
  claim if fails mistake { mistake.refuses(old @typed.size, word) }

  (steps, short_for) = @steps_for(word)
  moves = @moves_after(steps)
  proof @graph.one_more_word(@typed, word)
  prove are_moves_of(moves, @graph.onward(@graph.paths(@typed + [word])))
  prove every move in moves { move.is_marked(@graph) }

  if short_for is some(keyword) and @first_abbreviation is none {
    @first_abbreviation = Abbreviation { index: @steps.size, word, keyword }
  }

  @moves = moves
  @steps.push(steps)
  @typed = proof_only(@typed + [word])
  @end = word.end
}

// Returns each way to read the word, and its keyword in full if it's an abbreviation.
fn Walk.steps_for(self, word: Word) -> (List<Step>, Str?) fails Mistake {
  from self
  spec paths = @graph.paths(@typed + [word])
  claim fails == paths.is_empty()
  claim if fails mistake { mistake.refuses(@typed.size, word) }
  claim if succeeds { are_steps_of(result.0, paths) }
  claim if succeeds {
    every step in result.0 {
      (any move in @moves { step.makes(move) })
        and step.reads(@graph, word)
        and is_short_for(word, @graph.label(step.path)) == (result.1 is not none)
    }
  }

  proof @graph.one_more_word(@typed, word)
  index = @steps.size
  if word.flaw is some(flaw) { fail mistakes.flawed(index, word, flaw) }

  keywords = @keywords(@moves)
  value_steps = @value_steps(word)
  meaning = reading.read(word, keywords, not value_steps.is_empty())
  spec candidates = @graph.onward(@graph.paths(@typed))
  prove every move in @moves { @graph.label(move.path) == @label(move) }
  prove value_steps.is_empty() != any move in @moves { is_value_for(word, @label(move)) } by {
    if not value_steps.is_empty() { prove value_steps.has(value_steps[0]) }
  }

  prove every move in @moves {
    @graph.means(word, @label(move), candidates) == match meaning {
      :exact => is_exactly(word, @label(move))
      :value => is_value_for(word, @label(move))
      :short_for(keyword) => @label(move) is :keyword(text) and text == keyword
      :ambiguous | :unknown => false
    }
  }

  steps = match meaning {
    :exact => @keyword_steps(word.text)
    :value => value_steps
    :short_for(keyword) => @keyword_steps(keyword)
    :ambiguous => fail mistakes.ambiguous(index, word, keywords)
    :unknown => fail mistakes.unexpected(index, word, @expected(), @suggestion(word))
  }

  proof @steps_are_the_paths(word, steps)
  if steps.is_empty() { fail mistakes.repeated_option(index, word, @expected()) }
  (steps, if meaning is :short_for(keyword) { keyword } else { none })
}

// Fails once an abbreviation has left only destructive commands. Until then, those still take part
// in reading each word, so that `delete` can't turn into an abbreviation of `deleted`.
pub fn Walk.check_spelling(self) fails Mistake {
  claim succeeds == @graph.is_open(@typed, @purpose)
  claim if fails mistake {
    mistake.problem is :not_spelled_out and @graph.is_first_mistake(@typed, @purpose, mistake)
  }

  proof @is_allowed_is_right()
  abbreviation = @first_abbreviation else return
  if not @last_steps().any(step => @is_allowed(step.node)) { fail abbreviation.mistake() }
}

fn Abbreviation.mistake(self) -> Mistake { mistakes.not_spelled_out(@index, @word, @keyword) }

// Returns the command that the words so far make.
pub fn Walk.finish(self) -> Command fails Mistake {
  claim succeeds == @graph.accepts(@typed, @purpose)
  claim if fails mistake { @graph.is_mistake_at_end(@typed, mistake) }
  claim if succeeds and result.is_destructive and @purpose is :run {
    result.is_spelled_out_in(@typed)
  }

  claim if succeeds {
    any path in @graph.paths(@typed) { @graph.gives(path, @typed, result) }
  }

  claim if succeeds {
    every index, word in @typed {
      @graph.respects_keywords(@typed[..index], word, result.arguments[index])
    }
  }

  proof @is_allowed_is_right()
  steps = @last_steps()
  last = steps.find_where(step => @can_end(step) and @is_allowed(step.node)) else {
    if @first_abbreviation is some(abbreviation) and steps.any(step => @can_end(step)) {
      fail abbreviation.mistake()
    }

    fail mistakes.incomplete(@steps.size, @end, @expected())
  }

  Definition { id, is_destructive, .. } = @definition(steps[last].node)
  command = Command { id, is_destructive, arguments: @arguments(last) }
  proof @graph.commands_respect_keywords(@typed, steps[last].path, command)
  command
}

// Returns what could take the place of a word that's still being typed.
pub fn Walk.complete(self, partial: Word) -> Completions fails Mistake {
  claim succeeds == (partial.flaw is none)
  claim if fails mistake { mistake.refuses(@typed.size, partial) }
  claim if succeeds {
    result.is_right_for(@graph.choices(@typed, @purpose), partial)
  }

  if partial.flaw is some(flaw) { fail mistakes.flawed(@steps.size, partial, flaw) }

  keywords = @offered(label => {
    label is :keyword(keyword) and not partial.is_quoted and keyword.starts_with(partial.text)
  })

  placeholders = @offered(label => {
    label is :value(slot) and (partial.text.is_empty() or slot.value_type.read(partial) is not none)
  })

  Completions { start: partial.start, keywords, placeholders }
}

// Returns the definitions that the words so far fit, in the order that they were declared.
pub fn Walk.definitions(self) -> List<Definition> {
  claim @graph.is_help_for(@typed, result)

  steps = @steps.last() else return @graph.definitions
  var indexes = steps.map(step => @graph.nodes[step.node].definition)
  indexes.sort()
  indexes.dedup()
  proof @indexes_are_the_paths(indexes)
  indexes.map(index => @graph.definitions[index])
}

fn Walk.last_steps(self) -> [Step] {
  if @steps.last() is some(steps) { steps } else { [] }
}

fn Walk.can_end(self, step: Step) -> Bool { @graph.nodes[step.node].can_end }

// Follows the steps back from one of the last word's.
fn Walk.arguments(self, last: Size) -> List<Argument> {
  proved require not @steps.is_empty() and last < @steps[@steps.size - 1].size
  spec path = @steps[@steps.size - 1][last].path
  claim result.size == @steps.size
  claim every index, argument in result { @graph.is_argument(path[index], @typed[index], argument) }

  var arguments = List<Argument>(), at = last
  for index, steps in reverse @steps {
    invariant arguments.size == @steps.size - index
    invariant index == 0
      or (0 <= at < @steps[index - 1].size and @steps[index - 1][at].path == path[..index])
    invariant every back, argument in arguments {
      @graph.is_argument(path[@steps.size - 1 - back], @typed[@steps.size - 1 - back], argument)
    }

    step = steps[at]
    arguments.push(Argument { name: @graph.nodes[step.node].label.name(), value: step.value })
    at = step.previous
  }

  arguments.reversed()
}

fn Walk.keywords(self, moves: [Move]) -> List<Str> {
  from self
  proved require every move in moves { move.edge.to < @graph.nodes.size }
  claim every move in moves {
    if @label(move) is :keyword(keyword) { result.has(keyword) }
  }

  claim every text in result {
    any move in moves { @label(move) is :keyword(keyword) and keyword == text }
  }

  var keywords = List<Str>()
  for move in moves {
    if @label(move) is :keyword(keyword) { keywords.push(keyword) }
  }

  keywords
}

fn Walk.keyword_steps(self, keyword: Str) -> List<Step> {
  claim every step in result {
    step.value is :keyword and any move in @moves {
      step.makes(move) and not move.is_repeat and @label(move) is :keyword(text) and text == keyword
    }
  }

  claim every move in @moves {
    if not move.is_repeat and @label(move) is :keyword(text) and text == keyword {
      any step in result { step.makes(move) }
    }
  }

  @moves
    .filter(move => not move.is_repeat and @label(move) is :keyword(text) and text == keyword)
    .map(move => @step(move, :keyword))
}

fn Walk.value_steps(self, word: Word) -> List<Step> {
  claim every step in result {
    step.value is not :keyword and any move in @moves {
      step.makes(move)
        and is_value_for(word, @label(move))
        and has_value(word, @label(move), step.value)
    }
  }

  claim every move in @moves {
    if is_value_for(word, @label(move)) {
      any step in result { step.makes(move) }
    }
  }

  @moves.filter_map(move => {
    :value(slot) = @label(move) else return none
    @step(move, try slot.value_type.read(word))
  })
}

fn Walk.step(self, move: Move, value: Value) -> Step {
  proved require @moves.has(move)
  claim result.makes(move) and result.value == value

  var given: List<Pick> = if @steps.last() is some(steps) { steps[move.previous].given } else { [] }
  if move.edge.pick is some(pick) {
    if pick.is_first { given.retain(earlier => earlier.group != pick.group) }
    if not pick.is_repeatable { given.push(pick) }
  }

  Step { node: move.edge.to, previous: move.previous, value, given, path: move.path }
}

fn Step.is_repeated_by(self, edge: Edge) -> Bool {
  pick = edge.pick else return false
  not pick.is_first and @given.any(earlier => earlier.option == pick.option)
}

fn Walk.moves_after(self, steps: [Step]) -> List<Move> {
  proved require every step in steps { step.node < @graph.nodes.size }
  claim every move in result {
    move.previous < steps.size and move.leaves(steps[move.previous], @graph)
  }

  claim every step in steps {
    every edge in @graph.nodes[step.node].edges {
      any move in result { move.edge == edge and move.leaves(step, @graph) }
    }
  }

  var moves = List<Move>()
  for previous, step in steps {
    for edge in @graph.nodes[step.node].edges {
      moves.push(Move {
        edge,
        previous,
        is_repeat: step.is_repeated_by(edge),
        path: proof_only(step.path + [edge]),
      })
    }
  }

  moves
}

// Unlike a completion, this may be a destructive keyword after an abbreviation. Leaving those out
// could steer `vol delte` toward some other command.
fn Walk.suggestion(self, word: Word) -> Str? {
  from self

  spelling.closest(word.text, @keywords(@moves.filter(move => not move.is_repeat)))
}

// Returns all the keywords that can come next, and then the placeholders.
fn Walk.expected(self) -> List<Text> {
  @offered(label => label is :keyword(_)) + @offered(label => label is :value(_))
}

// Returns the wanted labels that can come next, in order and once each.
fn Walk.offered(self, is_wanted: fn(Label) -> Bool) -> List<Text> {
  spec choices = @graph.choices(@typed, @purpose)
  claim every text in result {
    any label in choices { is_wanted(label) and label.usage() == text }
  }

  claim every label in choices {
    if is_wanted(label) { result.has(label.usage()) }
  }

  claim every index in 1..result.size { result[index - 1] < result[index] }

  proof @offers_the_choices()
  var texts = List<Text>()
  for index, move in @moves {
    invariant every done in @moves[..index] {
      if @can_offer(done) and is_wanted(@label(done)) { texts.has(@label(done).usage()) }
    }

    if @can_offer(move) and is_wanted(@label(move)) { texts.push(@label(move).usage()) }
  }

  texts.sort()
  texts.dedup()
  texts
}

// Returns true if some valid command goes on by this move.
fn Walk.can_offer(self, move: Move) -> Bool { not move.is_repeat and @is_allowed(move.edge.to) }

// Returns false if an abbreviation has ruled out the node's command.
fn Walk.is_allowed(self, node: Size) -> Bool {
  @purpose is :help or @first_abbreviation is none or not @definition(node).is_destructive
}

fn Walk.definition(self, node: Size) -> read Definition {
  @graph.definitions[@graph.nodes[node].definition]
}

fn Walk.label(self, move: Move) -> read Label { @graph.nodes[move.edge.to].label }
