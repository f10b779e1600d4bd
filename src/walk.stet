// Follows a line through the graph, a word at a time, along every path that it could be on.

part ruling_out, walk_proof

import ./command { Argument, Command }
import ./graph {
  Definition, Edge, Graph, Label, Pick, Purpose, begins, end_of, ends_in_repeat, given_options,
  is_exactly, is_missing, is_value_for, takes_name,
}
import ./mistakes { Mistake }
import ./lists { Lists }
import ./quoting { Quoter }
import ./reading { Reading }
import ./spelling { Match }
import ./trail { Trail }
import ./values { Value }
import ./words { Word }

// What can be typed in place of the line's last word, which begins at the byte offset `start`. Each
// list is sorted. `placeholders` are hints such as `<size:size>`, to be shown and not inserted. One
// is listed if the word's text is still empty, or is already such a value. Nothing is listed unless
// the line can then be finished with the present lists.
pub data Completions {
  start: Size,
  keywords: List<Text>,
  placeholders: List<Text>,
  names: List<Text>,  // Each has any quotes that it needs, and they're sorted as if they had none.
}

// One way to have read the last word. `previous` is an index in the steps of the word before.
// `given` has the options that this path can't take again.
type Step {
  edge: Edge,
  previous: Size,
  given: List<Pick>,
  first_missing_name: MissingName?,
  path: ProofOnly<List<Edge>>,
}

// The index of a word that isn't in its list, and the node that a path read it at.
type MissingName { index: Size, node: Size }

// One way to go on. `previous` is an index in the steps of the last word.
// A repeat of an option can't be taken, but still counts as a keyword at its position. So it isn't
// mistaken for a value, and an abbreviation means the same whatever the order of the options.
type Move { edge: Edge, previous: Size, is_repeat: Bool = false, path: ProofOnly<List<Edge>> }

// A word that's abbreviated or doubtful, and the moves that there were at its position.
type ShortWord { index: Size, word: Word, is_doubtful: Bool, moves: List<Move> }

// A word may fit thousands of definitions, so a walk only remembers how earlier words were read in
// the one that it traces, if any. Otherwise the grammar would multiply a line's memory.
pub type Walk {
  pub readonly graph: read Graph,
  pub readonly purpose: Purpose,
  pub readonly traced: Size?,                                  // The index of a definition.
  pub readonly typed: ProofOnly<List<Word>> = proof_only([]),  // The words so far.
  word_count: Size = 0,
  steps: List<Step> = [],
  moves: List<Move>,
  trail: Trail = Trail.new(),
  marks: List<Size> = [0],  // Each traced step's mark in the trail, or at first the empty path's.
  first_short_word: ShortWord? = none,
  end: Size = 0,  // Where the last word ended.
}
  claim every move in @moves {
    move.edge.to < @graph.nodes.size and move.previous < @marks.size
  }

  // The steps are just the paths that the words can be read along.
  claim @word_count == @typed.size and not @graph.paths(@typed).is_empty()
  claim @steps.is_empty() == @typed.is_empty()
  claim @steps.is_empty() or are_steps_of(@steps, @graph.paths(@typed))
  claim every step in @steps { step.ends_its_path(@graph) }
  claim every step in @steps { step.knows_its_names(@graph, @typed, @purpose) }

  // The trail has each of those that's in the traced definition.
  claim if @steps.is_empty() { @marks == [0] } else { @marks.size == @steps.size }
  claim every index, step in @steps { step.is_kept_at(@marks[index], @trail, @graph, @traced) }

  // The moves are just the edges that leave those paths, so they include every option.
  claim are_moves_of(@moves, @graph.onward(@graph.paths(@typed)))
  claim every move in @moves {
    move.path == path_to(@steps, move.previous) + [move.edge] and move.is_marked(@graph)
  }

  // No abbreviated or doubtful word goes unnoticed.
  claim @graph.first_short_word(@typed) == @first_short_word?.index
  claim if @first_short_word is some(short) {
    @typed.get(short.index) == short.word
      and every move in short.moves { move.edge.to < @graph.nodes.size }
  }

  claim @end == end_of(@typed)

pub fn Walk.new(graph: Graph, purpose: Purpose, traced: Size?) -> Walk {
  claim identical(result.graph, graph) and identical(result.purpose, purpose)
  claim result.traced == traced and result.typed.is_empty()

  Walk { graph, purpose, traced, moves: graph.first.map(first_move) }
}

fn first_move(edge: Edge) -> Move { Move { edge, previous: 0, path: proof_only([edge]) } }

// Reads one more word. It leaves `check_readings` to refuse a short word or a missing name.
pub fn Walk.advance(edit self, word: Word) fails Mistake {
  proved require @typed.size < Size.largest()
  claim identical(@graph, old @graph)
    and identical(@purpose, old @purpose)
    and @traced == old @traced
  claim if succeeds { @typed == old @typed + [word] }
  claim fails == (old @graph).paths(old @typed + [word]).is_empty()
  claim if fails mistake { mistake.refuses(old @typed.size, word) }

  (steps, meaning) = @steps_for(word)
  moves = @moves_after(steps)
  proof @graph.one_more_word(@typed, word)
  prove are_moves_of(moves, @graph.onward(@graph.paths(@typed + [word])))
  prove every move in moves { move.is_marked(@graph) }

  is_doubtful = meaning is :doubtful
  is_short = is_doubtful or meaning is :short_for(_)
  before = replace(edit @moves, moves)
  if is_short and @first_short_word is none {
    @first_short_word = ShortWord { index: @word_count, word, is_doubtful, moves: before }
  }

  @marks = mark_steps(edit @trail, steps, @marks, @graph, @traced)
  @steps = steps
  @typed = proof_only(@typed + [word])
  @word_count += 1
  @end = word.end
}

// Adds the traced steps to the trail, given the marks of the word before, and returns their marks.
fn mark_steps(
  edit trail: Trail,
  steps: [Step],
  before: [Size],
  graph: Graph,
  traced: Size?,
) -> List<Size> {
  proved require every step in steps {
    step.edge.to < graph.nodes.size
      and step.previous < before.size
      and if graph.nodes[step.edge.to].definition == traced {
        trail.has(before[step.previous])
          and step.path == trail.path(before[step.previous]) + [step.edge]
      }
  }

  claim result.size == steps.size
  claim every index, step in steps { step.is_kept_at(result[index], trail, graph, traced) }

  var marks = List<Size>()
  for index, step in steps {
    invariant marks.size == index

    is_traced = graph.nodes[step.edge.to].definition == traced
    marks.push(if is_traced { trail.extend(before[step.previous], step.edge) } else { 0 })
  }

  marks
}

// Returns each way to go on with the word, and what it's read as.
fn Walk.steps_for(self, word: Word) -> (List<Step>, Reading) fails Mistake {
  from self
  spec paths = @graph.paths(@typed + [word])
  claim fails == paths.is_empty()
  claim if fails mistake { mistake.refuses(@typed.size, word) }
  claim if succeeds { are_steps_of(result.0, paths) }
  claim if succeeds {
    every step in result.0 {
      (any move in @moves { step.makes(move) })
        and step.ends_its_path(@graph)
        and step.knows_its_names(@graph, @typed + [word], @purpose)
    }
  }

  claim if succeeds {
    (result.1 is :short_for(_) | :doubtful) == @graph.could_be_short(@typed, word)
  }

  proof @graph.one_more_word(@typed, word)
  index = @word_count
  if word.flaw is some(flaw) { fail mistakes.flawed(index, word, flaw) }

  keywords = @keywords(@moves)
  value_steps = @value_steps(word)
  meaning = reading.read(word, keywords, not value_steps.is_empty())
  spec candidates = @graph.onward(@graph.paths(@typed))
  prove every move in @moves { @graph.label(move.path) == @label(move) }
  prove value_steps.is_empty() != any move in @moves { is_value_for(word, @label(move)) } by {
    if not value_steps.is_empty() { prove value_steps.has(value_steps[0]) }
  }

  prove every move in @moves {
    @graph.means(word, @label(move), candidates) == match meaning {
      :exact => is_exactly(word, @label(move))
      :value | :doubtful => is_value_for(word, @label(move))
      :short_for(keyword) => @label(move) is :keyword(text) and text == keyword
      :ambiguous | :unknown => false
    }
  }

  steps = match meaning {
    :exact => @keyword_steps(word, word.text)
    :value | :doubtful => value_steps
    :short_for(keyword) => @keyword_steps(word, keyword)
    :ambiguous => fail mistakes.ambiguous(index, word, keywords)
    :unknown => fail mistakes.unexpected(index, word, @expected(), @closest_keyword(word)?.text)
  }

  proof @steps_are_the_paths(word, steps)
  if steps.is_empty() { fail mistakes.repeated_option(index, word, @expected()) }
  (steps, meaning)
}

// Returns the index of the definition whose command the words so far make.
pub fn Walk.finish(self, typed: [Word]) -> Size fails Mistake {
  proved require typed == @typed
  claim succeeds == @graph.accepts(@typed, @purpose)
  claim if fails mistake { @graph.is_mistake_at_end(@typed, @purpose, mistake) }
  claim if succeeds { @graph.accepts_as(result, @typed, @purpose) }

  proof @is_allowed_is_right()
  last = @steps.first_where(step => @can_end(step) and @ruled_out_at(step) is none) else {
    endings = @steps.filter(step => @can_end(step))
    if not endings.is_empty() {
      fail @ruled_out(
        endings,
        typed,
        proof_only(@graph.paths(typed).filter(path => @graph.can_end(path))),
      )
    }

    fail mistakes.incomplete(@word_count, @end, @expected())
  }

  @graph.nodes[last.edge.to].definition
}

// Returns the command that the words so far make, in the traced definition.
pub fn Walk.command(self, typed: [Word]) -> Command {
  proved require typed == @typed
  proved require @traced is some(traced) and @graph.accepts_as(traced, typed, @purpose)
  claim if result.is_destructive and @purpose is :run(_) { result.is_spelled_out_in(typed) }
  claim any path in @graph.paths(typed) {
    @graph.gives(path, typed, result)
      and if @purpose is :run(lists) { @graph.has_listed_names(path, result, lists) }
  }

  claim every index, word in typed {
    @graph.respects_keywords(typed[..index], word, result.arguments[index])
  }

  proof @is_allowed_is_right()
  last = @steps.find_where(
    step => @can_end(step)
      and @ruled_out_at(step) is none
      and @graph.nodes[step.edge.to].definition == @traced
  ) else panic("the words are a command of the traced definition")
  Definition { id, is_destructive, .. } = @definition(@steps[last].edge.to)
  command = Command { id, is_destructive, arguments: @arguments(last, typed) }
  proof @graph.commands_respect_keywords(typed, @steps[last].path, command)
  proof @graph.commands_have_listed_names(typed, @steps[last].path, command, @purpose)
  command
}

// Returns what could take the place of a word that's still being typed.
pub fn Walk.complete(self, partial: Word, lists: Lists) -> Completions fails Mistake {
  proved require identical(@purpose, :run(lists))
  spec choices = @graph.choices(@typed, lists)
  claim succeeds == (partial.flaw is none)
  claim if fails mistake { mistake.refuses(@typed.size, partial) }
  claim if succeeds { result.is_right_for(choices, partial, lists) }
  claim if succeeds {
    every text in result.names {
      any word: Word {
        word.spelling() == text
          and may_be_named(partial, word.text, choices, lists)
          and @graph.name_leads_to_command(@typed, word, lists)
      }
    }
  }

  claim if succeeds {
    every name: Text {
      if may_be_named(partial, name, choices, lists) {
        any word: Word { word.text == name and result.names.has(word.spelling()) }
      }
    }
  }

  if partial.flaw is some(flaw) { fail mistakes.flawed(@word_count, partial, flaw) }

  dead_ends = @graph.dead_ends(lists)
  proof @offers_the_choices(lists, dead_ends)
  keywords = @offered(dead_ends, label => {
    label is :keyword(keyword) and not partial.is_quoted and keyword.starts_with(partial.text)
  })

  placeholders = @offered(dead_ends, label => {
    label is :value(slot)
      and (partial.text.is_empty()
        or (slot.value_type.read(partial) is not none and not @is_missing(partial, label)))
  })

  names = @offered_names(partial, lists, dead_ends)
  Completions { start: partial.start, keywords, placeholders, names }
}

// Returns the names that can come next and begin with the word's text, as they would be typed here.
fn Walk.offered_names(self, partial: Word, lists: Lists, dead_ends: Set<Size>) -> List<Text> {
  spec choices = @graph.choices(@typed, lists)
  proved require @offers_just(choices, dead_ends)
  claim every text in result {
    any word: Word {
      word.spelling() == text
        and may_be_named(partial, word.text, choices, lists)
        and @graph.name_leads_to_command(@typed, word, lists)
    }
  }

  claim every name: Text {
    if may_be_named(partial, name, choices, lists) {
      any word: Word { word.text == name and result.has(word.spelling()) }
    }
  }

  if not @graph.has_lists { return [] }

  labels =
    @moves.filter_map(move => if @can_offer(move, dead_ends) { @label(move).list() } else { none })
  var names = lists.names_in(labels, partial.text)
  names.sort()
  names.dedup()
  prove every name in names { may_be_named(partial, name, choices, lists) }
  prove every name: Text {
    if may_be_named(partial, name, choices, lists) { names.has(name) }
  }

  quoter = Quoter.new(@keywords(@moves))
  ready = names.map(name => quoter.word(name))
  prove every word in ready { @graph.is_plainly_text(@typed, word) }
  prove every word in ready { @graph.name_leads_to_command(@typed, word, lists) } by {
    @graph.names_lead_to_commands(@typed, word, lists)
  }

  ready.map(word => word.spelling())
}

// Returns the definitions that the words so far fit, in the order that they were declared.
pub fn Walk.definitions(self) -> List<Definition> {
  claim @graph.is_help_for(@typed, result)

  if @word_count == 0 { return @graph.definitions }
  var indexes = @steps.map(step => @graph.nodes[step.edge.to].definition)
  indexes.sort()
  indexes.dedup()
  proof @indexes_are_the_paths(indexes)
  indexes.map(index => @graph.definitions[index])
}

fn Walk.can_end(self, step: Step) -> Bool { @graph.nodes[step.edge.to].can_end }

// Reads each word along the path of one traced step.
fn Walk.arguments(self, last: Size, typed: [Word]) -> List<Argument> {
  proved require typed == @typed and last < @steps.size
  proved require @graph.nodes[@steps[last].edge.to].definition == @traced
  spec path = @steps[last].path
  claim result.size == typed.size
  claim every index, argument in result { @graph.is_argument(path[index], typed[index], argument) }

  var arguments = List<Argument>()
  for index, node in @trail.nodes(@marks[last]) {
    invariant arguments.size == index

    proof @graph.reads_each_word(typed, path, index)
    label = @graph.nodes[node].label
    value: Value = match label {
      :keyword(_) => :keyword
      :value(slot) => slot.value_type.read(typed[index]) else panic("the path took this value")
    }

    arguments.push(Argument { name: label.name(), value })
  }

  arguments
}

fn Walk.keywords(self, moves: [Move]) -> List<Str> {
  from self
  proved require every move in moves { move.edge.to < @graph.nodes.size }
  claim every move in moves {
    if @label(move) is :keyword(keyword) { result.has(keyword) }
  }

  claim every text in result {
    any move in moves { @label(move) is :keyword(keyword) and keyword == text }
  }

  var keywords = List<Str>()
  for move in moves {
    if @label(move) is :keyword(keyword) { keywords.push(keyword) }
  }

  keywords
}

fn Walk.keyword_steps(self, word: Word, keyword: Str) -> List<Step> {
  claim every step in result { step.knows_its_names(@graph, @typed + [word], @purpose) }
  claim every step in result {
    any move in @moves {
      step.makes(move) and not move.is_repeat and @label(move) is :keyword(text) and text == keyword
    }
  }

  claim every move in @moves {
    if not move.is_repeat and @label(move) is :keyword(text) and text == keyword {
      any step in result { step.makes(move) }
    }
  }

  @moves
    .filter(move => not move.is_repeat and @label(move) is :keyword(text) and text == keyword)
    .map(move => @step(move, word))
}

fn Walk.value_steps(self, word: Word) -> List<Step> {
  claim every step in result { step.knows_its_names(@graph, @typed + [word], @purpose) }
  claim every step in result {
    any move in @moves { step.makes(move) and is_value_for(word, @label(move)) }
  }

  claim every move in @moves {
    if is_value_for(word, @label(move)) {
      any step in result { step.makes(move) }
    }
  }

  @moves
    .filter(move => @label(move) is :value(slot) and slot.value_type.read(word) is not none)
    .map(move => @step(move, word))
}

fn Walk.step(self, move: Move, word: Word) -> Step {
  proved require @moves.has(move)
  claim result.makes(move) and result.knows_its_names(@graph, @typed + [word], @purpose)

  proof @graph.one_more_name(move.path, @typed, word, @purpose)
  proof @knows_the_names_before(move)

  var given: List<Pick> = if @steps.is_empty() { [] } else { @steps[move.previous].given }
  if move.edge.pick is some(pick) {
    if pick.is_first { given.retain(earlier => earlier.group != pick.group) }
    if not pick.is_repeatable { given.push(pick) }
  }

  first_missing_name = if @graph.has_lists { @missing_name_after(move, word) } else { none }
  Step { edge: move.edge, previous: move.previous, given, first_missing_name, path: move.path }
}

fn Step.is_repeated_by(self, edge: Edge) -> Bool {
  pick = edge.pick else return false
  not pick.is_first and @given.any(earlier => earlier.option == pick.option)
}

fn Walk.moves_after(self, steps: [Step]) -> List<Move> {
  proved require every step in steps { step.edge.to < @graph.nodes.size }
  claim every move in result {
    move.previous < steps.size and move.leaves(steps[move.previous], @graph)
  }

  claim every step in steps {
    every edge in @graph.nodes[step.edge.to].edges {
      any move in result { move.edge == edge and move.leaves(step, @graph) }
    }
  }

  var moves = List<Move>()
  for previous, step in steps {
    for edge in @graph.nodes[step.edge.to].edges {
      moves.push(Move {
        edge,
        previous,
        is_repeat: step.is_repeated_by(edge),
        path: proof_only(step.path + [edge]),
      })
    }
  }

  moves
}

// Unlike a completion, this may be a destructive keyword after a short word. Leaving those out
// could steer `vol delte` toward some other command.
fn Walk.closest_keyword(self, word: Word) -> Match? {
  from self

  spelling.closest(word.text, @keywords(@moves.filter(move => not move.is_repeat)))
}

// Returns the closest keyword, or name in these labels' lists, as it would be typed here. Quotes
// show that a name was meant, and a keyword such as `all` could do far more than was asked.
fn Walk.closest_word(self, word: Word, labels: [Label], lists: Lists) -> Text? {
  claim if word.is_quoted and result is some(text) { @graph.is_name_to_type(@typed, text, lists) }

  keyword = if word.is_quoted { none } else { @closest_keyword(word) }
  names = lists.names_in(labels.filter_map(label => label.list()))
  name = spelling.closest(word.text, names) else return keyword?.text
  if keyword is some(rival) and rival.edits <= name.edits { return rival.text }
  Quoter.new(@keywords(@moves)).word(name.text).spelling()
}

// Returns all the keywords that can come next, and then the placeholders. Unlike completions, they
// may lead to an empty list.
fn Walk.expected(self) -> List<Text> {
  @offered(Set(), label => label is :keyword(_)) + @offered(Set(), label => label is :value(_))
}

// Returns the wanted labels that can come next, in order and once each.
fn Walk.offered(self, dead_ends: Set<Size>, is_wanted: fn(Label) -> Bool) -> List<Text> {
  claim every text in result {
    any move in @moves {
      @can_offer(move, dead_ends) and is_wanted(@label(move)) and @label(move).usage() == text
    }
  }

  claim every move in @moves {
    if @can_offer(move, dead_ends) and is_wanted(@label(move)) { result.has(@label(move).usage()) }
  }

  claim every index in 1..result.size { result[index - 1] < result[index] }

  var texts = List<Text>()
  for index, move in @moves {
    invariant every done in @moves[..index] {
      if @can_offer(done, dead_ends) and is_wanted(@label(done)) { texts.has(@label(done).usage()) }
    }

    if @can_offer(move, dead_ends) and is_wanted(@label(move)) { texts.push(@label(move).usage()) }
  }

  texts.sort()
  texts.dedup()
  texts
}

// Returns true if a reading that isn't ruled out goes on by this move, and not to a dead end.
fn Walk.can_offer(self, move: Move, dead_ends: Set<Size>) -> Bool {
  not move.is_repeat
    and @short_word_against(move.edge.to) is none
    and @missing_name_before(move) is none
    and not dead_ends.has(move.edge.to)
}

fn Walk.definition(self, node: Size) -> read Definition {
  @graph.definitions[@graph.nodes[node].definition]
}

fn Walk.label(self, move: Move) -> read Label { @graph.nodes[move.edge.to].label }
