// A short word rules out the readings of destructive commands, and a missing name rules out those
// that need it. They still take part in reading each later word, so that `delete` can't turn into
// an abbreviation of `deleted`, and no list can change what a line means.

part of walk

// Returns false once only ruled-out readings are left.
fn Walk.is_open(self) -> Bool {
  claim result == @graph.is_open(@typed, @purpose)

  proof @is_allowed_is_right()
  @steps.is_empty() or @steps.any(step => @ruled_out_at(step) is none)
}

// Returns the index of the word that first ruled out the step's reading, if one has.
fn Walk.ruled_out_at(self, step: Step) -> Size? {
  short = @short_word_against(step.edge.to)
  missing = step.first_missing_name else return short
  min(missing.index, short else missing.index)
}

// Returns the index of the short word that has ruled out the node's command, if one has.
fn Walk.short_word_against(self, node: Size) -> Size? {
  index = try @first_short_word?.index
  if @purpose is :run(_) and @definition(node).is_destructive { index } else { none }
}

fn Walk.missing_name_before(self, move: Move) -> MissingName? {
  if @steps.is_empty() { none } else { @steps[move.previous].first_missing_name }
}

fn Walk.missing_name_after(self, move: Move, word: Word) -> MissingName? {
  if @missing_name_before(move) is some(earlier) { return earlier }
  if not @is_missing(word, @label(move)) { return none }
  MissingName { index: @typed.size, node: move.edge.to }
}

fn Walk.is_missing(self, word: Word, label: Label) -> Bool {
  label.list() is some(list) and @purpose is :run(lists) and not lists.has(list, word.text)
}

// Returns the mistake for those of these ruled-out readings that lasted longest. `paths` are
// theirs, and only let the claim say which readings it's about.
fn Walk.ruled_out(self, steps: [Step], paths: ProofOnly<List<List<Edge>>>) -> Mistake {
  proved require not steps.is_empty()
  proved require every step in steps { @steps.has(step) and step.edge.to < @graph.nodes.size }
  proved require every step in steps { @ruled_out_at(step) is not none }
  proved require are_steps_of(steps, paths)
  claim @graph.reports(paths, @typed, @purpose, result)
  claim never panics

  at = steps.filter_map(step => @ruled_out_at(step)).max() else panic("there's a ruled-out step")
  longest = steps.filter(step => @ruled_out_at(step) == at)
  proof @longest_steps_are_reported(steps, paths, at)

  if @first_short_word is some(short)
      and longest.any(step => @short_word_against(step.edge.to) == at) {
    return mistakes.not_spelled_out(at, @typed[at], @keywords(short.moves), short.is_doubtful)
  }

  labels = longest.filter_map(step => @graph.nodes[(try step.first_missing_name).node].label)
  suggestion = @rewound_to(at).closest_word(@typed[at], labels, @lists())
  mistakes.unknown_name(at, @typed[at], labels, suggestion)
}
