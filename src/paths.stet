// What a line's words mean in a graph, by the rules in README.md. The claims are stated in these
// terms. None of this is built, and it knows nothing of how a Walk works.
//
// A path is a list of edges from the graph's start, with one for each word.

part of graph

// Returns every path that the words can be read along.
pub spec fn Graph.paths(self, typed: [Word]) -> [[Edge]] {
  opaque

  claim every path in result { path.size == typed.size }

  word = typed.last() else return [[]]
  candidates = @onward(@paths(typed[..typed.size - 1]))
  candidates.filter(path => not ends_in_repeat(path) and @means(word, @label(path), candidates))
}

// Returns each of the paths, made longer by each edge that leaves it. Their labels are what's "at
// this position", so that includes an option that was already given.
pub spec fn Graph.onward(self, paths: [[Edge]]) -> [[Edge]] {
  opaque

  claim every path in paths {
    every edge in @edges_after(path) { result.has(path + [edge]) }
  }

  claim every path in result {
    not path.is_empty()
      and paths.has(path[..path.size - 1])
      and @edges_after(path[..path.size - 1]).has(path[path.size - 1])
  }

  paths.flat_map(path => @edges_after(path).map(edge => path + [edge]))
}

pub spec fn Graph.edges_after(self, path: [Edge]) -> [Edge] {
  last = path.last() else return @first
  node = @nodes.get(last.to) else return []
  node.edges
}

// Returns the label that a path ends at.
pub spec fn Graph.label(self, path: [Edge]) -> Label {
  last = path.last() else return :keyword("")
  @label_at(last)
}

pub spec fn Graph.label_at(self, edge: Edge) -> Label {
  node = @nodes.get(edge.to) else return :keyword("")
  node.label
}

// The word is read as this label: as a keyword in full, or else as a value, or else as the one
// keyword that it begins.
pub spec fn Graph.means(self, word: Word, label: Label, candidates: [[Edge]]) -> Bool {
  opaque

  claim if result { word.flaw is none }

  if word.flaw is not none { return false }
  if any path in candidates { is_exactly(word, @label(path)) } { return is_exactly(word, label) }
  if any path in candidates { is_value_for(word, @label(path)) } {
    return is_value_for(word, label)
  }

  could_abbreviate(word, label) and every path in candidates {
    if begins(word, @label(path)) { @label(path) == label }
  }
}

pub spec fn is_exactly(word: Word, label: Label) -> Bool {
  not word.is_quoted and label is :keyword(keyword) and keyword == word.text
}

pub spec fn begins(word: Word, label: Label) -> Bool {
  not word.is_quoted and label is :keyword(keyword) and keyword.starts_with(word.text)
}

// The word begins the keyword, isn't only dashes, and doesn't end in a digit.
pub spec fn could_abbreviate(word: Word, label: Label) -> Bool {
  begins(word, label)
    and (any byte in word.text.bytes { byte != '-' })
    and word.text.bytes.last() is not some('0'..='9')
}

pub spec fn is_value_for(word: Word, label: Label) -> Bool {
  label is :value(slot) and slot.value_type.read(word) is not none
}

// The word has this value, when it's read as this label.
pub spec fn has_value(word: Word, label: Label, value: Value) -> Bool {
  match label {
    :keyword(_) => value is :keyword
    :value(slot) => slot.value_type.read(word) == value
  }
}

// The path's last edge is an option that it had already given.
pub spec fn ends_in_repeat(path: [Edge]) -> Bool {
  opaque
  path.last() is some(last)
    and last.pick is some(pick)
    and not pick.is_first
    and any earlier in given_options(path[..path.size - 1]) { earlier.option == pick.option }
}

// Returns the options that can only be given once, and have been since their group was last
// entered.
pub spec fn given_options(path: [Edge]) -> [Pick] {
  last = path.last() else return []
  before = given_options(path[..path.size - 1])
  pick = last.pick else return before
  kept = if pick.is_first { before.filter(earlier => earlier.group != pick.group) } else { before }
  if pick.is_repeatable { kept } else { kept + [pick] }
}

// The word that follows `before` is no keyword in full, and could abbreviate one at its position.
pub spec fn Graph.could_be_short(self, before: [Word], word: Word) -> Bool {
  here = @onward(@paths(before))
  (every path in here { not is_exactly(word, @label(path)) })
    and any path in here { could_abbreviate(word, @label(path)) }
}

// Returns the index of the first short word, which is one that's abbreviated or doubtful.
pub spec fn Graph.first_short_word(self, typed: [Word]) -> Int? {
  claim if result is some(index) { 0 <= index < typed.size }
  claim every index in 0..(result else typed.size) {
    not @could_be_short(typed[..index], typed[index])
  }

  word = typed.last() else return none
  before = typed[..typed.size - 1]
  if @first_short_word(before) is some(index) { return index }
  if @could_be_short(before, word) { before.size } else { none }
}

// Returns the index of the short word that rules out the path's command, if one does.
pub spec fn Graph.short_word_against(self, path: [Edge], typed: [Word], purpose: Purpose) -> Int? {
  if purpose is :run(_) and @is_destructive(path) { @first_short_word(typed) } else { none }
}

// The label takes a name from a list, which doesn't have this one.
pub spec fn is_missing(name: Str, label: Label, purpose: Purpose) -> Bool {
  purpose is :run(lists)
    and label is :value(slot)
    and slot.value_type is :listed(list)
    and not lists.has(list, name)
}

// Returns the index of the first word that isn't in the list that the path takes it from.
pub spec fn Graph.first_missing_name(self, path: [Edge], typed: [Word], purpose: Purpose) -> Int? {
  claim if result is some(index) { 0 <= index < typed.size and purpose is :run(_) }

  word = typed.last() else return none
  at = typed.size - 1
  edge = path.get(at) else return none
  if @first_missing_name(path[..at], typed[..at], purpose) is some(index) { return index }
  if is_missing(word.text, @label_at(edge), purpose) { at } else { none }
}

// Returns the index of the word that first ruled the path out, if one did.
pub spec fn Graph.ruled_out_at(self, path: [Edge], typed: [Word], purpose: Purpose) -> Int? {
  short = @short_word_against(path, typed, purpose)
  missing = @first_missing_name(path, typed, purpose) else return short
  min(missing, short else missing)
}

pub spec fn Graph.is_allowed(self, path: [Edge], typed: [Word], purpose: Purpose) -> Bool {
  @ruled_out_at(path, typed, purpose) is none
}

pub spec fn Graph.is_destructive(self, path: [Edge]) -> Bool {
  @definitions.get(@definition(path)) is some(definition) and definition.is_destructive
}

// None of the words has gone wrong, though more may be needed.
pub spec fn Graph.is_open(self, typed: [Word], purpose: Purpose) -> Bool {
  any path in @paths(typed) { @is_allowed(path, typed, purpose) }
}

// The words are a whole, valid command.
pub spec fn Graph.accepts(self, typed: [Word], purpose: Purpose) -> Bool {
  any path in @paths(typed) { @can_end(path) and @is_allowed(path, typed, purpose) }
}

// And they're a command of the definition that has this index.
pub spec fn Graph.accepts_as(self, definition: Int, typed: [Word], purpose: Purpose) -> Bool {
  any path in @paths(typed) {
    @can_end(path) and @is_allowed(path, typed, purpose) and @definition(path) == definition
  }
}

pub spec fn needs_empty_list(label: Label, lists: Lists) -> Bool {
  label is :value(slot) and slot.value_type is :listed(list) and lists.is_empty(list)
}

// A command can be ended through this node, going forward, with no option and no empty list.
pub spec fn Graph.has_way_out(self, at: Int, lists: Lists) -> Bool {
  decreases @nodes.size - at

  node = @nodes.get(at) else return false
  not needs_empty_list(node.label, lists)
    and (node.can_end or any edge in node.edges {
      edge.to > at and edge.pick is none and @has_way_out(edge.to, lists)
    })
}

// Returns the keywords and values with which some command can go on from these words.
pub spec fn Graph.choices(self, typed: [Word], lists: Lists) -> [Label] {
  opaque
  spec here = @onward(@paths(typed))
  claim every path in here {
    if @can_offer(path, typed, lists) { result.has(@label(path)) }
  }

  claim every label in result {
    any path in here { @can_offer(path, typed, lists) and @label(path) == label }
  }

  @onward(@paths(typed)).filter(path => @can_offer(path, typed, lists)).map(path => @label(path))
}

// The path goes one edge past the words, which isn't an option that was already given, and
// none of the words has ruled it out. Nor does an empty list stand in its way.
pub spec fn Graph.can_offer(self, path: [Edge], typed: [Word], lists: Lists) -> Bool {
  path.size == typed.size + 1
    and not ends_in_repeat(path)
    and @is_allowed(path, typed, :run(lists))
    and @has_way_out(path[typed.size].to, lists)
}

// This label can be spelled out after the words, and however it is, there are more words, or none,
// that then make a valid command.
pub spec fn Graph.leads_to_command(self, typed: [Word], label: Label, lists: Lists) -> Bool {
  not needs_empty_list(label, lists) and every word: Word {
    if spells(word, label, lists) { @can_be_finished(typed + [word], lists) }
  }
}

pub spec data Words { list: List<Word> }

pub spec fn Graph.can_be_finished(self, typed: [Word], lists: Lists) -> Bool {
  any more: Words { @accepts(typed + more.list, :run(lists)) }
}

// The word is the label's keyword in full, or such a value in quotes, from any list that it needs.
pub spec fn spells(word: Word, label: Label, lists: Lists) -> Bool {
  word.flaw is none
    and not is_missing(word.text, label, :run(lists))
    and (is_exactly(word, label) or (word.is_quoted and is_value_for(word, label)))
}

// The label takes a name from a list, which has this one.
pub spec fn takes_name(label: Label, name: Str, lists: Lists) -> Bool {
  label is :value(slot) and slot.value_type is :listed(list) and lists.has(list, name)
}

// The word can be read as a text after the others, and is neither a keyword nor doubtful there.
pub spec fn Graph.is_plainly_text(self, before: [Word], word: Word) -> Bool {
  word.flaw is none
    and (word.is_quoted or not (word.text.starts_with("-") or word.text.starts_with("#")))
    and (word.is_quoted or not words.has_lookalike(word.text))
    and every path in @onward(@paths(before)) {
      not is_exactly(word, @label(path)) and not could_abbreviate(word, @label(path))
    }
}

// After the others, the word is read as the very name that it has, from a list that has it. More
// words, or none, then make a valid command.
pub spec fn Graph.name_leads_to_command(self, before: [Word], word: Word, lists: Lists) -> Bool {
  @can_be_finished(before + [word], lists) and any path in @paths(before + [word]) {
    takes_name(@label(path), word.text, lists) and has_value(word, @label(path), :text(word.text))
  }
}

// Each of the command's values that the path takes from a list is in that list.
pub spec fn Graph.has_listed_names(self, path: [Edge], command: Command, lists: Lists) -> Bool {
  every index, edge in path {
    if @label_at(edge) is :value(slot) and slot.value_type is :listed(list) {
      command.arguments.get(index)?.value is some(:text(name)) and lists.has(list, name)
    }
  }
}

// The path is a whole command, and this is what it gives the daemon: the id and the mark of the
// definition that it's in, and an argument for each word.
pub spec fn Graph.gives(self, path: [Edge], typed: [Word], command: Command) -> Bool {
  @can_end(path)
    and @definitions.get(@definition(path)) is some(definition)
    and command.id == definition.id
    and command.is_destructive == definition.is_destructive
    and command.arguments.size == path.size == typed.size
    and every index, argument in command.arguments {
      @is_argument(path[index], typed[index], argument)
    }
}

pub spec fn Graph.is_argument(self, edge: Edge, word: Word, argument: Argument) -> Bool {
  argument.name == @label_at(edge).name() and has_value(word, @label_at(edge), argument.value)
}

pub spec fn Graph.can_end(self, path: [Edge]) -> Bool {
  path.last() is some(last) and @nodes.get(last.to) is some(node) and node.can_end
}

// Returns the index of the definition that a path is in.
pub spec fn Graph.definition(self, path: [Edge]) -> Int {
  last = path.last() else return -1
  node = @nodes.get(last.to) else return -1
  node.definition
}

// The word that follows `before` was made into this argument without breaking a rule for keywords.
pub spec fn Graph.respects_keywords(self, before: [Word], word: Word, argument: Argument) -> Bool {
  here = @onward(@paths(before))

  // A word in quotes is always a value, and one with a flaw is nothing.
  if word.flaw is not none or (word.is_quoted and argument.value is :keyword) { return false }

  // A keyword in full is never read as anything else.
  if any path in here { is_exactly(word, @label(path)) } {
    return argument.value is :keyword and argument.name == word.text
  }

  // Any other word is only read as a keyword if it can abbreviate that one, and begins no other.
  if argument.value is :keyword {
    could_abbreviate(word, :keyword(argument.name)) and every path in here {
      if begins(word, @label(path)) { @label(path).name() == argument.name }
    }
  } else {
    true
  }
}

// These are just the definitions that the words can begin.
pub spec fn Graph.is_help_for(self, typed: [Word], listed: [Definition]) -> Bool {
  if typed.is_empty() { return listed == @definitions }

  (every definition in listed {
    any path in @paths(typed) { @definitions.get(@definition(path)) == definition }
  })
    and every path in @paths(typed) {
      @definitions.get(@definition(path)) is some(definition) and listed.has(definition)
    }
}

// The mistake is at the first word that went wrong: the words before it are fine, and it can't
// follow them. Or it reports the readings that are left once all of them are ruled out.
pub spec fn Graph.is_first_mistake(
  self,
  typed: [Word],
  purpose: Purpose,
  mistake: Mistake,
) -> Bool {
  at = mistake.word
  word = typed.get(at) else return false
  if mistake.problem is :not_spelled_out | :unknown_name {
    return any count in 1..=typed.size {
      @is_open(typed[..count - 1], purpose)
        and @reports(@paths(typed[..count]), typed[..count], purpose, mistake)
    }
  }

  mistake.refuses(at, word)
    and @is_open(typed[..at], purpose)
    and @paths(typed[..at + 1]).is_empty()
}

// The mistake is why these words aren't a command, though none has gone wrong yet. Only
// ruled-out readings can end there, or else the line ends too soon.
pub spec fn Graph.is_mistake_at_end(
  self,
  typed: [Word],
  purpose: Purpose,
  mistake: Mistake,
) -> Bool {
  if mistake.problem is :not_spelled_out | :unknown_name {
    return @reports(@paths(typed).filter(path => @can_end(path)), typed, purpose, mistake)
  }

  mistake.problem is :incomplete
    and mistake.word == typed.size
    and mistake.start == mistake.end == end_of(typed)
    and every path in @paths(typed) { not @can_end(path) }
}

// All of these paths are ruled out, and the mistake is at the word that ruled out those which
// lasted longest. It's for a missing name, unless one of those is destructive and that word is
// short. Quotes show that a name was meant, so nothing else is suggested for a word that has them.
pub spec fn Graph.reports(
  self,
  paths: [[Edge]],
  typed: [Word],
  purpose: Purpose,
  mistake: Mistake,
) -> Bool {
  at = mistake.word
  word = typed.get(at) else return false
  is_short = any path in paths {
    @ruled_out_at(path, typed, purpose) == at and @short_word_against(path, typed, purpose) == at
  }

  mistake.points_to(at, word)
    and (every path in paths {
      @ruled_out_at(path, typed, purpose) is some(index) and index <= at
    })
    and (any path in paths { @ruled_out_at(path, typed, purpose) == at })
    and mistake.problem == if is_short { :not_spelled_out } else { :unknown_name }
    and if not is_short and word.is_quoted and mistake.suggestion is some(text) {
      purpose is :run(lists) and @is_name_to_type(typed[..at], text, lists)
    }
}

// This is how a listed name is typed after these words, so that it's no keyword and isn't doubtful.
pub spec fn Graph.is_name_to_type(self, before: [Word], text: Str, lists: Lists) -> Bool {
  any word: Word {
    word.spelling() == text
      and @is_plainly_text(before, word)
      and any list: Text { lists.has(list, word.text) }
  }
}

pub spec fn end_of(typed: [Word]) -> Int { typed.last()?.end else 0 }
