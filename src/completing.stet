// Says what can come next, as completions or as what a mistake expected.

part of walk

// Returns what could take the place of a word that's still being typed.
pub fn Walk.complete(self, partial: Word) -> Completions fails Mistake {
  proved require @purpose is :run(_)
  spec lists = @lists()
  spec choices = @graph.choices(@typed, lists)
  claim succeeds == (partial.flaw is none)
  claim if fails mistake { mistake.refuses(@typed.size, partial) }
  claim if succeeds { result.is_right_for(choices, partial, lists) }
  claim if succeeds { has_every_name(result.names, partial, choices, lists) }
  claim if succeeds {
    are_usable_names(result.names, @graph, @typed, partial, lists)
  }

  if partial.flaw is some(flaw) { fail mistakes.flawed(@typed.size, partial, flaw) }

  dead_ends = @graph.dead_ends(@lists())
  proof @offers_the_choices(lists, dead_ends)
  keywords = @offered(dead_ends, label => {
    label is :keyword(keyword) and not partial.is_quoted and keyword.starts_with(partial.text)
  })

  placeholders = @offered(dead_ends, label => {
    label is :value(slot)
      and (partial.text.is_empty()
        or (slot.value_type.read(partial) is not none and not @is_missing(partial, label)))
  })

  names = @offered_names(partial, dead_ends)
  Completions { start: partial.start, keywords, placeholders, names }
}

// Returns the names that can come next and begin with the word's text, as they would be typed here.
fn Walk.offered_names(self, partial: Word, dead_ends: Set<Size>) -> List<Text> {
  proved require @purpose is :run(_)
  spec lists = @lists()
  spec choices = @graph.choices(@typed, lists)
  proved require @offers_just(choices, dead_ends)
  claim has_every_name(result, partial, choices, lists)
  claim are_usable_names(result, @graph, @typed, partial, lists)

  if not @graph.has_lists { return [] }

  labels =
    @moves.filter_map(move => if @can_offer(move, dead_ends) { @label(move).list() } else { none })
  var names = @lists().names_in(labels, partial.text)
  names.sort()
  names.dedup()
  prove every name in names { may_be_named(partial, name, choices, lists) }
  prove every name: Text {
    if may_be_named(partial, name, choices, lists) { names.has(name) }
  }

  quoter = Quoter.new(@keywords(@moves))
  ready = names.map(name => quoter.word(name))
  prove every word in ready { @graph.is_plainly_text(@typed, word) }
  prove every word in ready { @graph.name_leads_to_command(@typed, word, lists) } by {
    @graph.names_lead_to_commands(@typed, word, lists)
  }

  ready.map(word => word.spelling())
}

// Returns all the keywords that can come next, and then the placeholders. Unlike completions, they
// may lead to an empty list.
fn Walk.expected(self) -> List<Text> {
  @offered(Set(), label => label is :keyword(_)) + @offered(Set(), label => label is :value(_))
}

// Returns the wanted labels that can come next, in order and once each.
fn Walk.offered(self, dead_ends: Set<Size>, is_wanted: fn(Label) -> Bool) -> List<Text> {
  claim every text in result {
    any move in @moves {
      @can_offer(move, dead_ends) and is_wanted(@label(move)) and @label(move).usage() == text
    }
  }

  claim every move in @moves {
    if @can_offer(move, dead_ends) and is_wanted(@label(move)) { result.has(@label(move).usage()) }
  }

  claim every index in 1..result.size { result[index - 1] < result[index] }

  var texts = List<Text>()
  for index, move in @moves {
    invariant every done in @moves[..index] {
      if @can_offer(done, dead_ends) and is_wanted(@label(done)) { texts.has(@label(done).usage()) }
    }

    if @can_offer(move, dead_ends) and is_wanted(@label(move)) { texts.push(@label(move).usage()) }
  }

  texts.sort()
  texts.dedup()
  texts
}

// Returns true if a reading that isn't ruled out goes on by this move, and not to a dead end.
fn Walk.can_offer(self, move: Move, dead_ends: Set<Size>) -> Bool {
  not move.is_repeat
    and @short_word_against(move.edge.to) is none
    and @missing_name_before(move) is none
    and not dead_ends.has(move.edge.to)
}
