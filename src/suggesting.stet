// Chooses the spelling that a mistake suggests.

part of walk

// Unlike a completion, this may be a destructive keyword after a short word. Leaving those out
// could steer `vol delte` toward some other command.
fn Walk.closest_keyword(self, word: Word) -> Match? {
  from self

  spelling.closest(word.text, @keywords(@moves.filter(move => not move.is_repeat)))
}

// Returns the closest keyword, or name in these labels' lists, as it would be typed here. Quotes
// show that a name was meant, and a keyword such as `all` could do far more than was asked.
fn Walk.closest_word(self, word: Word, labels: [Label], lists: Lists) -> Text? {
  claim if word.is_quoted and result is some(text) { @graph.is_name_to_type(@typed, text, lists) }

  keyword = if word.is_quoted { none } else { @closest_keyword(word) }
  names = lists.names_in(labels.filter_map(label => label.list()))
  name = spelling.closest(word.text, names) else return keyword?.text
  if keyword is some(rival) and rival.edits <= name.edits { return rival.text }
  Quoter.new(@keywords(@moves)).word(name.text).spelling()
}

// Reads the first words again, to find what could follow them. Remembering that for each missing
// name would let the grammar multiply a line's memory.
fn Walk.rewound_to(self, count: Size) -> Walk {
  from self
  proved require count <= @typed.size
  claim result.typed == @typed[..count] and identical(result.graph, @graph)
  claim never panics

  // The moves are the same for any purpose, and help neither looks up a name nor stops early.
  var earlier = Walk.new(@graph, @typed[..count], :help, none)
  proof @graph.has_paths_up_to(@typed, count)
  earlier.advance_while_open() catch _ { panic("these words were read before") }
  earlier
}
