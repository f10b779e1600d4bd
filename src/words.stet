// Splits a typed line into words.

part comments, lookalikes, words_proof

pub type Flaw = open_quote | stray_quote | unprintable | lookalike(Char)

// A word that can't be read has a flaw, and isn't refused here, since an earlier word may be the
// first that went wrong. `start` and `end` are byte offsets in the line, and take in any quotes.
pub data Word { text: Text, is_quoted: Bool, start: Size, end: Size, flaw: Flaw? = none }

// The word's offsets are where it was typed. Without quotes, its text is those very bytes, and it
// has a flaw just when they aren't plain text.
pub spec fn Word.is_in(self, line: [u8]) -> Bool {
  @start < @end <= line.size
    and @is_quoted == (line[@start] == '"')
    and line[@start] != '#'
    and not @text.has_controls()
    and (@is_quoted or every at in @start..@end { not is_blank(line[at]) })
    and (@is_quoted or @flaw is not none or @text.bytes == line[@start..@end])
    and (@is_quoted or (@flaw is none) == is_plain_text(line[@start..@end]))
}

spec fn is_plain_text(bytes: [u8]) -> Bool {
  not bytes.has('"')
    and bytes.utf8() is some(text)
    and not text.has_controls()
    and not has_lookalike(bytes)
}

// Returns the word as it would be typed. Its quotes may be just what's wrong with it.
pub fn Word.spelling(self) -> Text {
  if not @is_quoted { return @text }
  escaped = @text.replace(`\`, `\\`).replace(`"`, `\"`)
  "\"{escaped}\""
}

const blanks = ascii_set(" \t")
const line_breaks = ascii_set("\r\n")

// Only spaces and tabs separate words. If a line break did too, two pasted commands would be read
// as one, and the second's words could become the first's values.
pub fn split(line: [u8]) -> List<Word> {
  spec typed = line[..line_end(line)]
  claim every word in result { word.is_in(line) and word.end <= typed.size }
  claim every word in result {
    if word.is_quoted { word.is_quoted_in(typed) }
  }

  // The words are in order, with something between them, and only blanks and comments are left out.
  claim every index in 1..result.size { result[index - 1].end < result[index].start }
  claim every index, word in result { is_gap(typed, gap_start(result, index), word.start) }
  claim is_gap(typed, gap_start(result, result.size), typed.size)

  // A # inside a word begins no comment, and no comment hides a line break.
  claim every word in result { word.end == typed.size or is_blank(line[word.end]) }
  claim every at, byte in typed {
    if is_break(byte) {
      any word in result { word.start <= at < word.end and word.flaw is not none }
    }
  }

  body = line.trim_end_chars(line_breaks)
  var words = List<Word>(), at = next_word(body, 0)
  while at < body.size {
    // Each of the claims above holds for the words so far.
    invariant every word in words { word.is_in(line) and (word.end < at or at == body.size) }
    invariant every word in words {
      if word.is_quoted { word.is_quoted_in(body) }
    }

    invariant every index, word in words { is_gap(body, gap_start(words, index), word.start) }
    invariant is_gap(body, gap_start(words, words.size), at)
    invariant at == body.size or (not is_blank(body[at]) and body[at] != '#')
    invariant every before in 0..at {
      if is_break(body[before]) {
        any word in words { word.start <= before < word.end and word.flaw is not none }
      }
    }

    word = if body[at] == '"' { quoted_word(body, at) } else { bare_word(body, at) }
    prove word.is_in(line)
    at = next_word(body, word.end)
    words.push(word)
  }

  words
}

// Splits a line that's still being typed into its finished words and its last one. That one is
// empty if it hasn't been begun, and its quote may still be open. In a comment, there's none.
pub fn split_partial(line: [u8]) -> (List<Word>, Word?) {
  spec all = split(line)
  spec is_begun = all.last()?.end == line_end(line)
  claim result.0 == if is_begun { all[..all.size - 1] } else { all }
  claim if is_begun {
    all.last() is some(last)
      and result.1 is some(partial)
      and partial == Word { ..last, flaw: partial.flaw }
      and partial.flaw == if last.flaw == :open_quote { none } else { last.flaw }
  } else if result.1 is some(partial) {
    partial.text.is_empty()
      and not partial.is_quoted
      and partial.flaw is none
      and partial.start == line_end(line)
  }

  claim (result.1 is none)
    == has_comment(line[..line_end(line)], gap_start(all, all.size), line_end(line))

  var words = split(line)
  end = line_end(line)
  if words.last()?.end == end and words.pop() is some(last) {
    return (words, Word { ..last, flaw: if last.flaw == :open_quote { none } else { last.flaw } })
  }

  if line.skip(words.last()?.end else 0, blanks) < end { return (words, none) }
  (words, Word { text: "", is_quoted: false, start: end, end })
}

// Returns where the line ends, before any final break.
pub fn line_end(line: [u8]) -> Size { line.trim_end_chars(line_breaks).size }

// Skips blanks, and then any comment.
fn next_word(line: [u8], start: Size) -> Size {
  proved require start <= line.size
  claim is_gap(line, start, result)
  claim result == line.size or (not is_blank(line[result]) and line[result] != '#')

  skip_comment(line, line.skip(start, blanks))
}

fn bare_word(line: [u8], start: Size) -> Word {
  proved require start < line.size and line[start] is not '"' | '#' and not is_blank(line[start])
  claim result.start == start and result.is_in(line)
  claim every at in start..result.end {
    if is_break(line[at]) { result.flaw is not none }
  }

  claim result.end == line.size or is_blank(line[result.end])

  end = next_blank(line, start)
  var word = new_word(line[start..end], false, start, end, none)
  if word.flaw is none { word.flaw = bare_flaw(word.text) }
  word
}

// Returns what's wrong with a word of printable text that isn't in quotes.
fn bare_flaw(text: Str) -> Flaw? {
  if text.has('"') { return :stray_quote }
  :lookalike(try first_lookalike(text))
}

// Returns true if printable text, typed without quotes, is one whole word that has no flaw.
pub fn can_be_bare(text: Str) -> Bool {
  claim result
    == (not text.is_empty()
      and not text.starts_with("#")
      and (every byte in text.bytes { not is_blank(byte) and byte != '"' })
      and not has_lookalike(text))

  not text.is_empty()
    and next_word(text, 0) == 0
    and next_blank(text, 0) == text.size
    and bare_flaw(text) is none
}

// Between quotes, \" is a quote and \\ is a backslash. Any other backslash is itself.
fn quoted_word(line: [u8], start: Size) -> Word {
  proved require start < line.size and line[start] == '"'
  claim result.start == start and result.is_in(line) and result.is_quoted_in(line)
  claim every at in start..result.end {
    if is_break(line[at]) { result.flaw is not none }
  }

  claim result.end == line.size or is_blank(line[result.end])

  var bytes = List<u8>(), at = start + 1
  while at < line.size and line[at] != '"' {
    // The bytes so far, and those still to come, make the whole text.
    invariant closing_quote(line, at) == closing_quote(line, start + 1)
    invariant bytes + unescaped(line, at) == unescaped(line, start + 1)
    invariant every before in start..at {
      if is_break(line[before]) { bytes.has(line[before]) }
    }

    if line[at] == '\\' and line.get(at + 1) is some('"' | '\\') { at += 1 }
    bytes.push(line[at])
    at += 1
  }

  if at == line.size { return new_word(bytes, true, start, at, :open_quote) }
  end = next_blank(line, at + 1)
  new_word(bytes, true, start, end, if end > at + 1 { :stray_quote } else { none })
}

fn next_blank(line: [u8], start: Size) -> Size {
  proved require start <= line.size
  claim start <= result <= line.size and (result == line.size or is_blank(line[result]))
  claim every at in start..result { not is_blank(line[at]) }

  length = line[start..].find_in(blanks) else return line.size
  start + length
}

// Control characters are refused because C would cut a value short at a zero byte, and a terminal
// would obey an escape sequence in a word that's shown back.
fn new_word(bytes: [u8], is_quoted: Bool, start: Size, end: Size, flaw: Flaw?) -> Word {
  proof breaks_are_controls(bytes)
  if bytes.utf8() is some(text) and not text.has_controls() {
    return Word { text, is_quoted, start, end, flaw }
  }

  Word { text: "", is_quoted, start, end, flaw: :unprintable }
}
