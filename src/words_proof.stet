// The terms that the claims on splitting use, and their lemmas. None of this is built.

part of words

spec fn is_blank(byte: u8) -> Bool { byte == ' ' or byte == '\t' }
pub spec fn is_break(byte: u8) -> Bool { byte == '\r' or byte == '\n' }

// The text has a character that looks like a space, or begins with one that looks like a dash or
// could be meant as a quote.
pub spec fn has_lookalike(text: [u8]) -> Bool {
  utf8_chars(text).first() is some(0x27 | 0x2010..=0x2015 | 0x2018..=0x201f | 0x2212)
    or has_odd_space(text)
}

spec fn has_odd_space(text: [u8]) -> Bool {
  any code in utf8_chars(text) {
    code is 0xa0 | 0x1680 | 0x2000..=0x200b | 0x2028 | 0x2029 | 0x202f | 0x205f | 0x3000 | 0xfeff
  }
}

proof fn spaces_have_their_first_bytes(text: [u8]) {
  decreases text.size
  claim if has_odd_space(text) {
    any byte in text { may_begin_space(byte) }
  }

  if not text.is_empty() and utf8_whole(text, 0) {
    spaces_have_their_first_bytes(text[utf8_width(text[0])..])
  }
}

spec fn are_blanks(line: [u8], start: Int, end: Int) -> Bool {
  0 <= start <= end <= line.size and every at in start..end { is_blank(line[at]) }
}

// These bytes are a #, and all that follows it up to a line break or the line's end.
spec fn is_comment(line: [u8], start: Int, end: Int) -> Bool {
  0 <= start < end <= line.size
    and line[start] == '#'
    and (every at in start..end { not is_break(line[at]) })
    and (end == line.size or is_break(line[end]))
}

// These bytes are blanks, and then perhaps a comment.
spec fn is_gap(line: [u8], start: Int, end: Int) -> Bool {
  are_blanks(line, start, end) or has_comment(line, start, end)
}

spec fn has_comment(line: [u8], start: Int, end: Int) -> Bool {
  any hash in start..end {
    are_blanks(line, start, hash) and is_comment(line, hash, end)
  }
}

// Returns where the gap that comes before the word with this index begins.
spec fn gap_start(words: [Word], index: Int) -> Int { words.get(index - 1)?.end else 0 }

proof fn breaks_are_controls(bytes: [u8]) {
  claim if bytes.utf8() is some(text) and not text.has_controls() {
    every byte in bytes { not is_break(byte) }
  }

  if bytes.utf8() is some(text) and bytes.find_where(byte => is_break(byte)) is some(at) {
    utf8_chars_cut(bytes, at)
  }
}

// Returns where the next byte of a quoted text is, which is after any backslash that escapes it.
spec fn past_escape(line: [u8], at: Int) -> Int {
  if line.get(at) == '\\' and line.get(at + 1) is some('"' | '\\') { at + 1 } else { at }
}

// Returns the first quote from here on that isn't escaped, or else the line's end.
spec fn closing_quote(line: [u8], at: Int) -> Int {
  decreases line.size - at
  claim result >= at

  if line.get(at) is none | some('"') { return at }
  closing_quote(line, past_escape(line, at) + 1)
}

// Returns the text from here to that quote.
spec fn unescaped(line: [u8], at: Int) -> [u8] {
  decreases line.size - at

  if line.get(at) is none | some('"') { return [] }
  [line[past_escape(line, at)]] + unescaped(line, past_escape(line, at) + 1)
}

// The word runs to its closing quote and then to a blank, and its text is what's between the
// quotes.
spec fn Word.is_quoted_in(self, line: [u8]) -> Bool {
  close = closing_quote(line, @start + 1)
  inside = unescaped(line, @start + 1)
  min(close + 1, line.size) <= @end <= line.size
    and (every at in close + 1..@end { not is_blank(line[at]) })
    and (@flaw is none)
      == (@end == close + 1 and any text: Text { text.bytes == inside and not text.has_controls() })
    and (@flaw is not none or @text.bytes == inside)
}

// The second line is the first with a comment added, after a blank. Each may have a final break.
pub spec fn adds_comment(line: [u8], commented: [u8]) -> Bool {
  end = line_end(line)
  longer = commented[..line_end(commented)]
  end < longer.size
    and longer[..end] == line[..end]
    and is_blank(longer[end])
    and has_comment(longer, end, longer.size)
}

pub proof fn comments_change_no_word(line: [u8], commented: [u8]) {
  require adds_comment(line, commented), every word in split(line) { word.flaw is none }
  claim split(commented) == split(line)

  first_words_stay(line, commented, split(line).size)
}

proof fn first_words_stay(line: [u8], commented: [u8], count: Int) {
  require adds_comment(line, commented), every word in split(line) { word.flaw is none }
  require 0 <= count <= split(line).size
  decreases count
  claim count <= split(commented).size and split(commented)[..count] == split(line)[..count]

  if count > 0 {
    first_words_stay(line, commented, count - 1)
    body = line[..line_end(line)]
    longer = commented[..line_end(commented)]
    word = split(line)[count - 1]
    prove are_blanks(body, gap_start(split(line), count - 1), word.start)
    other = split(commented)[count - 1]
    prove other.start == word.start
    if word.is_quoted { closed_quotes_stay(body, longer, word.start + 1) }
    prove other.end == word.end
  }
}

proof fn closed_quotes_stay(line: [u8], longer: [u8], at: Int) {
  require line.size <= longer.size, longer[..line.size] == line
  require 0 <= at, closing_quote(line, at) < line.size
  decreases line.size - at
  claim closing_quote(longer, at) == closing_quote(line, at)
  claim unescaped(longer, at) == unescaped(line, at)

  if line[at] != '"' { closed_quotes_stay(line, longer, past_escape(line, at) + 1) }
}
