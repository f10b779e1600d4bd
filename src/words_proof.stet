// The terms that the claims on splitting use, and their lemmas. None of this is built.

part of words

spec fn is_blank(byte: u8) -> Bool { byte == ' ' or byte == '\t' }
pub spec fn is_break(byte: u8) -> Bool { byte == '\r' or byte == '\n' }

spec fn are_blanks(line: [u8], start: Int, end: Int) -> Bool {
  0 <= start <= end <= line.size and every at in start..end { is_blank(line[at]) }
}

// These bytes are a #, and all that follows it up to a line break or the line's end.
spec fn is_comment(line: [u8], start: Int, end: Int) -> Bool {
  0 <= start < end <= line.size
    and line[start] == '#'
    and (every at in start..end { not is_break(line[at]) })
    and (end == line.size or is_break(line[end]))
}

// These bytes are blanks, and then perhaps a comment.
spec fn is_gap(line: [u8], start: Int, end: Int) -> Bool {
  are_blanks(line, start, end) or has_comment(line, start, end)
}

spec fn has_comment(line: [u8], start: Int, end: Int) -> Bool {
  any hash in start..end {
    are_blanks(line, start, hash) and is_comment(line, hash, end)
  }
}

// Returns where the gap that comes before the word with this index begins.
spec fn gap_start(words: [Word], index: Int) -> Int { words.get(index - 1)?.end else 0 }

proof fn breaks_are_controls(bytes: [u8]) {
  claim if bytes.utf8() is some(text) and not text.has_controls() {
    every byte in bytes { not is_break(byte) }
  }

  if bytes.utf8() is some(text) and bytes.find_where(byte => is_break(byte)) is some(at) {
    utf8_chars_cut(bytes, at)
    prove utf8_chars(bytes[at..]).has(Int(bytes[at])) by { unfold utf8_chars(bytes[at..]) 1 }
    prove text.has_controls()
  }
}
