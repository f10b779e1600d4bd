// A # where a word would begin starts a comment.

part of words

// Returns the end of the comment that begins here, or this same place if none does. A comment stops
// at a line break, which so begins a word.
fn skip_comment(line: [u8], start: Size) -> Size {
  if line.get(start) != '#' { return start }
  length = line[start..].find_in(line_breaks) else return line.size
  start + length
}

// Overwrites each comment with spaces, for a caller that looks at a line itself. The line means
// what it did, with the same offsets. There's no need to call this before parsing.
export fn blank_comments(edit line: [u8]) {
  claim never panics
  claim terminates

  end = line_end(line)
  var at = 0
  for word in split(line) {
    blank_comment(edit line[at..word.start])
    at = word.end
  }

  blank_comment(edit line[at..end])
}

// What's between two words is blanks, and then perhaps a comment.
fn blank_comment(edit gap: [u8]) {
  for at in gap.skip(0, blanks)..gap.size { gap[at] = ' ' }
}
