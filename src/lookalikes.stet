// Pasted text has characters that a reader would take for a space, a dash or a quote. They'd turn
// an option or a comment into names.

part of words

// Returns the first character that looks like a space, or like a dash or a quote that begins the
// word.
fn first_lookalike(text: Str) -> Char? {
  claim (result is not none) == has_lookalike(text)

  first = try text.chars.first()
  if looks_like_dash_or_quote(first) { return first }

  // Decoding 100,000 names would nearly double the time that it takes to offer them.
  proof spaces_have_their_first_bytes(text)
  if not may_have_space(text) { return none }
  text.chars.first_where(looks_like_space)
}

fn looks_like_dash_or_quote(char: Char) -> Bool {
  char is '\'' | '\u{2010}'..='\u{2015}' | '\u{2018}'..='\u{201f}' | '\u{2212}'
}

fn looks_like_space(char: Char) -> Bool {
  char is '\u{a0}' | '\u{1680}' | '\u{2000}'..='\u{200b}' | '\u{2028}' | '\u{2029}' | '\u{202f}'
    | '\u{205f}' | '\u{3000}' | '\u{feff}'
}

// Checks every byte, with no early return, so that the loop is vectorized. `any` would be slower.
fn may_have_space(text: [u8]) -> Bool {
  var found = false
  for byte in text { found |= may_begin_space(byte) }
  found
}

// These are the first bytes of those spaces in UTF-8.
fn may_begin_space(byte: u8) -> Bool {
  byte == 0xc2  // U+00A0
    or 0xe1 <= byte <= 0xe3  // U+1680 to U+3000
    or byte == 0xef          // U+FEFF
}
