fn texts(line: [u8]) -> List<Text> { split(line).map(word => word.text) }
fn flaws(line: [u8]) -> List<Flaw> { split(line).filter_map(word => word.flaw) }

test "spaces and tabs separate words, and a line may end with a line break" {
  expect texts("  volume\tlist  é \r\n") == ["volume", "list", "é"]
  expect split(each("", " \t", "\n")).is_empty()
}

test "a word knows where it was typed, with its quotes" {
  expect split(` ab "c d"`) == [
    Word { text: "ab", is_quoted: false, start: 1, end: 3 },
    Word { text: "c d", is_quoted: true, start: 4, end: 9 },
  ]
}

test "a backslash only escapes a quote or a backslash, and only between quotes" {
  expect texts(`"a\"b" "c\\" "d\e" f\\ ""`) == [`a"b`, `c\`, `d\e`, `f\\`, ""]
}

test "a quote has to surround a whole word" {
  expect flaws(each(`a"b`, `"a"b`, `"a""b"`)) == [:stray_quote]
  expect flaws(each(`"`, `"a b`, `"a\"`, `"a\`)) == [:open_quote]
}

test "a # only begins a comment where a word would begin" {
  expect texts(each("a b #", "a b #c d", "a b\t# c", `a "b" # "c`, "a b ## c\r\n")) == ["a", "b"]
  expect texts(`a#b c# "#" "d # e" "f\" #"`) == ["a#b", "c#", "#", "d # e", `f" #`]
  expect split(each("#", " # a", "#a\n")).is_empty()
}

test "control characters and broken UTF-8 are flaws" {
  byte: u8 = each(0, 10, 13, 27, 127, 0xc3, 0xff)
  expect flaws(concat(["a", [byte], "b"])) == [:unprintable]
  expect flaws(concat([`"a`, [byte], `b"`])) == [:unprintable]
}

test "a text can be bare just when it's split into itself" (text: Text) {
  bare = each("", "a", "#", "'", `"`, " ") + text + each("", " b", `"`, "#", "\u{a0}")
  if bare.has_controls() { return }
  expect can_be_bare(bare)
    == (split(bare) == [Word { text: bare, is_quoted: false, start: 0, end: bare.size }])
}

test "any text without control characters can be quoted" (text: Text) {
  escaped = text.replace(`\`, `\\`).replace(`"`, `\"`)
  line = "x \"{escaped}\" y"
  if text.has_controls() {
    expect flaws(line) == [:unprintable]
  } else {
    expect texts(line) == ["x", text, "y"] and flaws(line).is_empty()
  }
}
