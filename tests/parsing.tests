import /src/mistakes { Mistake }
import /src/words
import ./helpers { grammar, outcome }

const usages: List<Str> = [
  "volume show all",
  "volume show <name>",
  "volume grow <name> <by:size>",
  "disk <id:0..99> locate",
  "disk <id:0..99> locate off",
]

fn parsed(line: [u8]) -> Text { outcome(grammar(usages), line) }

test parsed {
  "volume show all"              => "0: volume show all"
  "volume show logs"             => "1: volume show name=logs"
  `volume show "all"`            => "1: volume show name=all"
  `volume grow "my logs" 2K`     => "2: volume grow name=my logs by=#2048"
  "disk 7 locate\n"              => "3: disk id=#7 locate"
  "disk 7 locate off"            => "4: disk id=#7 locate off"
  ""                             => "incomplete at 0"
  "volume grow logs"             => "incomplete at 3"
  "VOLUME show all"              => "unknown_word at 0"
  `"volume" show all`            => "unknown_word at 0"
  "disk 100 locate"              => "unknown_word at 1"
  "volume show all now"          => "extra_word at 3"
  `volume show "all`             => "bad_quotes at 2"
  `volume peek "all`             => "unknown_word at 1"
  "volume show a\nvolume show b" => "bad_character at 2"
}

test "a mistake points to its word, and says what could have come there" {
  expect grammar(usages).parse("volume  show -x y") fails Mistake {
    problem: :unknown_word,
    word: 2,
    start: 13,
    end: 15,
    expected: ["all", "<name>"],
    suggestion: none,
    message: "expected all or <name>, not '-x'",
  }
}

test "an incomplete line is pointed to just after its last word" {
  expect grammar(usages).parse("volume  ") fails Mistake {
    word: 1,
    start: 6,
    end: 6,
    message: "expected grow or show",
    ..,
  }
}

test "a number may have a plus sign, leading zeros or quotes" {
  expect outcome(grammar(["set <n:10..99>"]), each("set +12", "set 012", `set "12"`))
    == "0: set n=#12"
}

test "a grammar with no commands accepts nothing" {
  expect outcome(grammar([]), "") == "incomplete at 0"
  expect outcome(grammar([]), "a") == "extra_word at 0"
}

test "arguments are found by name, and a keyword isn't taken for a value of the same name" {
  command = grammar(["set pool <pool> size <size:size> <note>"]).parse("set pool a size 1K b")
  expect command.text("pool") == "a" and command.text("note") == "b"
  expect command.number("size") == 1024
  expect command.text("size") is none and command.number("pool") is none
  expect command.has_keyword("pool") and not command.has_keyword("note")
}

// A quoted word takes more bytes in the line than its text has, and so does an escape.
test "offsets count the bytes that were typed" {
  all = grammar(usages)
  expect all.parse(`volume grow "my \"é\"" `) fails Mistake { word: 3, start: 23, end: 23, .. }
  expect all.parse(`volume grow "a b"  "1 K"`) fails Mistake { word: 3, start: 19, end: 24, .. }
  expect all.parse("volume\tgrow é\r\n") fails Mistake { word: 3, start: 14, end: 14, .. }
  expect all.parse(" \t") fails Mistake { word: 0, start: 0, end: 0, .. }
}

test "the word that a message shows is the one that was typed" (text: Text) {
  word = each(text[..], "volume", "s", "all", "locate", "7", `a "b" \`)
  typed = each(word, "\"{word.replace(`\`, `\\`).replace(`"`, `\"`)}\"")
  all = grammar(["volume show all", "volume stop", `!wipe {[all] [slowly]}`])
  line = each("", "volume ", "volume show all ", "wipe all ") + typed
  _ = all.parse(line) catch e {
    if e.problem is :incomplete | :bad_quotes | :bad_character { return }

    // A lone backslash between quotes may be shown doubled, which means the same.
    shown = e.message.cut('\'').1 else panic("the message names a word")
    wrong = words.split(line)[e.word]
    expect List.filled_by(shown.size, end => end).any(end => {
      shown[end] == '\''
        and words.split(shown.bytes[..end]) is [same]
        and (same.text, same.is_quoted, same.flaw) == (wrong.text, wrong.is_quoted, wrong.flaw)
    })
  }
}
