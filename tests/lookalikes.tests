// Pasted text can have characters that only look like a space, a dash or a double quote.

import /acg { Grammar }
import /src/lists { Lists }
import /src/mistakes { Mistake }
import ./helpers { grammar, outcome, outcome_with_offsets }
import ./model { looks_pasted }

fn commands() -> Grammar {
  grammar(["!snap delete <name>... [--dry-run]", "volume stop <vol:@volumes>"])
}

fn parsed(line: [u8]) -> Text { outcome_with_offsets(commands(), line) }

test parsed {
  "snap delete a –dry-run"        => "bad_character at 3, 14 to 24"
  "snap delete a\u{a0}# old b"    => "bad_character at 2, 12 to 16"
  "snap delete a --dry-run\u{a0}" => "bad_character at 3, 14 to 25"
  "snap delete 'x a y'"           => "bad_character at 2, 12 to 14"
  "snap delete “x a y”"           => "bad_character at 2, 12 to 16"
  "\u{feff}volume stop logs"      => "bad_character at 0, 0 to 9"

  // They're ordinary in double quotes and comments, and so is a dash or a quote inside a word.
  `snap delete a "–dry-run"`      => "0: snap delete name=a name=–dry-run"
  "snap delete a # old\u{a0}'b"   => "0: snap delete name=a"
  "snap delete bob's a–b 日本語"  => "0: snap delete name=bob's name=a–b name=日本語"

  // Any other mistake in the word, or before it, comes first.
  `snap delete 'a"b`              => "bad_quotes at 2, 12 to 16"
  "snap delte 'x"                 => "unknown_word at 1, 5 to 10"
}

test "completion and help refuse the word as parsing does" {
  all = commands()
  line = "snap delete a –dry-run"
  expect all.complete(line) fails Mistake {
    problem: :bad_character,
    word: 3,
    start: 14,
    end: 24,
    ..,
  }

  expect all.help(line) fails Mistake { problem: :bad_character, word: 3, start: 14, end: 24, .. }
}

fn message(word: Str) -> Text {
  all = commands()
  _ = all.parse("snap delete a {word}") catch e { return e.message }
  "accepted"
}

test "the message has the first character that's refused" {
  advice = "so retype it or put it in double quotes"
  expect message("–dry-run") == "the word has the look-alike character U+2013, {advice}"
  expect message("'a\u{a0}") == "the word has the look-alike character U+0027, {advice}"
  expect message("a–b\u{a0}\u{feff}") == "the word has the look-alike character U+00A0, {advice}"
  expect message("'a\u{1b}") == "the word has an unprintable character"
}

test "a listed name that would be refused is offered and suggested in quotes" {
  all = commands()
  var lists = Lists.new()
  lists.set("volumes", ["my\u{a0}disk", "bob's", "'old"])
  offered = all.complete_with("volume stop ", lists).names
  expect offered == [`"'old"`, "bob's", "\"my\u{a0}disk\""]
  expect offered.map(name => outcome(all, "volume stop {name}", lists))
    == ["1: volume stop vol='old", "1: volume stop vol=bob's", "1: volume stop vol=my\u{a0}disk"]

  expect all.parse_with("volume stop old", lists) fails Mistake {
    problem: :unknown_name,
    suggestion: some(`"'old"`),
    ..,
  }
}

test "a name with any character is offered so that it's read back, and needs quotes only if pasted" {
  set_time_limit(120s)
  all = commands()
  (low, high) = each((0x24, 0x3100), (0xfe00, 0x10100))
  for code in low..high {
    char = Char.of(u32(code)) else panic("these aren't surrogates")
    for name in ["{char}x", "x{char}y", "x{char}"] {
      var lists = Lists.new()
      if name == "-x" or not lists.add("volumes", name) { continue }

      command = "1: volume stop vol={name}"
      offered = all.complete_with("volume stop ", lists).names
      expect offered == [if looks_pasted(name) { "\"{name}\"" } else { name }]
      expect outcome(all, "volume stop {offered[0]}", lists) == command
      expect outcome(all, "volume stop {name}", lists)
        == if looks_pasted(name) { "bad_character at 2" } else { command }
    }
  }
}
