// A # where a word would begin starts a comment.

import /acg { Grammar }
import /src/lists { Lists }
import /src/mistakes { Mistake }
import ./helpers { grammar, offers_with_offsets, outcome, outcome_with_offsets }

fn commands() -> Grammar {
  grammar(["!snap delete <name>...", "volume create <name> [thin]", "volume stop <vol:@volumes>"])
}

fn volumes() -> Lists {
  var lists = Lists.new()
  lists.set("volumes", ["logs"])
  lists
}

fn parsed(line: [u8]) -> Text { outcome(commands(), line, volumes()) }

test parsed {
  "snap delete a # old b"          => "0: snap delete name=a"
  "snap delete a #old"             => "0: snap delete name=a"
  "snap delete a\t#old"            => "0: snap delete name=a"
  "snap delete a #old\r\n"         => "0: snap delete name=a"
  `volume stop logs # 5" disk`     => "2: volume stop vol=logs"

  // Inside a word or quotes, it's an ordinary character.
  "snap delete a#1 b#"             => "0: snap delete name=a#1 name=b#"
  `volume create "a # b" thin # c` => "1: volume create name=a # b thin"
  `volume create "a # b`           => "bad_quotes at 2"
}

test "a comment may hold any byte but a line break" {
  expect parsed(concat([`volume stop logs # 5" disk`, [0x1b, 0xff]])) == "2: volume stop vol=logs"

  byte = u8(each(0..256))
  expect parsed(concat(["snap delete a #", [byte], "b"]))
    == if byte is '\r' | '\n' { "bad_character at 3" } else { "0: snap delete name=a" }
}

fn located(line: [u8]) -> Text { outcome_with_offsets(commands(), line, volumes()) }

test located {
  `volume create "a"#b`      => "bad_quotes at 2, 14 to 19"
  "volume create # later"    => "incomplete at 2, 13 to 13"
  "# note"                   => "incomplete at 0, 0 to 0"
  "volume stop lgos # now"   => "unknown_name at 2, 12 to 16"

  // A line break that isn't the final one begins a word, whatever follows it.
  "snap delete a # x\nb"     => "bad_character at 3, 17 to 19"
  "snap delete a # x\rb\n"   => "bad_character at 3, 17 to 19"
  "snap delete a # x\r\n# y" => "bad_character at 3, 17 to 20"
  "snap delete a # x\n # y"  => "bad_character at 3, 17 to 18"
  "snap delete a # x\n "     => "bad_character at 3, 17 to 18"
  "# x\nsnap delete a"       => "bad_character at 0, 3 to 8"
  "snap delete a # x\r\r\n"  => "0: snap delete name=a"
}

test "a mistake before a comment expects and suggests what it would without it" {
  all = commands()
  expect all.parse("volume create # later") fails Mistake { expected: ["<name>"], .. }
  expect all.parse_with("volume stop lgos # now", volumes()) fails Mistake {
    suggestion: some("logs"),
    ..,
  }
}

test "help ignores a comment" {
  expect commands().help("vol cr # how").map(definition => definition.id) == [1]
  expect commands().help("# how").map(definition => definition.id) == [0, 1, 2]
  expect commands().help("vol # how\ncr") fails Mistake { problem: :bad_character, word: 1, .. }
}

fn completed(line: [u8]) -> Text { offers_with_offsets(commands(), line, volumes()) }

test completed {
  "volume create a # th"     => "20: "
  "volume create a th"       => "16: thin"
  "volume create a # "       => "18: "
  "volume create a # th\r\n" => "20: "
  "volume stop #"            => "13: "
  "#"                        => "1: "

  // These don't end in a comment.
  "volume create a# "        => "17: thin"
  `volume create "a # `      => "14: <name>"
  "volume create a # x\nth"  => "bad_character at 3, 19 to 22"

  // The word before a comment is finished.
  "volme # x"                => "unknown_word at 0, 0 to 5"
  "volume stop lo # x"       => "unknown_name at 2, 12 to 14"
  "sn delete # x"            => "not_spelled_out at 0, 0 to 2"
  "volume # x\n # y"         => "bad_character at 1, 10 to 11"
}

test "completing in a comment suggests a spelling for an earlier word" {
  expect commands().complete("volme # x") fails Mistake { suggestion: some("volume"), .. }
}
