import /src/mistakes { Mistake }
import /src/completions { Completions }
import ./helpers { grammar, offers_with_offsets }

const usages: List<Str> = [
  `volume create <name> {[thin | thick] [copies <n:1..8>]}`,
  "volume show (all | <name>)",
  "volume describe <name>",
  "!volume delete <name> [--force]",
  "!pool trim <name> now",
  "pool trim <name> dry-run",
]

fn completed(line: [u8]) -> Text { offers_with_offsets(grammar(usages), line) }

test completed {
  ""                          => "0: pool volume"
  "  v"                       => "2: volume"
  "volume"                    => "0: volume"
  "volume "                   => "7: create delete describe show"
  "volume \n"                 => "7: create delete describe show"
  "volume de"                 => "7: delete describe"
  "volume x"                  => "7: "
  "volume show all "          => "16: "

  // A placeholder is offered while the word could be its value.
  "volume show "              => "12: all <name>"
  "volume show a"             => "12: all <name>"
  `volume show "a b`          => "12: <name>"
  `volume show "a`            => "12: <name>"
  "volume create a copies "   => "23: <n:1..8>"
  "volume create a copies 9"  => "23: "

  // An option that was given isn't offered again, and nor are its other choices.
  "volume create a copies 2 " => "25: thick thin"
  "volume create a thin "     => "21: copies"

  // A destructive command is only offered if the finished words are in full.
  "volume delete a --f"       => "16: --force"
  "vol de"                    => "4: describe"
  "pool trim a "              => "12: dry-run now"
  "p trim a "                 => "9: dry-run"
  "vol delete "               => "not_spelled_out at 0, 0 to 3"

  "volume x y"                => "unknown_word at 1, 7 to 8"
  `volume show a"`            => "bad_quotes at 2, 12 to 14"
}

test "a placeholder isn't shown for a word that only begins its value" {
  all = grammar(["set <n:10..99>"])
  nothing = Completions { start: 4, keywords: [], placeholders: [], names: [] }
  expect all.complete("set 1") == nothing
  expect all.complete("set 12") == Completions { ..nothing, placeholders: ["<n:10..99>"] }
}

test "a last word with a control character or broken UTF-8 is refused, even in an open quote" {
  byte: u8 = each(0, 27, 127, 0xff)
  line = concat(["volume show ", each("", "a", `"a`), [byte]])
  expect grammar(usages).complete(line) fails Mistake { problem: :bad_character, word: 2, .. }
}
