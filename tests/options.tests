// Options that can come in any order.

import /src/mistakes { Mistake }
import ./helpers { grammar, outcome }

const usages: List<Str> = [
  `make {[thin | thick] [copies <n:1..8>] [tag <tag>]...} <name>`,
  `trace {[log] [log-level <n:int>]}`,
  `add (disk <id> {[ssd] [spare]})...`,
  `sync {[peer <host> {[zip] [wait]}] [now]}`,
]

fn parsed(line: [u8]) -> Text { outcome(grammar(usages), line) }

test parsed {
  "make a"                          => "0: make name=a"
  "make thin copies 2 a"            => "0: make thin copies n=#2 name=a"
  "make copies 2 thin a"            => "0: make copies n=#2 thin name=a"
  "make tag x thick tag y a"        => "0: make tag tag=x thick tag tag=y name=a"
  "make copies thin a"              => "unknown_word at 2"

  // An option is only given once, and its keyword isn't then free to be something else.
  "make thin copies 2 thin"         => "repeated_option at 4"
  "make thin thick a"               => "repeated_option at 2"
  `make thin "thin"`                => "0: make thin name=thin"
  "trace log log 5"                 => "repeated_option at 2"
  "trace log lo 5"                  => "ambiguous at 2"

  // A group starts afresh each time that it's entered.
  "add disk 1 ssd disk 2 spare ssd" => "2: add disk id=1 ssd disk id=2 spare ssd"
  "add disk 1 ssd disk 2 ssd ssd"   => "repeated_option at 7"

  // A group inside an option leaves the outer group as it was.
  "sync peer a wait zip now"        => "3: sync peer host=a wait zip now"
  "sync now peer a zip now"         => "repeated_option at 5"
}

test "an option that was given isn't expected again" {
  expect grammar(usages).parse("make thick tag x") fails Mistake {
    expected: ["copies", "tag", "<name>"],
    ..,
  }
}

test "a repeatable option has an argument for each time that it's given" {
  expect outcome(grammar([`log {[verbose]...}`]), "log verbose v") == "0: log verbose verbose"
}

test "a command can have a hundred options" {
  names = List.filled_by(100, number => "option{number}")
  many = grammar(["set \{[{names.join("] [")}]}"])
  line = "set {names.reversed().join(" ")}"
  expect outcome(many, line) == "0: {line}"
  expect outcome(many, "{line} option70") == "repeated_option at 101"
}
