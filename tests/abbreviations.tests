import /src/mistakes { Mistake }
import ./helpers { grammar, outcome }

const usages: List<Str> = [
  "pool stat",
  "pool status",
  "pool start <name>",
  "pool stop all",
  "pool stop <name>",
  "pool scrub <name> --deep",
  "port <number:int> speed",
  "port list",
]

fn parsed(line: [u8]) -> Text { outcome(grammar(usages), line) }

test parsed {
  "poo statu"        => "1: pool status"
  "poo star a"       => "2: pool start name=a"
  "po stat"          => "ambiguous at 0"
  "pool sta"         => "ambiguous at 1"
  "pool statuses"    => "unknown_word at 1"

  // A keyword in full wins, though it's the start of another.
  "pool stat"        => "0: pool stat"

  // Only the keywords at that position count.
  "port 1 s"         => "6: port number=#1 speed"

  // A value wins over an abbreviation, if the word fits its type.
  "pool stop a"      => "4: pool stop name=a"
  "port l"           => "7: port list"

  // Neither dashes alone nor a quoted word is an abbreviation.
  "pool scrub a --d" => "5: pool scrub name=a --deep"
  "pool scrub a --"  => "unknown_word at 3"
  `port "l"`         => "unknown_word at 1"
  `port ""`          => "unknown_word at 1"
}

test "an ambiguous word is shown the keywords that it fits, once each" {
  expect grammar(usages).parse("pool st") fails Mistake {
    expected: ["start", "stat", "status", "stop"],
    message: "'st' could be start, stat, status or stop",
    ..,
  }
}
