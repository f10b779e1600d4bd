import /src/mistakes { Mistake }
import ./helpers { grammar, suggestion }

const usages: List<Str> = [
  `volume create <name> {[--thin] [--quiet]}`,
  "!volume delete <name>",
  "pool list",
]

fn suggested(line: [u8]) -> Text { suggestion(grammar(usages), line) }

test suggested {
  "voluem create a"               => "volume"
  "Pool list"                     => "pool"
  `"pool" list`                   => "pool"
  "volume create a --thni"        => "--thin"
  "frobnicate"                    => "nothing"

  // Only a keyword that can come at that position is suggested.
  "volume lsit"                   => "nothing"
  "volume create a --thin --thni" => "nothing"

  "vol delte a"                   => "delete"
  "vol delete a"                  => "volume"
}

test "a suggestion doesn't change the kind of mistake" {
  all = grammar(["pool trim", "!pool trim now"])
  expect all.parse("p trim zzz") fails Mistake { problem: :extra_word, suggestion: none, .. }
  expect all.parse("p trim nwo") fails Mistake { problem: :extra_word, suggestion: some("now"), .. }
}

test "a keyword in quotes isn't said to be a misspelling of itself" {
  expect grammar(usages).parse(`"pool" list`) fails Mistake {
    message: `unknown word '"pool"': did you mean 'pool'?`,
    ..,
  }
}
