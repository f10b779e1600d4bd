import /acg { Grammar }
import /src/graph { Definition }
import /src/mistakes { Mistake }
import ./helpers { describe, grammar }

const usages: List<Str> = [
  "volume show [<pool>] <name>",
  "pool list",
  "!volume delete <name>",
  "volume create <name>",
]

fn listed(line: [u8]) -> Text {
  all = grammar(usages)
  found = all.help(line) catch e { return describe(e) }
  found.map(definition => "{definition.id}").join(" ")
}

test listed {
  ""              => "0 1 2 3"
  "v"             => "0 2 3"
  "v del"         => "2"
  "volume show a" => "0"
  "pool list"     => "1"
  "volume list"   => "unknown_word at 1"
}

test "help gives a definition back as it was declared" {
  wipe = Definition { id: -4, usage: " wipe  <disk>", summary: "Erases it.", is_destructive: true }
  expect Grammar.compile([wipe]).help("wipe") == [wipe]
}

test "a destructive command is expected after an abbreviation, since help would accept it" {
  expect grammar(usages).help("v zz") fails Mistake { expected: ["create", "delete", "show"], .. }
  expect grammar(usages).help("v del -x") fails Mistake {
    problem: :unknown_word,
    message: "expected <name>, not '-x'",
    ..,
  }
}
