// What's offered depends on the lists as they are now.

import /src/lists { Lists }
import /src/mistakes { Mistake }
import ./helpers { grammar, offers, storage, storage_lists }

fn without_pools(line: [u8]) -> Text {
  var lists = storage_lists()
  lists.set("pools", [])
  offers(storage(), line, lists)
}

test without_pools {
  "volume "           => "create delete stop"
  "volume create x "  => "thin"
  "volume move "      => ""
  "volume move logs " => ""
}

test "with no lists, only what needs no name is offered" {
  expect storage().complete("volume ").keywords == ["create", "stop"]
  expect offers(storage(), "volume stop ") == "all"
}

test "a list that has only ignored names is empty" {
  var lists = Lists.new()
  lists.set("volumes", ["a\n", [0xff]])
  expect offers(storage(), "volume ", lists) == "create stop"
}

test "a way around an empty list is enough, wherever it is" {
  all = grammar(["a b [<p:@pools>] c", "d (<p:@pools> | e)... f", `g {[h]} (i <p:@pools>)...`])
  expect offers(all, "") == "a d"
  expect offers(all, "a b ") == "c"
  expect offers(all, "d e ") == "e f"
}

test "mistakes don't look ahead" {
  expect storage().parse("volume") fails Mistake {
    expected: ["create", "delete", "move", "stop"],
    ..,
  }

  expect storage().parse("volume stop") fails Mistake { expected: ["all", "<vol:@volumes>"], .. }
}

fn placeholders(line: [u8]) -> Text {
  storage().complete_with(line, storage_lists()).placeholders.join(" ")
}

test placeholders {
  "volume stop "    => "<vol:@volumes>"
  `volume stop "`   => "<vol:@volumes>"
  "volume stop db1" => "<vol:@volumes>"
  `volume stop "-x` => "<vol:@volumes>"
  "volume stop db"  => ""
  "volume stop -x"  => ""
}
