// What's offered depends on the lists as they are now.

import /src/lists { Lists }
import /src/mistakes { Mistake }
import ./helpers { grammar, offers, storage, storage_lists }

test "names are given apart from keywords and placeholders, in the order of their own bytes" {
  found = storage().complete_with("volume stop ", storage_lists())
  expect found.keywords == ["all"] and found.placeholders == ["<vol:@volumes>"]
  expect found.names == [`"-x"`, `"all"`, "db1", "db10", "dry", "logs", `"my disk"`]
}

test "a name takes the place of the whole last word, with its quote" {
  expect storage().complete_with(`volume stop "my`, storage_lists()).start == 12
}

fn completed(line: [u8]) -> Text { offers(storage(), line, storage_lists()) }

test completed {
  `volume stop "my`      => `"my disk"`
  "volume stop my"       => `"my disk"`
  `volume stop "lo`      => "logs"
  "volume stop -"        => `"-x"`
  "volume stop a"        => `all "all"`
  "volume stop L"        => ""
  "volume delete d"      => "db1 db10 dry"
  "volume delete logs d" => `dry-run db1 db10 "dry"`
  "volume move logs to " => "<pool:@pools> fast"
  "volume delete lgos "  => "unknown_name at 2"
}

test "a name that's in several lists is offered once, and a ruled-out reading's isn't" {
  all = grammar(["show <v:@volumes> a", "show <p:@pools> b", "!show <d:@disks> c"])
  var lists = Lists.new()
  lists.set("volumes", ["x", "z"])
  lists.set("pools", ["y", "x"])
  lists.set("disks", ["w"])
  expect all.complete_with("show ", lists).names == ["w", "x", "y", "z"]
  expect all.complete_with("sh ", lists).names == ["x", "y", "z"]
}

test "a keyword that isn't offered still puts a name in quotes" {
  all = grammar([`a {[logs] [dry-run <p:@none>]} <v:@volumes>`])
  expect offers(all, "a logs l", storage_lists()) == `"logs"`
  expect offers(all, "a dr", storage_lists()) == `"dry"`
}

test "a name that would begin a comment is offered and suggested in quotes" {
  lists = storage_lists(["#12", "x#1"])
  expect offers(storage(), `volume stop "#`, lists) == `"#12"`
  expect offers(storage(), "volume stop x#", lists) == "x#1"
  expect storage().parse_with("volume stop 12", lists) fails Mistake {
    suggestion: some(`"#12"`),
    ..,
  }
}

fn with_escapes(line: [u8]) -> Text {
  var lists = Lists.new()
  lists.set("volumes", [`a"b`, `a\b`])
  offers(grammar(["stop <v:@volumes>"]), line, lists)
}

// In an open quote, a final backslash is itself, and not the start of an escape.
test with_escapes {
  "stop a"    => `"a\"b" a\b`
  `stop "a\"` => `"a\"b"`
  `stop "a\`  => `a\b`
  `stop "a\\` => `a\b`
}

fn without_pools(line: [u8]) -> Text {
  var lists = storage_lists()
  lists.set("pools", [])
  offers(storage(), line, lists)
}

test without_pools {
  "volume "           => "create delete stop"
  "volume create x "  => "thin"
  "volume move "      => ""
  "volume move logs " => ""
}

test "with no lists, only what needs no name is offered" {
  expect storage().complete("volume ").keywords == ["create", "stop"]
  expect offers(storage(), "volume stop ") == "all"
}

test "a list that has only ignored names is empty" {
  var lists = Lists.new()
  lists.set("volumes", ["a\n", [0xff]])
  expect offers(storage(), "volume ", lists) == "create stop"
}

test "a way around an empty list is enough, wherever it is" {
  all = grammar(["a b [<p:@pools>] c", "d (<p:@pools> | e)... f", `g {[h]} (i <p:@pools>)...`])
  expect offers(all, "") == "a d"
  expect offers(all, "a b ") == "c"
  expect offers(all, "d e ") == "e f"
}

test "mistakes don't look ahead" {
  expect storage().parse("volume") fails Mistake {
    expected: ["create", "delete", "move", "stop"],
    ..,
  }

  expect storage().parse("volume stop") fails Mistake { expected: ["all", "<vol:@volumes>"], .. }
}

fn placeholders(line: [u8]) -> Text {
  storage().complete_with(line, storage_lists()).placeholders.join(" ")
}

test placeholders {
  "volume stop "    => "<vol:@volumes>"
  `volume stop "`   => "<vol:@volumes>"
  "volume stop db1" => "<vol:@volumes>"
  `volume stop "-x` => "<vol:@volumes>"
  "volume stop db"  => ""
  "volume stop -x"  => ""
}
