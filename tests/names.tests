// A value such as <vol:@volumes> has to be in its list.

import /src/lists { Lists }
import /src/mistakes { Mistake }
import ./helpers { grammar, offers, outcome, storage, storage_lists, suggestion }

fn parsed(line: [u8]) -> Text { outcome(storage(), line, storage_lists()) }

test parsed {
  `volume delete logs "my disk"` => "0: volume delete vol=logs vol=my disk"
  "vol st db1"                   => "1: volume stop vol=db1"
  "volume delete logs lgos"      => "unknown_name at 3"
  "volume delete logs % old"     => "unknown_name at 3"
  "volume delete logs # old"     => "0: volume delete vol=logs"
  "volume move logs to logs"     => "unknown_name at 4"

  // A name is never abbreviated, and its case matters.
  "volume delete log"            => "unknown_name at 2"
  "volume delete Logs"           => "unknown_name at 2"

  // The word is read just as for <vol>, so a missing name doesn't become an abbreviation.
  "volume stop a"                => "unknown_name at 2"
  "volume stop all"              => "1: volume stop all"
  `volume stop "all"`            => "1: volume stop vol=all"
  "volume stop -x"               => "unknown_word at 2"
  `volume stop "-x"`             => "1: volume stop vol=-x"

  // The first word to rule a reading out is reported, and a short word before a missing name.
  "volume delete logs dry"       => "not_spelled_out at 3"
  "volume delete logs dr"        => "not_spelled_out at 3"
  "vol delete lgos"              => "not_spelled_out at 0"
  "volume delete lgos dr"        => "unknown_name at 2"

  // A ruled-out reading's keywords still count.
  "snap 7 list"                  => "unknown_name at 1"
  "snap 7 lis"                   => "ambiguous at 2"
  "snap 7 listi"                 => "5: snap id=#7 listing"
}

test "one compiled grammar follows the lists as they change" {
  all = storage()
  var lists = storage_lists(["a", "7"])
  expect outcome(all, "volume stop a", lists) == "1: volume stop vol=a"
  expect outcome(all, "snap 7 list", lists) == "4: snap vol=7 list"

  expect lists.remove("volumes", "a") and lists.remove("pools", "fast")
  expect outcome(all, "volume stop a", lists) == "unknown_name at 2"
  expect outcome(all, "volume move logs to fast", lists) == "unknown_name at 4"
}

test "a list that isn't supplied is empty" {
  expect storage().parse("volume stop logs") fails Mistake { problem: :unknown_name, word: 2, .. }
  expect storage().complete("volume delete logs ") fails Mistake { problem: :unknown_name, .. }
}

test "help needs no lists" {
  expect storage().help("vol del lgos").map(definition => definition.id) == [0]
}

test "a ruled-out reading is neither offered nor expected" {
  expect offers(storage(), "snap 7 ", storage_lists()) == "listing"
  expect offers(storage(), "snap 7 ", storage_lists(["7"])) == "list listing"
  expect storage().parse("snap 7") fails Mistake { problem: :incomplete, expected: ["listing"], .. }
}

test "the mistake has the placeholders and the lists of the readings that it reports" {
  expect storage().parse_with("volume delete logs % old", storage_lists()) fails Mistake {
    problem: :unknown_name,
    word: 3,
    start: 19,
    end: 20,
    expected: ["<vol:@volumes>"],
    suggestion: none,
    message: "'%' is not in volumes",
  }

  all = grammar(["s <b:@pools> w", "s <a:@volumes> x", "s <b:@pools> y", "s <c:@pools> z"])
  expect all.parse(`s "q" w`) fails Mistake {
    expected: ["<a:@volumes>", "<b:@pools>", "<c:@pools>"],
    message: `'"q"' is not in pools or volumes`,
    ..,
  }
}

test "the readings that lasted longest are reported" {
  all = grammar(["cp <a:@volumes> <b> now", "cp <a> <b:@pools> later"])
  expect all.parse("cp x y now") fails Mistake { word: 2, expected: ["<b:@pools>"], .. }

  // A destructive command that was ruled out earlier doesn't hide the missing name.
  rivals = grammar(["!wipe <disk> now", "wipe <vol:@volumes> later"])
  expect outcome(rivals, "w x now") == "unknown_name at 1"
}

test "if only ruled-out readings can end the line, it's those that are reported" {
  all = grammar(["cp <a:@volumes> <b>", "cp <a> <b:@pools> later", "cp <a> <b> now"])
  expect all.parse("cp x y") fails Mistake { word: 1, expected: ["<a:@volumes>"], .. }
}

test "a word that's missing for one reading and doubtful for another isn't spelled out" {
  all = grammar(["!wipe (all | <disk>) now", "wipe <vol:@volumes> later"])
  expect outcome(all, "wipe a later") == "not_spelled_out at 1"
}

fn suggested(line: [u8], more: [Str] = []) -> Text {
  suggestion(storage(), line, storage_lists(more))
}

test "a missing name gets the nearest name in its list, or keyword at its position" {
  expect storage().parse_with("volume delete logs lgos", storage_lists()) fails Mistake {
    problem: :unknown_name,
    word: 3,
    start: 19,
    end: 23,
    expected: ["<vol:@volumes>"],
    suggestion: some("logs"),
    message: "'lgos' is not in volumes: did you mean 'logs'?",
  }

  expect suggested(each("volume delete log", "volume delete LOGS")) == "logs"
  expect suggested("volume delete logs dryrun") == "dry-run"
  expect suggested("volume stop fats") == "nothing"
}

test "a name is only suggested from the lists of the readings that are reported" {
  all = grammar(["show <v:@volumes> a", "show <p:@pools> b", "show <d:@disks> c"])
  var lists = Lists.new()
  lists.set("volumes", ["logs"])
  lists.set("pools", ["fast"])
  lists.set("disks", ["sda"])
  expect all.parse_with("show fsat a", lists) fails Mistake {
    problem: :unknown_name,
    word: 1,
    message: "'fsat' is not in disks, pools or volumes: did you mean 'fast'?",
    ..,
  }

  expect all.parse_with("show fast a", lists) fails Mistake {
    problem: :unknown_name,
    word: 1,
    expected: ["<v:@volumes>"],
    suggestion: none,
    ..,
  }
}

test "a word in quotes gets the nearest name, and never a keyword" {
  all = grammar(["!volume stop (<vol:@volumes> | all)"])
  var lists = Lists.new()
  lists.set("volumes", ["logs"])
  expect all.parse_with(`volume stop "all"`, lists) fails Mistake {
    problem: :unknown_name,
    suggestion: none,
    message: `'"all"' is not in volumes`,
    ..,
  }

  expect lists.add("volumes", "alt")
  expect all.parse_with(`volume stop "all"`, lists) fails Mistake { suggestion: some("alt"), .. }

  // Without quotes, or where no name can come, it may have been meant as a keyword.
  expect all.parse_with("volume stop alll", lists) fails Mistake { suggestion: some("all"), .. }
  expect all.parse_with(`volume "stop" logs`, lists) fails Mistake { suggestion: some("stop"), .. }

  expect lists.add("volumes", "all")
  expect all.parse_with(`volume stop "alll"`, lists) fails Mistake { suggestion: some(`"all"`), .. }
}

test "edits count bytes" {
  expect suggested("volume stop cafe", ["café"]) == "café"
  expect suggested("volume stop ee", ["éé"]) == "nothing"
}

test "in a tie a keyword wins, and then the first name in its own bytes' order" {
  expect suggested("volume stop alx", ["ala"]) == "all"
  expect suggested("volume stop aall", ["aalL"]) == "aalL"
  expect suggested("volume stop bq", ["by", "b ", "Bz"]) == "Bz"
}

test "a suggested name is ready to type at the word's own position" {
  expect suggested("volume stop mydisk") == `"my disk"`
  expect suggested("volume delete dyr") == "dry"
  expect suggested("volume delete logs dyr") == `"dry"`

  // The mistake is only found two words later.
  all = grammar(["s <vol:@volumes> now x", "s <id:int> now y", "s 7-day"])
  var lists = Lists.new()
  lists.set("volumes", ["7-"])
  expect all.parse_with("s 7 now x", lists) fails Mistake { word: 1, suggestion: some(`"7-"`), .. }
}
