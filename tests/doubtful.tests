// A doubtful word is read as a value, but could abbreviate a keyword at its position.

import /src/mistakes { Mistake }
import ./helpers { grammar, near_keywords, offers, outcome }

fn parsed(line: [u8]) -> Text { outcome(near_keywords(), line) }

test parsed {
  "snap delete dry a"       => "not_spelled_out at 2"
  "snap purge a dr"         => "not_spelled_out at 3"
  "volume li delete"        => "not_spelled_out at 1"

  // Quotes remove the doubt.
  `snap delete "dry" a`     => "0: snap delete name=dry name=a"

  // There's none if the word begins no keyword at its position.
  "snap delete dryer a"     => "0: snap delete name=dryer name=a"
  "snap purge dr"           => "2: snap purge s=dr"

  // A harmless command takes the word as a value.
  "snap delete dry-run dry" => "1: snap delete dry-run name=dry"
  "volume li show"          => "4: volume name=li show"

  // The mistake is at the first word that's abbreviated or doubtful.
  "vol li delete"           => "not_spelled_out at 0"
  "volume li del"           => "not_spelled_out at 1"
  "snap purge a dr d"       => "not_spelled_out at 3"
}

fn completed(line: [u8]) -> Text { offers(near_keywords(), line) }

test completed {
  "volume li "       => "show"
  `volume "li" `     => "delete show"
  "snap purge a dr " => "not_spelled_out at 3"

  // A word isn't doubtful while it's being typed.
  "snap purge a dr"  => "drain dry-run <s>"
}

test "the mistake suggests the one keyword that the word begins, or quotes" {
  expect near_keywords().parse("snap delete dry a") fails Mistake {
    problem: :not_spelled_out,
    word: 2,
    start: 12,
    end: 15,
    expected: ["dry-run"],
    suggestion: some("dry-run"),
    message: "this command is destructive, so 'dry' has to be spelled out as 'dry-run', or put in quotes",
  }
}

test "if it begins several, the mistake names them all, and suggests none" {
  all = near_keywords()
  mistake = Mistake {
    problem: :not_spelled_out,
    word: 3,
    start: 13,
    end: 15,
    expected: ["drain", "dry-run"],
    suggestion: none,
    message: "this command is destructive, so 'dr' has to be spelled out as 'drain' or 'dry-run', or put in quotes",
  }

  expect all.parse("snap purge a dr") fails e and e == mistake
  expect all.complete("snap purge a dr ") fails e and e == mistake
}

test "a keyword that several commands have is one keyword" {
  all = grammar(["!wipe <disk>", "wipe all now", "wipe all later"])
  expect all.parse("wipe a") fails Mistake { expected: ["all"], suggestion: some("all"), .. }
}

test "help reads a doubtful word as a value, and rules nothing out" {
  expect near_keywords().help("snap delete dry a").map(definition => definition.id) == [0]
  expect near_keywords().help("volume li").map(definition => definition.id) == [4, 5]
}

test "an option that was already given still makes a word doubtful" {
  all = grammar([`!wipe {[slowly] [quietly]} <disk>`])
  expect all.parse("wipe slowly slow") fails Mistake { word: 2, expected: ["slowly"], .. }
}

test "a size can be doubtful too" {
  all = grammar(["!shrink (10gb-tier | <to:size>)"])
  expect outcome(all, "shrink 10g") == "not_spelled_out at 1"
  expect outcome(all, `shrink "10g"`) == "0: shrink to=#{10 << 30}"
}

test "neither a keyword in full nor a word that ends in a digit is doubtful" {
  all = grammar(["!wipe (all | all-spares | disk10 | <disk>)"])
  expect outcome(all, "wipe all") == "0: wipe all"
  expect outcome(all, "wipe disk1") == "0: wipe disk=disk1"
}
