// A word that ends in a digit is never an abbreviation.

import /src/mistakes { Mistake }
import ./helpers { grammar, near_keywords, offers, outcome }

fn parsed(line: [u8]) -> Text { outcome(near_keywords(), line) }

test parsed {
  "pool create p raid1" => "unknown_word at 3"
  "po cr p raid10"      => "6: pool create p=p raid10"
  "pool create p raid"  => "ambiguous at 3"

  // It isn't ambiguous, though it begins two keywords.
  "raid 1"              => "unknown_word at 1"

  // It can still be a value, or a keyword in full.
  "bay wipe 1"          => "8: bay wipe n=#1"
  "bay wipe 10"         => "8: bay wipe 10"
}

test "a number isn't taken for the one keyword that it begins" {
  expect outcome(grammar(["raid (5 | 6 | 10)"]), "raid 1") == "unknown_word at 1"
}

test "a digit that isn't the word's last character doesn't stop it from being an abbreviation" {
  expect outcome(grammar(["link (10g-fiber | 40g-fiber)"]), "link 10g") == "0: link 10g-fiber"
}

test "it gets the usual mistake and suggestion, in parsing, help and completion" {
  all = near_keywords()
  mistake = Mistake {
    problem: :unknown_word,
    word: 3,
    start: 14,
    end: 19,
    expected: ["raid10", "raid5", "raid6"],
    suggestion: "raid10",
    message: "unknown word 'raid1': did you mean 'raid10'?",
  }

  expect all.parse("pool create p raid1") fails e and e == mistake
  expect all.help("pool create p raid1") fails e and e == mistake
  expect all.complete("pool create p raid1 ") fails e and e == mistake
  expect all.parse("raid 1") fails Mistake { suggestion: some("10"), .. }
}

test "while it's being typed, the keywords that it begins are offered" {
  expect offers(near_keywords(), "raid 1") == "10 15"
  expect offers(near_keywords(), "pool create p raid1") == "raid10"
}
