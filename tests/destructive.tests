import /acg { Grammar }
import /src/graph { Definition }
import /src/mistakes { Mistake }
import ./helpers { grammar, offers, outcome }

const usages: List<Str> = [
  `!volume delete <name> {[--force] [--quiet]}`,
  "volume deleted",
  "volume describe <name>",
  "!pool trim <name>",
  "pool trim <name> dry-run",
]

fn parsed(line: [u8]) -> Text { outcome(grammar(usages), line) }

test parsed {
  "volume delete a --force"     => "0: volume delete name=a --force"
  "vol delete a"                => "not_spelled_out at 0"
  "volume delete a --quiet --f" => "not_spelled_out at 4"

  // The first abbreviation went wrong before anything that follows it.
  "vol delete a --f"            => "not_spelled_out at 0"
  "vol delete a b"              => "not_spelled_out at 0"
  "vol delete"                  => "not_spelled_out at 0"

  // Harmless commands can still be abbreviated, but gain nothing from the others' being ruled out.
  "vol des a"                   => "2: volume describe name=a"
  "vol delet"                   => "ambiguous at 1"

  // Only the line's end may show which command it is.
  "p t a d"                     => "4: pool trim name=a dry-run"
  "pool t a"                    => "not_spelled_out at 1"
  "pool trim a"                 => "3: pool trim name=a"
}

test "a command says whether it's destructive" {
  expect grammar(usages).parse("pool trim a").is_destructive
  expect not grammar(usages).parse("pool trim a dry-run").is_destructive
}

test "the mistake points back to the abbreviation, and gives its keyword" {
  expect grammar(usages).parse("pool tr a") fails Mistake {
    start: 5,
    end: 7,
    expected: ["trim"],
    ..,
  }
}

test "a destructive command isn't expected after an abbreviation" {
  expect grammar(usages).parse("vol") fails Mistake { expected: ["deleted", "describe"], .. }
}

test "a ruled-out keyword still makes a word ambiguous, though it isn't offered" {
  all = grammar(["!volume delete <name>", "volume describe <name>"])
  expect all.parse("vol de a") fails Mistake {
    problem: :ambiguous,
    word: 1,
    start: 4,
    end: 6,
    expected: ["delete", "describe"],
    ..,
  }

  expect offers(all, "vol de") == "describe"
}

test "definitions that share an id keep their own marks" {
  trim = Definition { id: 5, usage: "pool trim <name>", is_destructive: true }
  dry_run = Definition { id: 5, usage: "pool trim <name> dry-run" }
  all = Grammar.compile(each([trim, dry_run], [dry_run, trim]))
  expect all.parse("pool trim a").is_destructive
  expect not all.parse("pool trim a dry-run").is_destructive
  expect outcome(all, "p trim a") == "not_spelled_out at 0"
  expect outcome(all, "p trim a d") == "5: pool trim name=a dry-run"
  expect all.help("pool").size == 2
}

fn deleted(line: [u8]) -> Text { outcome(grammar(["!snap delete <name>... [dry-run]"]), line) }

// README.md warns of these.
test deleted {
  "snap delete a dryrun"       => "0: snap delete name=a name=dryrun"
  "snap delete dry-run a"      => "0: snap delete name=dry-run name=a"
  "snap delete a; snap list b" => "0: snap delete name=a; name=snap name=list name=b"
  "snap delete a #1 dry-run"   => "0: snap delete name=a"
  `snap delete ""`             => "0: snap delete name="
}
