import /acg { Grammar }
import /src/completions { Completions }
import /src/graph { Definition }
import /src/lists { Lists }
import /src/mistakes { Mistake }

// Each definition's id is its index, and a `!` in front marks it as destructive.
pub fn grammar(usages: [Str]) -> Grammar {
  var definitions = List<Definition>()
  for id, usage in usages {
    definitions.push(Definition {
      id,
      usage: usage.trim_prefix("!"),
      is_destructive: usage.starts_with("!"),
    })
  }

  Grammar.compile(definitions)
}

// Describes a mistake as in "extra_word at 3".
pub fn describe(mistake: Mistake) -> Text { "{mistake.problem.name} at {mistake.word}" }

// Describes it as in "extra_word at 3, 16 to 19".
fn with_offsets(mistake: Mistake) -> Text {
  "{describe(mistake)}, {mistake.start} to {mistake.end}"
}

// Describes a command as in "1: volume show name=a", or else the mistake.
pub fn outcome(grammar: Grammar, line: [u8], lists: Lists = Lists.new()) -> Text {
  command = grammar.parse_with(line, lists) catch e { return describe(e) }
  arguments = command.arguments.map(argument => match argument.value {
    :keyword => argument.name
    :text(text) => "{argument.name}={text}"
    :number(number) => "{argument.name}=#{number}"
  })

  "{command.id}: {arguments.join(" ")}"
}

// This is `outcome`, but a mistake has its offsets too.
pub fn outcome_with_offsets(grammar: Grammar, line: [u8], lists: Lists = Lists.new()) -> Text {
  _ = grammar.parse_with(line, lists) catch e { return with_offsets(e) }
  outcome(grammar, line, lists)
}

// Returns the spelling that's suggested for a line, or else "nothing" or "accepted".
pub fn suggestion(grammar: Grammar, line: [u8], lists: Lists = Lists.new()) -> Text {
  _ = grammar.parse_with(line, lists) catch e { return e.suggestion else "nothing" }
  "accepted"
}

// Describes the completions as in "all <vol:@volumes> logs", or else the mistake.
pub fn offers(grammar: Grammar, line: [u8], lists: Lists = Lists.new()) -> Text {
  found = grammar.complete_with(line, lists) catch e { return describe(e) }
  joined(found)
}

// This is `offers`, but says where they begin, as in "12: all logs", and a mistake has its offsets.
pub fn offers_with_offsets(grammar: Grammar, line: [u8], lists: Lists = Lists.new()) -> Text {
  found = grammar.complete_with(line, lists) catch e { return with_offsets(e) }
  "{found.start}: {joined(found)}"
}

fn joined(found: Completions) -> Text {
  (found.keywords + found.placeholders + found.names).join(" ")
}

// In these commands, a value or a number is often also the start of a keyword.
pub fn near_keywords() -> Grammar {
  grammar([
    "!snap delete <name>...",
    "snap delete dry-run <name>...",
    "!snap purge <s>... [dry-run | drain]",
    "volume list",
    "volume <name> show",
    "!volume <name> delete",
    "pool create <p> (raid5 | raid6 | raid10)",
    "raid (5 | 6 | 10 | 15)",
    "!bay wipe (10 | <n:1..8>)",
  ])
}

// These commands take the names of volumes and pools.
pub fn storage() -> Grammar {
  grammar([
    "!volume delete <vol:@volumes>... [dry-run]",
    "volume stop (<vol:@volumes> | all)",
    `volume create <name> {[pool <pool:@pools>] [thin]}`,
    "volume move <vol:@volumes> to <pool:@pools>",
    "snap <vol:@volumes> list",
    "snap <id:int> listing",
  ])
}

// Returns the usual lists for `storage`, with these volumes too.
pub fn storage_lists(more: [Str] = []) -> Lists {
  var lists = Lists.new()
  lists.set("pools", ["fast"])
  lists.set("volumes", [
    "logs",
    "my disk",
    "all",
    "db1",
    "db10",
    "-x",
    "dry",
    "logs",
    "a\u{1b}",
    [0xff],
  ])
  for name in more { _ = lists.add("volumes", name) }
  lists
}
