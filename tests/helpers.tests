import /acg { Grammar }
import /src/graph { Definition }
import /src/lists { Lists }

// Each definition's id is its index, and a `!` in front marks it as destructive.
pub fn grammar(usages: [Str]) -> Grammar {
  var definitions = List<Definition>()
  for id, usage in usages {
    definitions.push(Definition {
      id,
      usage: usage.trim_prefix("!"),
      is_destructive: usage.starts_with("!"),
    })
  }

  Grammar.compile(definitions)
}

// Describes a command as in "1: volume show name=a", and a mistake as in "extra_word at 3".
pub fn outcome(grammar: Grammar, line: [u8], lists: Lists = Lists.new()) -> Text {
  command = grammar.parse_with(line, lists) catch e { return "{e.problem.name} at {e.word}" }
  arguments = command.arguments.map(argument => match argument.value {
    :keyword => argument.name
    :text(text) => "{argument.name}={text}"
    :number(number) => "{argument.name}=#{number}"
  })

  "{command.id}: {arguments.join(" ")}"
}

// Describes the completions as in "all <vol:@volumes> logs", and a mistake as `outcome` does.
pub fn offers(grammar: Grammar, line: [u8], lists: Lists = Lists.new()) -> Text {
  found = grammar.complete_with(line, lists) catch e { return "{e.problem.name} at {e.word}" }
  (found.keywords + found.placeholders + found.names).join(" ")
}

// In these commands, a value or a number is often also the start of a keyword.
pub fn lookalikes() -> Grammar {
  grammar([
    "!snap delete <name>...",
    "snap delete dry-run <name>...",
    "!snap purge <s>... [dry-run | drain]",
    "volume list",
    "volume <name> show",
    "!volume <name> delete",
    "pool create <p> (raid5 | raid6 | raid10)",
    "raid (5 | 6 | 10 | 15)",
    "!bay wipe (10 | <n:1..8>)",
  ])
}

// These commands take the names of volumes and pools.
pub fn storage() -> Grammar {
  grammar([
    "!volume delete <vol:@volumes>... [dry-run]",
    "volume stop (<vol:@volumes> | all)",
    `volume create <name> {[pool <pool:@pools>] [thin]}`,
    "volume move <vol:@volumes> to <pool:@pools>",
    "snap <vol:@volumes> list",
    "snap <id:int> listing",
  ])
}

// Returns the usual lists for `storage`, with these volumes too.
pub fn storage_lists(more: [Str] = []) -> Lists {
  var lists = Lists.new()
  lists.set("pools", ["fast"])
  lists.set("volumes", [
    "logs",
    "my disk",
    "all",
    "db1",
    "db10",
    "-x",
    "dry",
    "logs",
    "a\u{1b}",
    [0xff],
  ])
  for name in more { _ = lists.add("volumes", name) }
  lists
}
