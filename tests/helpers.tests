import /acg { Grammar }
import /src/graph { Definition }

// Each definition's id is its index, and a `!` in front marks it as destructive.
pub fn grammar(usages: [Str]) -> Grammar {
  var definitions = List<Definition>()
  for id, usage in usages {
    definitions.push(Definition {
      id,
      usage: usage.trim_prefix("!"),
      is_destructive: usage.starts_with("!"),
    })
  }

  Grammar.compile(definitions)
}

// Describes a command as in "1: volume show name=a", and a mistake as in "extra_word at 3".
pub fn outcome(grammar: Grammar, line: [u8]) -> Text {
  command = grammar.parse(line) catch e { return "{e.problem.name} at {e.word}" }
  arguments = command.arguments.map(argument => match argument.value {
    :keyword => argument.name
    :text(text) => "{argument.name}={text}"
    :number(number) => "{argument.name}=#{number}"
  })

  "{command.id}: {arguments.join(" ")}"
}

// Describes the completions as in "all <name>", and a mistake as `outcome` does.
pub fn offers(grammar: Grammar, line: [u8]) -> Text {
  found = grammar.complete(line) catch e { return "{e.problem.name} at {e.word}" }
  (found.keywords + found.placeholders).join(" ")
}

// In these commands, a value or a number is often also the start of a keyword.
pub fn lookalikes() -> Grammar {
  grammar([
    "!snap delete <name>...",
    "snap delete dry-run <name>...",
    "!snap purge <s>... [dry-run | drain]",
    "volume list",
    "volume <name> show",
    "!volume <name> delete",
    "pool create <p> (raid5 | raid6 | raid10)",
    "raid (5 | 6 | 10 | 15)",
    "!bay wipe (10 | <n:1..8>)",
  ])
}
