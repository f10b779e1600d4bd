import /acg { Grammar }
import /src/graph { Definition }

// Each definition's id is its index, and a `!` in front marks it as destructive.
pub fn grammar(usages: [Str]) -> Grammar {
  var definitions = List<Definition>()
  for id, usage in usages {
    definitions.push(Definition {
      id,
      usage: usage.trim_prefix("!"),
      is_destructive: usage.starts_with("!"),
    })
  }

  Grammar.compile(definitions)
}

// Describes a command as in "1: volume show name=a", and a mistake as in "extra_word at 3".
pub fn outcome(grammar: Grammar, line: [u8]) -> Text {
  command = grammar.parse(line) catch e { return "{e.problem.name} at {e.word}" }
  arguments = command.arguments.map(argument => match argument.value {
    :keyword => argument.name
    :text(text) => "{argument.name}={text}"
    :number(number) => "{argument.name}=#{number}"
  })

  "{command.id}: {arguments.join(" ")}"
}
