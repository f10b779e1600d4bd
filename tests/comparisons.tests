// Gets the library's answers, and compares them with the model's, for random_grammars.tests.

import /acg { Grammar }
import /src/command { Command }
import /src/lists { Lists }
import /src/mistakes { Mistake }
import ./generators { compile }
import ./helpers { outcome }
import ./model { Model, Refusal, Rule }
import ./model_readings { has_two_readings }

pub fn lists_of(state: Model) -> Lists {
  var lists = Lists.new()
  for name in state.names else [] { _ = lists.add(name.list, name.text) }
  lists
}

pub fn refused_definition(rules: [Rule]) -> Size? {
  _ = compile(rules) catch e { return e.definition }
  none
}

// Returns the line's command, or none if it's refused.
pub fn accepted(compiled: Grammar, line: Str, lists: Lists) -> Command? {
  compiled.parse_with(line, lists) catch _ { return none }
}

fn as_refusal(mistake: Mistake) -> Refusal {
  Mistake { problem, word, start, end, expected, suggestion, .. } = mistake
  Refusal { problem: problem.name, word, start, end, expected, suggestion }
}

pub fn parse_refusal(compiled: Grammar, line: Str, lists: Lists) -> Refusal? {
  _ = compiled.parse_with(line, lists) catch e { return as_refusal(e) }
  none
}

pub fn complete_refusal(compiled: Grammar, line: Str, lists: Lists) -> Refusal? {
  _ = compiled.complete_with(line, lists) catch e { return as_refusal(e) }
  none
}

pub fn help_refusal(compiled: Grammar, line: Str) -> Refusal? {
  _ = compiled.help(line) catch e { return as_refusal(e) }
  none
}

pub fn compare_compiling(rules: [Rule]) {
  wordless = rules.find_where(rule => rule.shape.shortest().is_empty())
  _ = compile(rules) catch e {
    if wordless is some(index) {
      expect e.definition == index and e.message == "a command has to have at least one word"
    } else if e.message == "a line could be read in two ways" {
      expect has_two_readings([rules[e.definition]])
    } else {
      other = rules.first_where(rule => e.message.ends_with("this and '{rule.shape.usage()}'"))
      expect other is some(rule) and has_two_readings([rule, rules[e.definition]])
    }

    return
  }

  expect wordless is none and not has_two_readings(rules)
}

// Compares the line as it is, and with each of these words that would be wrong after it.
pub fn compare_parsing(compiled: Grammar, state: Model, words: [Text]) {
  lists = lists_of(state)
  for word in words {
    _ = state.after(word) catch refusal {
      expect parse_refusal(compiled, "{state.line}{state.gap()}{word} zz", lists) == refusal
    }
  }

  commands = state.commands() catch refusal {
    expect parse_refusal(compiled, "{state.line} ", lists) == refusal
    return
  }

  expect [outcome(compiled, "{state.line} ", lists)] == commands
}

pub fn compare_completions(compiled: Grammar, state: Model, partials: [Text]) {
  line = state.line + state.gap()
  lists = lists_of(state)
  for partial in partials {
    found = compiled.complete_with(line + partial, lists)
    expect found.keywords + found.placeholders == state.completions(partial)
    expect found.names == state.name_completions(partial)
    expect found.start == line.size
  }

  names = state.names else []
  examples = state.completions("").map(offer => model.example(offer, names))
  for word in examples + state.name_completions("") {
    endings = state.after(word).ways.filter_map(way => way.rest.ending(names)?.join(" "))
    expect endings.any(ending => accepted(compiled, "{line}{word} {ending}", lists) is not none)
  }
}
