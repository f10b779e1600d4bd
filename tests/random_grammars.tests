// Tries every short line, and some long ones, on random grammars.

import random
import /src/completions { Completions }
import /src/lists { Lists }
import ./comparisons {
  accepted, compare_compiling, compare_completions, compare_parsing, complete_refusal, help_refusal,
  lists_of, parse_refusal, refused_definition,
}
import ./generators {
  keywords, long_line, odd_words, others, possible_names, random_grammar, random_grammar_with_lists,
  random_rules, random_shape, random_sound_rule, short_lines, typos,
}
import ./helpers { grammar, outcome }
import ./model { Refusal, Rule }
import ./model_readings { has_two_readings }

test "a grammar is refused just when a command has no words, or a line has two readings" (
  seed: Int,
) {
  set_time_limit(120s)
  var rng = random.new(seed)
  for count in 0..30 { compare_compiling(random_rules(edit rng, 1 + count % 3)) }
}

test "a command is refused just when it shares a line with an earlier one, wherever that is" (
  seed: Int,
) {
  set_time_limit(120s)
  var rng = random.new(seed), rules = List<Rule>()
  beginning = random_shape(edit rng, 2)
  for _ in 0..12 {
    rule = random_sound_rule(edit rng, beginning)
    if rules.any(earlier => has_two_readings([earlier, rule])) {
      expect refused_definition(rules + [rule] + rules) == rules.size
    } else {
      rules.push(rule)
      expect refused_definition(rules) is none
    }
  }
}

test "each line has one meaning, or one first mistake, and it's the model's" (seed: Int) {
  set_time_limit(120s)
  (compiled, start) = random_grammar(seed)
  for state in short_lines(start) { compare_parsing(compiled, state, keywords + others) }
}

test "the completions are the model's, and each leads to a valid command" (seed: Int) {
  set_time_limit(120s)
  (compiled, start) = random_grammar(seed)
  for state in short_lines(start) { compare_completions(compiled, state, ["", "st"]) }
}

test "a doubtful word rules out what it does in the model, in parsing and completion" (seed: Int) {
  set_time_limit(120s)
  (compiled, start) = random_grammar(seed, has_rivals: true)
  for state in short_lines(start) {
    compare_completions(compiled, state, [""])
    compare_parsing(compiled, state, keywords + others)
  }
}

test "with lists, lines and completions are the model's" (seed: Int) {
  set_time_limit(120s)
  (compiled, start) = random_grammar_with_lists(seed)
  var rng = random.new(seed)
  for state in short_lines(start) {
    // Lines with two values are so many that only some are compared.
    if state.word_count > 1 and rng.below(4) > 0 { continue }
    compare_completions(compiled, state, ["", "a", "--f", `"z z"`])
    compare_parsing(compiled, state, keywords + others + typos)
  }
}

test "other lists never give an accepted line another meaning" (seed: Int) {
  set_time_limit(120s)
  (compiled, start) = random_grammar_with_lists(seed)
  var rng = random.new(seed), full = Lists.new()
  for list in ["p", "q", "r"] {
    for name in possible_names + keywords + others { _ = full.add(list, name) }
  }

  for state in short_lines(start) + long_line(start, edit rng) {
    meaning = accepted(compiled, state.line, lists_of(state))
    with_none = accepted(compiled, state.line, Lists.new())
    expect meaning is none or accepted(compiled, state.line, full) == meaning
    expect with_none is none or with_none == meaning
  }
}

test "long lines and odd words agree with the model too" (seed: Int) {
  set_time_limit(120s)
  (compiled, start) = each(random_grammar(seed), random_grammar_with_lists(seed))
  var rng = random.new(seed)
  for state in long_line(start, edit rng) {
    words = (keywords + others + odd_words).filter(_ => rng.below(3) == 0)
    compare_parsing(compiled, state, words)
    compare_completions(compiled, state, ["", "a", "add", "-", "-2", "2K", `"add"`])
    for word in words {
      next = state.after(word) catch refusal {
        line = "{state.line}{state.gap()}{word} z"
        expect complete_refusal(compiled, line, lists_of(state)) == refusal
        continue
      }

      compare_parsing(compiled, next, [])
    }
  }
}

test "help lists the model's commands, or has its first mistake" (seed: Int) {
  set_time_limit(120s)
  (compiled, start) = each(random_grammar(seed), random_grammar_with_lists(seed))
  var rng = random.new(seed)
  for state in long_line(start.for_help(), edit rng) {
    ids = Set.of(state.ways.map(way => way.id)).keys().sorted()
    expect compiled.help(state.line).map(definition => definition.id) == ids
    for word in keywords + others {
      _ = state.after(word) catch refusal {
        expect help_refusal(compiled, "{state.line}{state.gap()}{word} zz") == refusal
      }
    }
  }
}

test "a comment changes no command, mistake or help, and has no completions" (seed: Int) {
  set_time_limit(120s)
  (compiled, start) = each(random_grammar(seed), random_grammar_with_lists(seed))
  var rng = random.new(seed)
  lists = lists_of(start)
  notes = keywords + others + odd_words + ["", "#", `"`]
  for state in long_line(start, edit rng) {
    comment = "{state.gap()}#{notes[rng.below(notes.size)]} {notes[rng.below(notes.size)]}"
    line = state.line + comment
    expect outcome(compiled, line, lists) == outcome(compiled, state.line, lists)
    expect parse_refusal(compiled, line, lists) == parse_refusal(compiled, state.line, lists)
    expect compiled.help(line) == compiled.help(state.line)
    expect compiled.complete_with(line + "\r\n", lists)
      == Completions { start: line.size, keywords: [], placeholders: [], names: [] }

    at = line.size
    expect parse_refusal(compiled, line + "\nst", lists)
      == Refusal { problem: "bad_character", word: state.word_count, start: at, end: at + 3 }
    for word in keywords + others {
      _ = state.after(word) catch refusal {
        expect complete_refusal(compiled, "{state.line}{state.gap()}{word} #", lists) == refusal
      }
    }
  }
}

test "any bytes get an answer, and a mistake points inside them" (seed: Int, bytes: List<u8>) {
  (compiled, _) = random_grammar(seed)
  line = concat([each("", "st ", "add \"", "st #"), bytes])
  _ = compiled.parse(line) catch e { expect e.start <= e.end <= line.size }
  _ = compiled.complete(line) catch e { expect e.start <= e.end <= line.size }
  _ = compiled.help(line) catch e { expect e.start <= e.end <= line.size }
}

type Token = Int where 0 <= it < 12

test "any usage line is compiled, or refused at a place inside it" (tokens: List<Token>) {
  texts = ["a ", "b ", "<v>", "<", "é", "(", ")", "[", "]", "|", "...", each("\{[", "]}")]
  usage = tokens.map(token => texts[token]).join("")
  _ = grammar([usage]) catch e { expect e.offset <= usage.size }
}
