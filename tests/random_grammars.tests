// Tries every short line, and some long ones, on random grammars.

import random
import /acg { Grammar }
import /src/mistakes { Mistake }
import ./helpers { grammar, outcome }
import ./model { Leaf, Model, Option, Refusal, Rule, Shape }
import ./model_readings { has_two_readings }

// Some of these begin others, so that abbreviations often collide.
const keywords: List<Text> = ["st", "stop", "start", "add", "all", "--force", "10", "10gb"]
const others: List<Text> = ["s", "sta", "a", "ad", "--f", "1", "7", "zz", `"add"`]

// These are only tried on the long lines, to save time.
const numbers: List<Text> = ["-8", "-7", "-2", "-1", "0", "3", "10g", "2K", "-2K", `"-3"`]
const typos: List<Text> = ["--", "STOP", "sotp", "strt", "al", "--froce", "adl", "é"]
const odd_words: List<Text> = numbers + typos + [`""`, `"a \"b\""`, `a"d`, `"add"x`, "a\u{1b}"]

const slots: List<Leaf> = [:text, :text, :size, :range(0, 9), :range(-7, -2), :range(-1, 3)]

fn random_keyword(edit rng: random.Rng) -> Shape {
  :leaf(:keyword(keywords[rng.below(keywords.size)]))
}

fn random_shapes(edit rng: random.Rng, count: Int, depth: Int) -> List<Shape> {
  List.filled_by(count, _ => random_shape(edit rng, depth))
}

fn random_option(edit rng: random.Rng, depth: Int) -> Option {
  shape: Shape = match rng.below(3) {
    0 => random_keyword(edit rng)
    1 => :choice([random_keyword(edit rng), random_keyword(edit rng)])
    else => :sequence([random_keyword(edit rng), random_shape(edit rng, depth)])
  }

  Option { shape, is_repeatable: rng.below(4) == 0 }
}

fn random_shape(edit rng: random.Rng, depth: Int) -> Shape {
  match rng.below(if depth == 0 { 4 } else { 11 }) {
    0 | 1 | 2 => random_keyword(edit rng)
    3 => :leaf(slots[rng.below(slots.size)])
    4 => :sequence(random_shapes(edit rng, 2, depth - 1))
    5 => :choice(random_shapes(edit rng, 2, depth - 1))
    6 => :optional(random_shape(edit rng, depth - 1))
    7 => :repeat(random_shape(edit rng, depth - 1))
    8 => :repeat(:sequence([random_keyword(edit rng), random_options(edit rng, 0)]))
    else => random_options(edit rng, depth - 1)
  }
}

fn random_options(edit rng: random.Rng, depth: Int) -> Shape {
  :options(List.filled_by(2, _ => random_option(edit rng, depth)))
}

fn random_rules(edit rng: random.Rng, depth: Int) -> List<Rule> {
  List.filled_by(1 + rng.below(3), _ => Rule {
    shape: :sequence(random_shapes(edit rng, 2, depth)),
    is_destructive: rng.below(3) == 0,
  })
}

fn compile(rules: [Rule]) -> Grammar {
  usages = rules.map(rule => "{if rule.is_destructive { "!" } else { "" }}{rule.shape.usage()}")
  grammar(usages.map(usage => usage[..]))
}

// Returns a destructive and a harmless command that can both take a text where a keyword can come.
fn random_rivals(edit rng: random.Rng) -> List<Rule> {
  start = if rng.below(2) == 0 { random_keyword(edit rng) } else { random_options(edit rng, 0) }
  [true, false].map(is_destructive => {
    either: Shape = :choice([random_keyword(edit rng), :leaf(:text)])
    Rule { shape: :sequence([start, either, random_shape(edit rng, 1)]), is_destructive }
  })
}

// Draws grammars until one compiles.
fn random_grammar(seed: Int, has_rivals: Bool = false) -> (Grammar, Model) {
  var rng = random.new(seed)
  for _ in 0..100 {
    rules = if has_rivals { random_rivals(edit rng) } else { random_rules(edit rng, 3) }
    compiled = compile(rules) catch _ { continue }
    return (compiled, Model.new(rules))
  }

  panic("a hundred grammars in a row were refused")
}

fn compare_compiling(rules: [Rule]) {
  wordless = rules.find_where(rule => rule.shape.shortest().is_empty())
  _ = compile(rules) catch e {
    if wordless is some(index) {
      expect e.definition == index and e.message == "a command has to have at least one word"
    } else if e.message == "a line could be read in two ways" {
      expect has_two_readings([rules[e.definition]])
    } else {
      other = rules.first_where(rule => e.message.ends_with("this and '{rule.shape.usage()}'"))
      expect other is some(rule) and has_two_readings([rule, rules[e.definition]])
    }

    return
  }

  expect wordless is none and not has_two_readings(rules)
}

test "a grammar is refused just when a command has no words, or a line has two readings" (
  seed: Int,
) {
  set_time_limit(120s)
  var rng = random.new(seed)
  for count in 0..30 { compare_compiling(random_rules(edit rng, 1 + count % 3)) }
}

// Returns the lines of up to four words that haven't gone wrong.
fn short_lines(start: Model) -> List<Model> {
  var lines: List<Model> = [start], at = 0
  while at < lines.size {
    state = copy lines[at]
    at += 1
    if state.word_count == 4 or lines.size > 200 { break }
    for word in keywords + others {
      next = state.after(word) catch _ { continue }
      lines.push(next)
    }
  }

  lines
}

// Returns the beginnings of one line of up to twelve words that hasn't gone wrong.
fn long_line(start: Model, edit rng: random.Rng) -> List<Model> {
  var lines: List<Model> = [start]
  for count in 0..12 {
    words = if rng.below(3) == 0 { keywords + others + odd_words } else { keywords + ["7"] }
    choices = words.filter_map(word => lines[count].after(word) catch _ { return none })
    lines.push(rng.choice(choices) else break)
  }

  lines
}

fn as_refusal(mistake: Mistake) -> Refusal {
  Mistake { problem, word, start, end, expected, suggestion, .. } = mistake
  Refusal { problem: problem.name, word, start, end, expected, suggestion }
}

fn parse_refusal(compiled: Grammar, line: Str) -> Refusal? {
  _ = compiled.parse(line) catch e { return as_refusal(e) }
  none
}

fn complete_refusal(compiled: Grammar, line: Str) -> Refusal? {
  _ = compiled.complete(line) catch e { return as_refusal(e) }
  none
}

fn help_refusal(compiled: Grammar, line: Str) -> Refusal? {
  _ = compiled.help(line) catch e { return as_refusal(e) }
  none
}

// Compares the line as it is, and with each of these words that would be wrong after it.
fn compare_parsing(compiled: Grammar, state: Model, words: [Text]) {
  for word in words {
    _ = state.after(word) catch refusal {
      expect parse_refusal(compiled, "{state.line}{state.gap()}{word} zz") == refusal
    }
  }

  commands = state.commands() catch refusal {
    expect parse_refusal(compiled, "{state.line} ") == refusal
    return
  }

  expect [outcome(compiled, "{state.line} ")] == commands
}

fn compare_completions(compiled: Grammar, state: Model, partials: [Text]) {
  line = state.line + state.gap()
  for partial in partials {
    found = compiled.complete(line + partial)
    expect found.keywords + found.placeholders == state.completions(partial)
    expect found.start == line.size
  }

  for offer in state.completions("") {
    word = model.example(offer)
    endings = state.after(word).ways.map(way => way.rest.shortest().join(" "))
    expect endings.any(ending => not outcome(compiled, "{line}{word} {ending}").contains(" at "))
  }
}

test "each line has one meaning, or one first mistake, and it's the model's" (seed: Int) {
  set_time_limit(120s)
  (compiled, start) = random_grammar(seed)
  for state in short_lines(start) { compare_parsing(compiled, state, keywords + others) }
}

test "the completions are the model's, and each leads to a valid command" (seed: Int) {
  set_time_limit(120s)
  (compiled, start) = random_grammar(seed)
  for state in short_lines(start) { compare_completions(compiled, state, ["", "st"]) }
}

test "a doubtful word rules out what it does in the model, in parsing and completion" (seed: Int) {
  set_time_limit(120s)
  (compiled, start) = random_grammar(seed, has_rivals: true)
  for state in short_lines(start) {
    compare_completions(compiled, state, [""])
    compare_parsing(compiled, state, keywords + others)
  }
}

test "long lines and odd words agree with the model too" (seed: Int) {
  set_time_limit(120s)
  (compiled, start) = random_grammar(seed)
  var rng = random.new(seed)
  for state in long_line(start, edit rng) {
    words = (keywords + others + odd_words).filter(_ => rng.below(3) == 0)
    compare_parsing(compiled, state, words)
    compare_completions(compiled, state, ["", "a", "add", "-", "-2", "2K", `"add"`])
    for word in words {
      next = state.after(word) catch refusal {
        expect complete_refusal(compiled, "{state.line}{state.gap()}{word} z") == refusal
        continue
      }

      compare_parsing(compiled, next, [])
    }
  }
}

test "help lists the model's commands, or has its first mistake" (seed: Int) {
  set_time_limit(120s)
  (compiled, start) = random_grammar(seed)
  var rng = random.new(seed)
  for state in long_line(start.for_help(), edit rng) {
    ids = Set.of(state.ways.map(way => way.id)).keys().sorted()
    expect compiled.help(state.line).map(definition => definition.id) == ids
    for word in keywords + others {
      _ = state.after(word) catch refusal {
        expect help_refusal(compiled, "{state.line}{state.gap()}{word} zz") == refusal
      }
    }
  }
}

test "any bytes get an answer, and a mistake points inside them" (seed: Int, bytes: List<u8>) {
  (compiled, _) = random_grammar(seed)
  line = concat([each("", "st ", "add \""), bytes])
  _ = compiled.parse(line) catch e { expect e.start <= e.end <= line.size }
  _ = compiled.complete(line) catch e { expect e.start <= e.end <= line.size }
  _ = compiled.help(line) catch e { expect e.start <= e.end <= line.size }
}

type Token = Int where 0 <= it < 12

test "any usage line is compiled, or refused at a place inside it" (tokens: List<Token>) {
  texts = ["a ", "b ", "<v>", "<", "é", "(", ")", "[", "]", "|", "...", each("\{[", "]}")]
  usage = tokens.map(token => texts[token]).join("")
  _ = grammar([usage]) catch e { expect e.offset <= usage.size }
}
