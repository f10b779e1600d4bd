// Tries every short line, and some long ones, on random grammars.

import random
import /acg { Grammar }
import /src/lists { Lists }
import /src/mistakes { Mistake }
import /src/completions { Completions }
import ./helpers { grammar, outcome }
import ./model { Leaf, Model, Name, Option, Refusal, Rule, Shape }
import ./model_readings { has_two_readings }

// Some of these begin others, so that abbreviations often collide.
const keywords: List<Text> = ["st", "stop", "start", "add", "all", "--force", "10", "10gb"]
const others: List<Text> = ["s", "sta", "a", "ad", "--f", "1", "7", "zz", `"add"`]

// These are only tried on the long lines, to save time.
const numbers: List<Text> = ["-8", "-7", "-2", "-1", "0", "3", "10g", "2K", "-2K", `"-3"`]
const typos: List<Text> = ["--", "STOP", "sotp", "strt", "al", "--froce", "adl", "é", `"sotp"`]

const pasted: List<Text> = ["–force", "'a", "a'", "st\u{a0}", `"“a"`, `‘a"`]

const odd_words: List<Text> =
  numbers + typos + pasted + [`""`, `"a \"b\""`, `a"d`, `"add"x`, "a\u{1b}", "a#", `"#a"`]

const slots: List<Leaf> = [:text, :text, :size, :range(0, 9), :range(-7, -2), :range(-1, 3)]

fn random_keyword(edit rng: random.Rng) -> Shape {
  :leaf(:keyword(keywords[rng.below(keywords.size)]))
}

fn random_shapes(edit rng: random.Rng, count: Int, depth: Int) -> List<Shape> {
  List.filled_by(count, _ => random_shape(edit rng, depth))
}

fn random_option(edit rng: random.Rng, depth: Int) -> Option {
  shape: Shape = match rng.below(3) {
    0 => random_keyword(edit rng)
    1 => :choice([random_keyword(edit rng), random_keyword(edit rng)])
    else => :sequence([random_keyword(edit rng), random_shape(edit rng, depth)])
  }

  Option { shape, is_repeatable: rng.below(4) == 0 }
}

fn random_shape(edit rng: random.Rng, depth: Int) -> Shape {
  match rng.below(if depth == 0 { 4 } else { 11 }) {
    0 | 1 | 2 => random_keyword(edit rng)
    3 => :leaf(slots[rng.below(slots.size)])
    4 => :sequence(random_shapes(edit rng, 2, depth - 1))
    5 => :choice(random_shapes(edit rng, 2, depth - 1))
    6 => :optional(random_shape(edit rng, depth - 1))
    7 => :repeat(random_shape(edit rng, depth - 1))
    8 => :repeat(:sequence([random_keyword(edit rng), random_options(edit rng, 0)]))
    else => random_options(edit rng, depth - 1)
  }
}

fn random_options(edit rng: random.Rng, depth: Int) -> Shape {
  :options(List.filled_by(2, _ => random_option(edit rng, depth)))
}

fn random_rules(edit rng: random.Rng, depth: Int) -> List<Rule> {
  List.filled_by(1 + rng.below(3), _ => Rule {
    shape: :sequence(random_shapes(edit rng, 2, depth)),
    is_destructive: rng.below(3) == 0,
  })
}

fn compile(rules: [Rule]) -> Grammar {
  usages = rules.map(rule => "{if rule.is_destructive { "!" } else { "" }}{rule.shape.usage()}")
  grammar(usages.map(usage => usage[..]))
}

// Returns a destructive and a harmless command that can both take a text where a keyword can come.
fn random_rivals(edit rng: random.Rng) -> List<Rule> {
  start = if rng.below(2) == 0 { random_keyword(edit rng) } else { random_options(edit rng, 0) }
  [true, false].map(is_destructive => {
    either: Shape = :choice([random_keyword(edit rng), :leaf(:text)])
    Rule { shape: :sequence([start, either, random_shape(edit rng, 1)]), is_destructive }
  })
}

// Draws grammars until one compiles.
fn random_grammar(seed: Int, has_rivals: Bool = false) -> (Grammar, Model) {
  var rng = random.new(seed)
  for _ in 0..100 {
    rules = if has_rivals { random_rivals(edit rng) } else { random_rules(edit rng, 3) }
    compiled = compile(rules) catch _ { continue }
    return (compiled, Model.new(rules))
  }

  panic("a hundred grammars in a row were refused")
}

// Among these are keywords, their beginnings, numbers, and names that need quotes anywhere.
const possible_names: List<Text> = [
  "add",
  "st",
  "sta",
  "a",
  "ad",
  "7",
  "1",
  "zz",
  "Zz",
  "z z",
  "--f",
  "",
  `a "b"`,
  "é",
  "al",
  "stp",
  "#a",
  "a#",
  "'zz",
  "a\u{a0}d",
  "a–",
]

// Has about half of the values come from one of three lists.
fn with_lists(shape: Shape, edit rng: random.Rng) -> Shape {
  match shape {
    :leaf(:keyword(_)) => shape
    :leaf(_) => if rng.below(5) < 2 { shape } else { :leaf(:listed(["p", "q", "r"][rng.below(3)])) }
    :sequence(parts) => :sequence(parts.map(part => with_lists(part, edit rng)))
    :choice(parts) => :choice(parts.map(part => with_lists(part, edit rng)))
    :optional(inner) => :optional(with_lists(inner, edit rng))
    :repeat(inner) => :repeat(with_lists(inner, edit rng))
    :options(all) =>
      :options(all.map(each => Option { ..each, shape: with_lists(each.shape, edit rng) }))
  }
}

// Returns three commands that stay rivals for two values, so that they're ruled out at different
// words.
fn random_long_rivals(edit rng: random.Rng) -> List<Rule> {
  List.filled_by(3, _ => {
    either: Shape = :choice([random_keyword(edit rng), :leaf(:text)])
    shape: Shape = :sequence([either, :leaf(:text), random_shape(edit rng, 2)])
    Rule { shape, is_destructive: rng.below(3) == 0 }
  })
}

// Draws grammars until one that has a list compiles. One list in three is empty.
fn random_grammar_with_lists(seed: Int) -> (Grammar, Model) {
  var rng = random.new(seed), names = List<Name>()
  for list in ["p", "q", "r"] {
    if rng.below(3) == 0 { continue }
    for text in possible_names {
      if rng.below(2) == 0 { names.push(Name { list, text }) }
    }
  }

  has_rivals = rng.below(2) == 0
  for _ in 0..1000 {
    drawn = if has_rivals { random_long_rivals(edit rng) } else { random_rules(edit rng, 3) }
    rules = drawn.map(rule => Rule { ..rule, shape: with_lists(rule.shape, edit rng) })
    compiled = compile(rules) catch _ { continue }
    if rules.any(rule => rule.shape.usage().has('@')) { return (compiled, Model.new(rules, names)) }
  }

  panic("a thousand grammars in a row were refused, or had no lists")
}

fn lists_of(state: Model) -> Lists {
  var lists = Lists.new()
  for name in state.names else [] { _ = lists.add(name.list, name.text) }
  lists
}

fn compare_compiling(rules: [Rule]) {
  wordless = rules.find_where(rule => rule.shape.shortest().is_empty())
  _ = compile(rules) catch e {
    if wordless is some(index) {
      expect e.definition == index and e.message == "a command has to have at least one word"
    } else if e.message == "a line could be read in two ways" {
      expect has_two_readings([rules[e.definition]])
    } else {
      other = rules.first_where(rule => e.message.ends_with("this and '{rule.shape.usage()}'"))
      expect other is some(rule) and has_two_readings([rule, rules[e.definition]])
    }

    return
  }

  expect wordless is none and not has_two_readings(rules)
}

test "a grammar is refused just when a command has no words, or a line has two readings" (
  seed: Int,
) {
  set_time_limit(120s)
  var rng = random.new(seed)
  for count in 0..30 { compare_compiling(random_rules(edit rng, 1 + count % 3)) }
}

// Returns a command that has one reading of each line, and may begin as others do.
fn random_sound_rule(edit rng: random.Rng, beginning: Shape) -> Rule {
  for _ in 0..1000 {
    rest = random_shapes(edit rng, 1 + rng.below(3), rng.below(3))
    shape: Shape = :sequence(if rng.below(4) == 0 { rest } else { [beginning] + rest })
    rule = Rule { shape, is_destructive: false }
    if not shape.shortest().is_empty() and not has_two_readings([rule]) { return rule }
  }

  panic("a thousand commands in a row were unsound")
}

fn refused_definition(rules: [Rule]) -> Size? {
  _ = compile(rules) catch e { return e.definition }
  none
}

test "a command is refused just when it shares a line with an earlier one, wherever that is" (
  seed: Int,
) {
  set_time_limit(120s)
  var rng = random.new(seed), rules = List<Rule>()
  beginning = random_shape(edit rng, 2)
  for _ in 0..12 {
    rule = random_sound_rule(edit rng, beginning)
    if rules.any(earlier => has_two_readings([earlier, rule])) {
      expect refused_definition(rules + [rule] + rules) == rules.size
    } else {
      rules.push(rule)
      expect refused_definition(rules) is none
    }
  }
}

// Returns the lines of up to four words that haven't gone wrong.
fn short_lines(start: Model) -> List<Model> {
  var lines: List<Model> = [start], at = 0
  while at < lines.size {
    state = copy lines[at]
    at += 1
    if state.word_count == 4 or lines.size > 200 { break }
    for word in keywords + others {
      next = state.after(word) catch _ { continue }
      lines.push(next)
    }
  }

  lines
}

// Returns the beginnings of one line of up to twelve words that hasn't gone wrong.
fn long_line(start: Model, edit rng: random.Rng) -> List<Model> {
  var lines: List<Model> = [start]
  for count in 0..12 {
    words = if rng.below(3) == 0 { keywords + others + odd_words } else { keywords + ["7"] }
    choices = words.filter_map(word => lines[count].after(word) catch _ { return none })
    lines.push(rng.choice(choices) else break)
  }

  lines
}

fn as_refusal(mistake: Mistake) -> Refusal {
  Mistake { problem, word, start, end, expected, suggestion, .. } = mistake
  Refusal { problem: problem.name, word, start, end, expected, suggestion }
}

fn parse_refusal(compiled: Grammar, line: Str, lists: Lists) -> Refusal? {
  _ = compiled.parse_with(line, lists) catch e { return as_refusal(e) }
  none
}

fn complete_refusal(compiled: Grammar, line: Str, lists: Lists) -> Refusal? {
  _ = compiled.complete_with(line, lists) catch e { return as_refusal(e) }
  none
}

fn help_refusal(compiled: Grammar, line: Str) -> Refusal? {
  _ = compiled.help(line) catch e { return as_refusal(e) }
  none
}

// Compares the line as it is, and with each of these words that would be wrong after it.
fn compare_parsing(compiled: Grammar, state: Model, words: [Text]) {
  lists = lists_of(state)
  for word in words {
    _ = state.after(word) catch refusal {
      expect parse_refusal(compiled, "{state.line}{state.gap()}{word} zz", lists) == refusal
    }
  }

  commands = state.commands() catch refusal {
    expect parse_refusal(compiled, "{state.line} ", lists) == refusal
    return
  }

  expect [outcome(compiled, "{state.line} ", lists)] == commands
}

fn compare_completions(compiled: Grammar, state: Model, partials: [Text]) {
  line = state.line + state.gap()
  lists = lists_of(state)
  for partial in partials {
    found = compiled.complete_with(line + partial, lists)
    expect found.keywords + found.placeholders == state.completions(partial)
    expect found.names == state.name_completions(partial)
    expect found.start == line.size
  }

  names = state.names else []
  examples = state.completions("").map(offer => model.example(offer, names))
  for word in examples + state.name_completions("") {
    endings = state.after(word).ways.filter_map(way => way.rest.ending(names)?.join(" "))
    expect endings.any(
      ending => not outcome(compiled, "{line}{word} {ending}", lists).contains(" at ")
    )
  }
}

test "each line has one meaning, or one first mistake, and it's the model's" (seed: Int) {
  set_time_limit(120s)
  (compiled, start) = random_grammar(seed)
  for state in short_lines(start) { compare_parsing(compiled, state, keywords + others) }
}

test "the completions are the model's, and each leads to a valid command" (seed: Int) {
  set_time_limit(120s)
  (compiled, start) = random_grammar(seed)
  for state in short_lines(start) { compare_completions(compiled, state, ["", "st"]) }
}

test "a doubtful word rules out what it does in the model, in parsing and completion" (seed: Int) {
  set_time_limit(120s)
  (compiled, start) = random_grammar(seed, has_rivals: true)
  for state in short_lines(start) {
    compare_completions(compiled, state, [""])
    compare_parsing(compiled, state, keywords + others)
  }
}

test "with lists, lines and completions are the model's" (seed: Int) {
  set_time_limit(120s)
  (compiled, start) = random_grammar_with_lists(seed)
  var rng = random.new(seed)
  for state in short_lines(start) {
    // Lines with two values are so many that only some are compared.
    if state.word_count > 1 and rng.below(4) > 0 { continue }
    compare_completions(compiled, state, ["", "a", "--f", `"z z"`])
    compare_parsing(compiled, state, keywords + others + typos)
  }
}

test "other lists never give an accepted line another meaning" (seed: Int) {
  set_time_limit(120s)
  (compiled, start) = random_grammar_with_lists(seed)
  var rng = random.new(seed), full = Lists.new()
  for list in ["p", "q", "r"] {
    for name in possible_names + keywords + others { _ = full.add(list, name) }
  }

  for state in short_lines(start) + long_line(start, edit rng) {
    meaning = outcome(compiled, state.line, lists_of(state))
    with_none = outcome(compiled, state.line)
    expect meaning.contains(" at ") or outcome(compiled, state.line, full) == meaning
    expect with_none.contains(" at ") or with_none == meaning
  }
}

test "long lines and odd words agree with the model too" (seed: Int) {
  set_time_limit(120s)
  (compiled, start) = each(random_grammar(seed), random_grammar_with_lists(seed))
  var rng = random.new(seed)
  for state in long_line(start, edit rng) {
    words = (keywords + others + odd_words).filter(_ => rng.below(3) == 0)
    compare_parsing(compiled, state, words)
    compare_completions(compiled, state, ["", "a", "add", "-", "-2", "2K", `"add"`])
    for word in words {
      next = state.after(word) catch refusal {
        line = "{state.line}{state.gap()}{word} z"
        expect complete_refusal(compiled, line, lists_of(state)) == refusal
        continue
      }

      compare_parsing(compiled, next, [])
    }
  }
}

test "help lists the model's commands, or has its first mistake" (seed: Int) {
  set_time_limit(120s)
  (compiled, start) = each(random_grammar(seed), random_grammar_with_lists(seed))
  var rng = random.new(seed)
  for state in long_line(start.for_help(), edit rng) {
    ids = Set.of(state.ways.map(way => way.id)).keys().sorted()
    expect compiled.help(state.line).map(definition => definition.id) == ids
    for word in keywords + others {
      _ = state.after(word) catch refusal {
        expect help_refusal(compiled, "{state.line}{state.gap()}{word} zz") == refusal
      }
    }
  }
}

test "a comment changes no command, mistake or help, and has no completions" (seed: Int) {
  set_time_limit(120s)
  (compiled, start) = each(random_grammar(seed), random_grammar_with_lists(seed))
  var rng = random.new(seed)
  lists = lists_of(start)
  notes = keywords + others + odd_words + ["", "#", `"`]
  for state in long_line(start, edit rng) {
    comment = "{state.gap()}#{notes[rng.below(notes.size)]} {notes[rng.below(notes.size)]}"
    line = state.line + comment
    expect outcome(compiled, line, lists) == outcome(compiled, state.line, lists)
    expect parse_refusal(compiled, line, lists) == parse_refusal(compiled, state.line, lists)
    expect compiled.help(line) == compiled.help(state.line)
    expect compiled.complete_with(line + "\r\n", lists)
      == Completions { start: line.size, keywords: [], placeholders: [], names: [] }

    at = line.size
    expect parse_refusal(compiled, line + "\nst", lists)
      == Refusal { problem: "bad_character", word: state.word_count, start: at, end: at + 3 }
    for word in keywords + others {
      _ = state.after(word) catch refusal {
        expect complete_refusal(compiled, "{state.line}{state.gap()}{word} #", lists) == refusal
      }
    }
  }
}

test "any bytes get an answer, and a mistake points inside them" (seed: Int, bytes: List<u8>) {
  (compiled, _) = random_grammar(seed)
  line = concat([each("", "st ", "add \"", "st #"), bytes])
  _ = compiled.parse(line) catch e { expect e.start <= e.end <= line.size }
  _ = compiled.complete(line) catch e { expect e.start <= e.end <= line.size }
  _ = compiled.help(line) catch e { expect e.start <= e.end <= line.size }
}

type Token = Int where 0 <= it < 12

test "any usage line is compiled, or refused at a place inside it" (tokens: List<Token>) {
  texts = ["a ", "b ", "<v>", "<", "é", "(", ")", "[", "]", "|", "...", each("\{[", "]}")]
  usage = tokens.map(token => texts[token]).join("")
  _ = grammar([usage]) catch e { expect e.offset <= usage.size }
}
