// Draws random grammars, lists and lines, for random_grammars.tests.

import random
import /acg { Grammar }
import ./helpers { grammar }
import ./model { Leaf, Model, Name, Option, Rule, Shape }
import ./model_readings { has_two_readings }

// Some of these begin others, so that abbreviations often collide.
pub const keywords: List<Text> = ["st", "stop", "start", "add", "all", "--force", "10", "10gb"]
pub const others: List<Text> = ["s", "sta", "a", "ad", "--f", "1", "7", "zz", `"add"`]

// These are only tried on the long lines, to save time.
const numbers: List<Text> = ["-8", "-7", "-2", "-1", "0", "3", "10g", "2K", "-2K", `"-3"`]
pub const typos: List<Text> = ["--", "STOP", "sotp", "strt", "al", "--froce", "adl", "é", `"sotp"`]

const pasted: List<Text> = ["–force", "'a", "a'", "st\u{a0}", `"“a"`, `‘a"`]

pub const odd_words: List<Text> =
  numbers + typos + pasted + [`""`, `"a \"b\""`, `a"d`, `"add"x`, "a\u{1b}", "a#", `"#a"`]

// Among these are keywords, their beginnings, numbers, and names that need quotes anywhere.
pub const possible_names: List<Text> = [
  "add",
  "st",
  "sta",
  "a",
  "ad",
  "7",
  "1",
  "zz",
  "Zz",
  "z z",
  "--f",
  "",
  `a "b"`,
  "é",
  "al",
  "stp",
  "#a",
  "a#",
  "'zz",
  "a\u{a0}d",
  "a–",
]

const slots: List<Leaf> = [:text, :text, :size, :range(0, 9), :range(-7, -2), :range(-1, 3)]

fn random_keyword(edit rng: random.Rng) -> Shape {
  :leaf(:keyword(keywords[rng.below(keywords.size)]))
}

fn random_shapes(edit rng: random.Rng, count: Int, depth: Int) -> List<Shape> {
  List.filled_by(count, _ => random_shape(edit rng, depth))
}

fn random_option(edit rng: random.Rng, depth: Int) -> Option {
  shape: Shape = match rng.below(3) {
    0 => random_keyword(edit rng)
    1 => :choice([random_keyword(edit rng), random_keyword(edit rng)])
    else => :sequence([random_keyword(edit rng), random_shape(edit rng, depth)])
  }

  Option { shape, is_repeatable: rng.below(4) == 0 }
}

pub fn random_shape(edit rng: random.Rng, depth: Int) -> Shape {
  match rng.below(if depth == 0 { 4 } else { 11 }) {
    0 | 1 | 2 => random_keyword(edit rng)
    3 => :leaf(slots[rng.below(slots.size)])
    4 => :sequence(random_shapes(edit rng, 2, depth - 1))
    5 => :choice(random_shapes(edit rng, 2, depth - 1))
    6 => :optional(random_shape(edit rng, depth - 1))
    7 => :repeat(random_shape(edit rng, depth - 1))
    8 => :repeat(:sequence([random_keyword(edit rng), random_options(edit rng, 0)]))
    else => random_options(edit rng, depth - 1)
  }
}

fn random_options(edit rng: random.Rng, depth: Int) -> Shape {
  :options(List.filled_by(2, _ => random_option(edit rng, depth)))
}

pub fn random_rules(edit rng: random.Rng, depth: Int) -> List<Rule> {
  List.filled_by(1 + rng.below(3), _ => Rule {
    shape: :sequence(random_shapes(edit rng, 2, depth)),
    is_destructive: rng.below(3) == 0,
  })
}

pub fn compile(rules: [Rule]) -> Grammar {
  usages = rules.map(rule => "{if rule.is_destructive { "!" } else { "" }}{rule.shape.usage()}")
  grammar(usages.map(usage => usage[..]))
}

// Returns a destructive and a harmless command that can both take a text where a keyword can come.
fn random_rivals(edit rng: random.Rng) -> List<Rule> {
  start = if rng.below(2) == 0 { random_keyword(edit rng) } else { random_options(edit rng, 0) }
  [true, false].map(is_destructive => {
    either: Shape = :choice([random_keyword(edit rng), :leaf(:text)])
    Rule { shape: :sequence([start, either, random_shape(edit rng, 1)]), is_destructive }
  })
}

// Returns a command that has one reading of each line, and may begin as others do.
pub fn random_sound_rule(edit rng: random.Rng, beginning: Shape) -> Rule {
  for _ in 0..1000 {
    rest = random_shapes(edit rng, 1 + rng.below(3), rng.below(3))
    shape: Shape = :sequence(if rng.below(4) == 0 { rest } else { [beginning] + rest })
    rule = Rule { shape, is_destructive: false }
    if not shape.shortest().is_empty() and not has_two_readings([rule]) { return rule }
  }

  panic("a thousand commands in a row were unsound")
}

// Draws grammars until one compiles.
pub fn random_grammar(seed: Int, has_rivals: Bool = false) -> (Grammar, Model) {
  var rng = random.new(seed)
  for _ in 0..100 {
    rules = if has_rivals { random_rivals(edit rng) } else { random_rules(edit rng, 3) }
    compiled = compile(rules) catch _ { continue }
    return (compiled, Model.new(rules))
  }

  panic("a hundred grammars in a row were refused")
}

// Has about half of the values come from one of three lists.
fn with_lists(shape: Shape, edit rng: random.Rng) -> Shape {
  match shape {
    :leaf(:keyword(_)) => shape
    :leaf(_) => if rng.below(5) < 2 { shape } else { :leaf(:listed(["p", "q", "r"][rng.below(3)])) }
    :sequence(parts) => :sequence(parts.map(part => with_lists(part, edit rng)))
    :choice(parts) => :choice(parts.map(part => with_lists(part, edit rng)))
    :optional(inner) => :optional(with_lists(inner, edit rng))
    :repeat(inner) => :repeat(with_lists(inner, edit rng))
    :options(all) =>
      :options(all.map(each => Option { ..each, shape: with_lists(each.shape, edit rng) }))
  }
}

// Returns three commands that stay rivals for two values, so that they're ruled out at different
// words.
fn random_long_rivals(edit rng: random.Rng) -> List<Rule> {
  List.filled_by(3, _ => {
    either: Shape = :choice([random_keyword(edit rng), :leaf(:text)])
    shape: Shape = :sequence([either, :leaf(:text), random_shape(edit rng, 2)])
    Rule { shape, is_destructive: rng.below(3) == 0 }
  })
}

// Draws grammars until one that has a list compiles. One list in three is empty.
pub fn random_grammar_with_lists(seed: Int) -> (Grammar, Model) {
  var rng = random.new(seed), names = List<Name>()
  for list in ["p", "q", "r"] {
    if rng.below(3) == 0 { continue }
    for text in possible_names {
      if rng.below(2) == 0 { names.push(Name { list, text }) }
    }
  }

  has_rivals = rng.below(2) == 0
  for _ in 0..1000 {
    drawn = if has_rivals { random_long_rivals(edit rng) } else { random_rules(edit rng, 3) }
    rules = drawn.map(rule => Rule { ..rule, shape: with_lists(rule.shape, edit rng) })
    compiled = compile(rules) catch _ { continue }
    if rules.any(rule => rule.shape.usage().has('@')) { return (compiled, Model.new(rules, names)) }
  }

  panic("a thousand grammars in a row were refused, or had no lists")
}

// Returns the lines of up to four words that haven't gone wrong.
pub fn short_lines(start: Model) -> List<Model> {
  var lines: List<Model> = [start], at = 0
  while at < lines.size {
    state = copy lines[at]
    at += 1
    if state.word_count == 4 or lines.size > 200 { break }
    for word in keywords + others {
      next = state.after(word) catch _ { continue }
      lines.push(next)
    }
  }

  lines
}

// Returns the beginnings of one line of up to twelve words that hasn't gone wrong.
pub fn long_line(start: Model, edit rng: random.Rng) -> List<Model> {
  var lines: List<Model> = [start]
  for count in 0..12 {
    words = if rng.below(3) == 0 { keywords + others + odd_words } else { keywords + ["7"] }
    choices = words.filter_map(word => lines[count].after(word) catch _ { return none })
    lines.push(rng.choice(choices) else break)
  }

  lines
}
