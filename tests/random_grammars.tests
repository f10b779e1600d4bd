// Tries every short line on random grammars.

import random
import /acg { Grammar }
import ./helpers { grammar, outcome }
import ./model { Model, Option, Rule, Shape }

// Some of these begin others, so that abbreviations often collide.
const keywords: List<Text> = ["st", "stop", "start", "add", "all", "--force"]
const others: List<Text> = ["s", "sta", "a", "ad", "--f", "7", "zz", `"add"`]

fn random_keyword(edit rng: random.Rng) -> Shape {
  :leaf(:keyword(keywords[rng.below(keywords.size)]))
}

fn random_shapes(edit rng: random.Rng, count: Int, depth: Int) -> List<Shape> {
  List.filled_by(count, _ => random_shape(edit rng, depth))
}

fn random_option(edit rng: random.Rng, depth: Int) -> Option {
  shape: Shape = match rng.below(3) {
    0 => random_keyword(edit rng)
    1 => :choice([random_keyword(edit rng), random_keyword(edit rng)])
    else => :sequence([random_keyword(edit rng), random_shape(edit rng, depth)])
  }

  Option { shape, is_repeatable: rng.below(4) == 0 }
}

fn random_shape(edit rng: random.Rng, depth: Int) -> Shape {
  match rng.below(if depth == 0 { 4 } else { 11 }) {
    0 | 1 | 2 => random_keyword(edit rng)
    3 => :leaf(if rng.below(2) == 0 { :text } else { :digit })
    4 => :sequence(random_shapes(edit rng, 2, depth - 1))
    5 => :choice(random_shapes(edit rng, 2, depth - 1))
    6 => :optional(random_shape(edit rng, depth - 1))
    7 => :repeat(random_shape(edit rng, depth - 1))
    8 => :repeat(:sequence([random_keyword(edit rng), random_options(edit rng, 0)]))
    else => random_options(edit rng, depth - 1)
  }
}

fn random_options(edit rng: random.Rng, depth: Int) -> Shape {
  :options(List.filled_by(2, _ => random_option(edit rng, depth)))
}

// Draws grammars until one compiles.
fn random_grammar(seed: Int) -> (Grammar, Model) {
  var rng = random.new(seed)
  for _ in 0..100 {
    rules = List.filled_by(1 + rng.below(3), _ => {
      Rule { shape: :sequence(random_shapes(edit rng, 2, 3)), is_destructive: rng.below(3) == 0 }
    })

    usages = rules.map(rule => "{if rule.is_destructive { "!" } else { "" }}{rule.shape.usage()}")
    compiled = grammar(usages.map(usage => usage[..])) catch _ { continue }
    return (compiled, Model.new(rules))
  }

  panic("a hundred grammars in a row were refused")
}

// Returns the lines of up to four words that haven't gone wrong, each with a space at its end.
fn open_lines(start: Model) -> List<(Text, Model)> {
  var lines: List<(Text, Model)> = [("", start)], at = 0
  while at < lines.size {
    (line, state) = copy lines[at]
    at += 1
    if state.word_count == 4 or lines.size > 200 { break }
    for word in keywords + others {
      next = state.after(word) catch _ { continue }
      lines.push(("{line}{word} ", next))
    }
  }

  lines
}

test "each line has one meaning, or one first mistake, and it's the model's" (seed: Int) {
  set_time_limit(120s)
  (compiled, start) = random_grammar(seed)
  for (line, state) in open_lines(start) {
    expect [outcome(compiled, line)] == state.outcomes()
    for word in keywords + others {
      _ = state.after(word) catch refusal {
        expect outcome(compiled, "{line}{word} zz") == refusal.outcome
      }
    }
  }
}

test "the completions are the model's, and each leads to a valid command" (seed: Int) {
  set_time_limit(120s)
  (compiled, start) = random_grammar(seed)
  for (line, state) in open_lines(start) {
    found = compiled.complete(line)
    offers = found.keywords + found.placeholders
    expect offers.sorted() == state.offers()
    expect compiled.complete("{line}st").keywords == found.keywords.filter(k => k.starts_with("st"))

    for offer in offers {
      word = model.example(offer)
      endings = state.after(word).ways.map(way => way.rest.shortest().join(" "))
      expect endings.any(ending => not outcome(compiled, "{line}{word} {ending}").contains(" at "))
    }
  }
}

test "any bytes get an answer, and a mistake points inside them" (seed: Int, bytes: List<u8>) {
  (compiled, _) = random_grammar(seed)
  line = concat([each("", "st ", "add \""), bytes])
  _ = compiled.parse(line) catch e { expect e.start <= e.end <= line.size }
  _ = compiled.complete(line) catch e { expect e.start <= e.end <= line.size }
  _ = compiled.help(line) catch e { expect e.start <= e.end <= line.size }
}

type Token = Int where 0 <= it < 12

test "any usage line is compiled, or refused at a place inside it" (tokens: List<Token>) {
  texts = ["a ", "b ", "<v>", "<", "é", "(", ")", "[", "]", "|", "...", each("\{[", "]}")]
  usage = tokens.map(token => texts[token]).join("")
  _ = grammar([usage]) catch e { expect e.offset <= usage.size }
}
