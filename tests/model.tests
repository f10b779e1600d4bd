// A slow, plain version of the library, written from the rules in README.md. It calls none of the
// library's code, and has no graph. It keeps a tree of what's left to type, and rewrites it by
// word.

pub type Leaf = keyword(Text) | text | digit
pub data Option { shape: Shape, is_repeatable: Bool, is_given: Bool = false }

pub type Shape =
  | leaf(Leaf)
  | sequence(List<Shape>)
  | choice(List<Shape>)
  | optional(Shape)
  | repeat(Shape)
  | options(List<Option>)

pub data Rule { shape: Shape, is_destructive: Bool }

pub fn Leaf.usage(self) -> Text {
  match self {
    :keyword(keyword) => keyword
    :text => "<t>"
    :digit => "<d:0..9>"
  }
}

pub fn Shape.usage(self) -> Text {
  match self {
    :leaf(leaf) => leaf.usage()
    :sequence(parts) => "({parts.map(part => part.usage()).join(" ")})"
    :choice(parts) => "({parts.map(part => part.usage()).join(" | ")})"
    :optional(inner) => "[{inner.usage()}]"
    :repeat(inner) => "({inner.usage()}...)"
    :options(all) => {
      usages =
        all.map(each => "[{each.shape.usage()}]{if each.is_repeatable { "..." } else { "" }}")
      "\{{usages.join(" ")}}"
    }
  }
}

// Returns the fewest words that fit the shape, with each keyword in full.
pub fn Shape.shortest(self) -> List<Text> {
  match self {
    :leaf(leaf) => [example(leaf.usage())]
    :sequence(parts) => parts.flat_map(part => part.shortest())
    :choice(parts) => parts.map(part => part.shortest()).sorted_by(words => words.size)[0]
    :repeat(inner) => inner.shortest()
    :optional(_) | :options(_) => []
  }
}

pub fn example(usage: Str) -> Text {
  if usage.starts_with("<") { "7" } else { usage }
}

// A word that a shape can begin with, and what's then left of it.
type Opening { leaf: Leaf, rest: Shape, is_repeat: Bool = false }

fn Opening.then(self, more: [Shape]) -> Opening {
  Opening { ..self, rest: :sequence([@rest] + more) }
}

fn Shape.openings(self) -> List<Opening> {
  var found = List<Opening>()
  match self {
    :leaf(leaf) => found.push(Opening { leaf, rest: :sequence([]) })
    :choice(parts) => found = parts.flat_map(part => part.openings())
    :optional(inner) => found = inner.openings()
    :repeat(inner) => found = inner.openings().map(each => each.then([:optional(self)]))
    :sequence(parts) => {
      for at, part in parts {
        found += part.openings().map(each => each.then(parts[at + 1..]))
        if not part.shortest().is_empty() { break }
      }
    }
    :options(all) => {
      for at, option in all {
        var after = copy all
        after[at].is_given = not option.is_repeatable
        found += option.shape.openings().map(each => {
          Opening { ..each.then([:options(after)]), is_repeat: option.is_given }
        })
      }
    }
  }

  found
}

// One way to have read the words so far.
pub data Way { id: Int, is_destructive: Bool, arguments: Text, rest: Shape }

pub data Model { ways: List<Way>, word_count: Int = 0, first_abbreviation: Int? = none }
pub data Refusal { outcome: Text }

pub fn Model.new(rules: [Rule]) -> Model {
  var ways = List<Way>()
  for id, rule in rules {
    ways.push(Way { id, is_destructive: rule.is_destructive, arguments: "", rest: rule.shape })
  }

  Model { ways }
}

// Returns the argument as `helpers.outcome` describes it, if the word is such a value.
fn Leaf.value(self, word: Str) -> Text? {
  bare = word.trim_chars("\"")
  match self {
    :text if not word.starts_with("-") => "t={bare}"
    :digit if bare.size == 1 and bare[0].is_digit() => "d=#{bare}"
    else => none
  }
}

pub fn Model.after(self, word: Str) -> Model {
  leaves = @ways.flat_map(way => way.rest.openings()).map(opening => opening.leaf)
  fitting = Set.of(leaves.filter(leaf => leaf is :keyword(full) and full.starts_with(word))).keys()
  var next = Model { ..self, ways: [], word_count: @word_count + 1 }
  var keyword: Leaf? = none
  if leaves.has(:keyword(word)) {
    keyword = :keyword(word)
  } else if leaves.all(leaf => leaf.value(word) is none) {
    if fitting.size > 1 { fail refusal("ambiguous", @word_count) }
    if fitting.is_empty() {
      fail refusal(if @offers().is_empty() { "extra_word" } else { "unknown_word" }, @word_count)
    }

    keyword = fitting[0]
    next.first_abbreviation = @first_abbreviation else @word_count
  }

  for way in @ways {
    for opening in way.rest.openings() {
      if opening.is_repeat or (keyword is some(wanted) and opening.leaf != wanted) { continue }
      argument = (keyword.map(leaf => leaf.usage()) else opening.leaf.value(word)) else continue
      next.ways.push_unique(Way {
        ..way,
        arguments: "{way.arguments} {argument}",
        rest: opening.rest,
      })
    }
  }

  if next.ways.is_empty() { fail refusal("repeated_option", @word_count) }
  if next.first_abbreviation is some(at) and next.ways.all(way => way.is_destructive) {
    fail refusal("not_spelled_out", at)
  }

  next
}

fn refusal(problem: Str, at: Int) -> Refusal { Refusal { outcome: "{problem} at {at}" } }

// Returns each different thing that the line could mean if it ended here.
pub fn Model.outcomes(self) -> List<Text> {
  endings = @ways.filter(way => way.rest.shortest().is_empty())
  if endings.is_empty() { return ["incomplete at {@word_count}"] }

  outcomes = endings.map(way => {
    if way.is_destructive and @first_abbreviation is some(at) { return "not_spelled_out at {at}" }
    "{way.id}:{way.arguments}"
  })

  Set.of(outcomes).keys()
}

// Returns the keywords and placeholders that can come next, sorted.
pub fn Model.offers(self) -> List<Text> {
  ways = @ways.filter(way => not way.is_destructive or @first_abbreviation is none)
  openings = ways.flat_map(way => way.rest.openings()).filter(opening => not opening.is_repeat)
  Set.of(openings.map(opening => opening.leaf.usage())).keys().sorted()
}
