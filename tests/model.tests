// A slow, plain version of the library, written from the rules in README.md. It calls none of the
// library's code, and has no graph. It keeps a tree of what's left to type, and rewrites it by
// word.

pub type Leaf = keyword(Text) | text | listed(Text) | range(Int, Int) | size
pub data Option { shape: Shape, is_repeatable: Bool, is_given: Bool = false }

pub type Shape =
  | leaf(Leaf)
  | sequence(List<Shape>)
  | choice(List<Shape>)
  | optional(Shape)
  | repeat(Shape)
  | options(List<Option>)

pub data Rule { shape: Shape, is_destructive: Bool }

pub fn Leaf.usage(self) -> Text {
  match self {
    :keyword(keyword) => keyword
    :text => "<t>"
    :listed(list) => "<t:@{list}>"
    :range(low, high) => "<n:{low}..{high}>"
    :size => "<s:size>"
  }
}

pub fn Shape.usage(self) -> Text {
  match self {
    :leaf(leaf) => leaf.usage()
    :sequence(parts) => "({parts.map(part => part.usage()).join(" ")})"
    :choice(parts) => "({parts.map(part => part.usage()).join(" | ")})"
    :optional(inner) => "[{inner.usage()}]"
    :repeat(inner) => "({inner.usage()}...)"
    :options(all) => {
      usages =
        all.map(each => "[{each.shape.usage()}]{if each.is_repeatable { "..." } else { "" }}")
      "\{{usages.join(" ")}}"
    }
  }
}

// Returns the fewest words that fit the shape, with each keyword in full.
pub fn Shape.shortest(self) -> List<Text> {
  match self {
    :leaf(leaf) => [example(leaf.usage())]
    :sequence(parts) => parts.flat_map(part => part.shortest())
    :choice(parts) => parts.map(part => part.shortest()).sorted_by(words => words.size)[0]
    :repeat(inner) => inner.shortest()
    :optional(_) | :options(_) => []
  }
}

pub data Name { list: Text, text: Text }

fn names_in(list: Str, names: [Name]) -> List<Text> {
  names.filter(name => name.list == list).map(name => name.text)
}

// Returns some words that fit the shape with these names, if any do.
pub fn Shape.ending(self, names: [Name]) -> List<Text>? {
  match self {
    :leaf(:listed(list)) => [in_quotes(try names_in(list, names).first())]
    :leaf(_) | :optional(_) | :options(_) => @shortest()
    :choice(parts) => parts.filter_map(part => part.ending(names)).first()
    :repeat(inner) => inner.ending(names)
    :sequence(parts) => {
      var words = List<Text>()
      for part in parts { words += try part.ending(names) }
      words
    }
  }
}

// Returns a word that fits a keyword or a placeholder.
pub fn example(usage: Str, names: [Name] = []) -> Text {
  if usage.strip_prefix("<t:@") is some(list)
      and names_in(list.trim_suffix(">"), names).first() is some(name) {
    return in_quotes(name)
  }

  if usage.strip_prefix("<n:") is some(range) { return range.cut('.').0 }
  if usage.starts_with("<") { "7" } else { usage }
}

// A word that a shape can begin with, and what's then left of it.
pub data Opening { leaf: Leaf, rest: List<Shape> = [], is_repeat: Bool = false }

fn Opening.then(self, more: [Shape]) -> Opening { Opening { ..self, rest: @rest + more } }

pub fn Shape.openings(self) -> List<Opening> {
  var found = List<Opening>()
  match self {
    :leaf(leaf) => found.push(Opening { leaf })
    :choice(parts) => found = parts.flat_map(part => part.openings())
    :optional(inner) => found = inner.openings()
    :repeat(inner) => found = inner.openings().map(each => each.then([:optional(self)]))
    :sequence(parts) => {
      for at, part in parts {
        found += part.openings().map(each => each.then(parts[at + 1..]))
        if not part.shortest().is_empty() { break }
      }
    }
    :options(all) => {
      for at, option in all {
        var after = copy all
        after[at].is_given = not option.is_repeatable
        found += option.shape.openings().map(each => {
          Opening { ..each.then([:options(after)]), is_repeat: option.is_given }
        })
      }
    }
  }

  found
}

// One way to have read the words so far.
pub data Way {
  id: Int,
  is_destructive: Bool,
  arguments: Text,
  rest: Shape,
  first_missing: Missing? = none,
}

// A word that wasn't in its list, and what else could have come there.
pub data Missing { list: Text, word: Text, refusal: Refusal, openings: List<Opening> }

// What the library's Mistake should have, apart from its message.
pub data Refusal {
  problem: Text,
  word: Int,
  start: Int,
  end: Int,
  expected: List<Text> = [],
  suggestion: Text? = none,
}

pub data Model {
  ways: List<Way>,
  names: List<Name>?,  // Help has none, and takes any.
  line: Text = "",     // It stops at the last word's end.
  word_count: Int = 0,
  first_short_word: Refusal? = none,  // How a destructive command would be refused.
}

pub fn Model.new(rules: [Rule], names: [Name] = []) -> Model {
  var ways = List<Way>()
  for id, rule in rules {
    ways.push(Way { id, is_destructive: rule.is_destructive, arguments: "", rest: rule.shape })
  }

  Model { ways, names: copy names }
}

// Help reads a line as if no command were destructive, and a name were plain text.
pub fn Model.for_help(self) -> Model {
  Model { ..self, ways: @ways.map(way => Way { ..way, is_destructive: false }), names: none }
}

// Returns the blanks that go before the next word. They vary, so that offsets do.
pub fn Model.gap(self) -> Text {
  ["", " ", "\t", "  "][if @line.is_empty() { 0 } else { 1 + @word_count % 3 }]
}

fn is_quoted(word: Str) -> Bool {
  word.size > 1 and word.starts_with(`"`) and word.ends_with(`"`)
}

fn unquoted(word: Str) -> Text {
  if is_quoted(word) { word[1..word.size - 1].replace(`\"`, `"`) } else { word }
}

fn in_quotes(name: Str) -> Text { `"` + name.replace(`"`, `\"`) + `"` }

// Returns the name as it has to be typed where these can come.
fn ready_to_type(name: Str, openings: [Opening]) -> Text {
  leaves = openings.map(opening => opening.leaf)
  is_odd = name == "" or name.has(' ') or name.has('"') or name[0] is '-' | '#'
  is_like_keyword = leaves.has(:keyword(name)) or not longer_keywords(name, leaves).is_empty()
  if is_odd or is_like_keyword or looks_pasted(name) { in_quotes(name) } else { name }
}

fn flaw(word: Str) -> Text? {
  if word.bytes.any(byte => byte < ' ') { return "bad_character" }
  if is_quoted(word) { return none }
  if word.has('"') { return "bad_quotes" }
  if looks_pasted(word) { "bad_character" } else { none }
}

const odd_spaces = "\u{a0}\u{1680}\u{2028}\u{2029}\u{202f}\u{205f}\u{3000}\u{feff}"
  + "\u{2000}\u{2001}\u{2002}\u{2003}\u{2004}\u{2005}\u{2006}\u{2007}\u{2008}\u{2009}\u{200a}\u{200b}"

const odd_starts = "'\u{2212}\u{2010}\u{2011}\u{2012}\u{2013}\u{2014}\u{2015}"
  + "\u{2018}\u{2019}\u{201a}\u{201b}\u{201c}\u{201d}\u{201e}\u{201f}"

pub fn looks_pasted(word: Str) -> Bool {
  word.chars.any(char => odd_spaces.contains("{char}"))
    or (word != "" and odd_starts.contains(word.first_chars(1)))
}

// Returns the argument as `helpers.outcome` describes it, if the word is such a value.
fn Leaf.value(self, word: Str) -> Text? {
  bare = unquoted(word)
  match self {
    :text | :listed(_) if not word.starts_with("-") => "t={bare}"
    :range(low, high) if bare.to_int() is some(n) and low <= n <= high => "n=#{n}"
    :size if size_in_bytes(bare) is some(n) => "s=#{n}"
    else => none
  }
}

fn size_in_bytes(word: Str) -> Int? {
  for power, unit in ["", "K", "M", "G", "T", "P", "E"] {
    if word.upper_ascii().strip_suffix(unit)?.parse_digits(10) is some(n) {
      return n << (10 * power)
    }
  }

  none
}

pub fn Model.after(self, word: Str) -> Model {
  if flaw(word) is some(problem) { fail @refusal(problem, word) }

  openings = @openings()
  leaves = openings.map(opening => opening.leaf)
  var next = Model { ..self, ways: [], line: @line + @gap() + word, word_count: @word_count + 1 }
  var keyword: Leaf? = none
  if leaves.has(:keyword(word)) {
    keyword = :keyword(word)
  } else {
    if leaves.all(leaf => leaf.value(word) is none) {
      keyword = :keyword(@lengthened(word, leaves))
    }

    // It's abbreviated or doubtful if it could be short for anything.
    expected = longer_keywords(word, leaves)
    if @first_short_word is none and not expected.is_empty() {
      suggestion = if expected is [only] { only } else { none }
      next.first_short_word = Refusal { ..@refusal("not_spelled_out", word), expected, suggestion }
    }
  }

  for way in @ways {
    for opening in way.rest.openings() {
      if opening.is_repeat or (keyword is some(wanted) and opening.leaf != wanted) { continue }
      argument = (keyword.map(leaf => leaf.usage()) else opening.leaf.value(word)) else continue
      var first_missing = copy way.first_missing
      if first_missing is none and opening.leaf is :listed(list) and @lacks(list, unquoted(word)) {
        first_missing = Missing { list, word, refusal: @refusal("unknown_name", word), openings }
      }

      next.ways.push_unique(Way {
        ..way,
        arguments: "{way.arguments} {argument}",
        rest: :sequence(opening.rest),
        first_missing,
      })
    }
  }

  if next.ways.is_empty() {
    fail Refusal { ..@refusal("repeated_option", word), expected: @expected() }
  }

  next.refuse_if_ruled_out(next.ways)
  next
}

fn Model.openings(self) -> List<Opening> { @ways.flat_map(way => way.rest.openings()) }

fn Model.lacks(self, list: Str, text: Str) -> Bool {
  @names is some(names) and not names.has(Name { list, text })
}

// Returns the first refusal that has ruled the way out. Of two at one word, that's the spelling's.
fn Model.ruling(self, way: Way) -> Refusal? {
  short = if way.is_destructive { @first_short_word } else { none }
  missing = way.first_missing else return short
  if short is some(refusal) and refusal.word <= missing.refusal.word {
    refusal
  } else {
    missing.refusal
  }
}

fn Model.refuse_if_ruled_out(self, ways: [Way]) {
  if ways.any(way => @ruling(way) is none) { return }

  for at in reverse 0..@word_count {
    reported = ways.filter(way => @ruling(way)?.word == at)
    for way in reported {
      if @ruling(way) is some(refusal) and refusal.problem == "not_spelled_out" { fail refusal }
    }

    missing = reported.filter_map(way => way.first_missing)
    first = missing.first() else continue
    keywords: List<Text> = if is_quoted(first.word) { [] } else { usable_keywords(first.openings) }
    names = missing.flat_map(each => names_in(each.list, @names else [])).sorted()
    suggestion = nearest(unquoted(first.word), keywords + names).map(text => {
      if keywords.has(text) { text } else { ready_to_type(text, first.openings) }
    })

    fail Refusal {
      ..first.refusal,
      expected: usages(missing.map(each => :listed(each.list))),
      suggestion,
    }
  }
}

// Returns the keywords that the word could be short for.
fn longer_keywords(word: Str, leaves: [Leaf]) -> List<Text> {
  if word.trim_chars("-").is_empty() or "0123456789".contains(word.last_bytes(1)) { return [] }
  usages(leaves.filter(leaf => leaf is :keyword(full) and full.starts_with(word)))
}

// Returns the one keyword that the word is short for.
fn Model.lengthened(self, word: Str, leaves: [Leaf]) -> Text {
  fitting = longer_keywords(word, leaves)
  if fitting.is_empty() {
    expected = @expected()
    refusal = @refusal(if expected.is_empty() { "extra_word" } else { "unknown_word" }, word)
    suggestion = nearest(unquoted(word), usable_keywords(@openings()))
    fail Refusal { ..refusal, expected, suggestion }
  }

  if fitting.size > 1 {
    fail Refusal { ..@refusal("ambiguous", word), expected: fitting }
  }

  fitting[0]
}

fn Model.refusal(self, problem: Str, word: Str) -> Refusal {
  start = @line.size + @gap().size
  Refusal { problem, word: @word_count, start, end: start + word.size }
}

// Returns each different thing that the line could mean if it ended here.
pub fn Model.commands(self) -> List<Text> {
  endings = @ways.filter(way => way.rest.shortest().is_empty())
  if endings.is_empty() {
    end = @line.size
    fail Refusal {
      problem: "incomplete",
      word: @word_count,
      start: end,
      end,
      expected: @expected(),
    }
  }

  @refuse_if_ruled_out(endings)

  Set.of(endings.map(way => "{way.id}:{way.arguments}")).keys()
}

// Returns the openings of the ways that aren't ruled out.
fn Model.live_openings(self) -> List<Opening> {
  ways = @ways.filter(way => @ruling(way) is none)
  ways.flat_map(way => way.rest.openings()).filter(opening => not opening.is_repeat)
}

fn usable_keywords(openings: [Opening]) -> List<Text> {
  usages(
    openings.filter(each => not each.is_repeat and each.leaf is :keyword(_)).map(each => each.leaf)
  )
}

fn usages(leaves: [Leaf]) -> List<Text> { Set.of(leaves.map(leaf => leaf.usage())).keys().sorted() }

// Returns the keywords and then the placeholders that could replace a word that's being typed.
pub fn Model.completions(self, partial: Str) -> List<Text> {
  leaves = @finishable_leaves()
  keywords = leaves.filter(leaf => leaf is :keyword(full) and full.starts_with(partial))
  slots = leaves.filter(leaf => match leaf {
    :keyword(_) => false
    _ if partial == "" => true
    :listed(list) if @lacks(list, unquoted(partial)) => false
    else => leaf.value(partial) is not none
  })

  usages(keywords) + usages(slots)
}

// Returns the names that could replace it.
pub fn Model.name_completions(self, partial: Str) -> List<Text> {
  leaves = @finishable_leaves()
  names = (@names else []).filter(name => {
    leaves.has(:listed(name.list)) and name.text.starts_with(unquoted(partial))
  })

  Set.of(names.map(name => name.text)).keys().sorted().map(name => ready_to_type(name, @openings()))
}

fn Model.finishable_leaves(self) -> List<Leaf> {
  @live_openings().filter_map(each => {
    _ = try Shape.sequence([Shape.leaf(each.leaf)] + each.rest).ending(@names else [])
    each.leaf
  })
}

fn Model.expected(self) -> List<Text> {
  leaves = @live_openings().map(opening => opening.leaf)
  usages(leaves.filter(leaf => leaf is :keyword(_)))
    + usages(leaves.filter(leaf => leaf is not :keyword(_)))
}

// A tie goes to the first of the candidates.
fn nearest(word: Str, candidates: [Text]) -> Text? {
  for edits in 0..=3 {
    for text in candidates {
      if edits <= (text.size + 1) / 3 and is_within(word.lower_ascii(), text.lower_ascii(), edits) {
        return text
      }
    }
  }

  none
}

// Returns true if that many insertions, deletions, replacements and swaps turn `a` into `b`.
fn is_within(a: [u8], b: [u8], edits: Int) -> Bool {
  if a.is_empty() or b.is_empty() { return a.size + b.size <= edits }
  if a[0] == b[0] { return is_within(a[1..], b[1..], edits) }
  if edits == 0 { return false }

  is_swap = a.size > 1 and b.size > 1 and a[0] == b[1] and a[1] == b[0]
  (is_swap and is_within(a[2..], b[2..], edits - 1))
    or is_within(a[1..], b, edits - 1)
    or is_within(a, b[1..], edits - 1)
    or is_within(a[1..], b[1..], edits - 1)
}
