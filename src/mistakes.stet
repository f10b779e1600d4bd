// Says which word of a line went wrong, and why.

import ./graph { Label }
import ./words { Flaw, Word }

pub type Problem =
  | unknown_word     // It's none of the keywords or values that can come there.
  | ambiguous        // It's short for several keywords, which are in `expected`.
  | repeated_option  // That option was already given, perhaps as another of its choices.
  | not_spelled_out  // It is, or could be, an abbreviation, and the command is destructive.
  | extra_word       // The command was already over.
  | incomplete       // The line ended too soon, or was blank.
  | bad_quotes       // A quote isn't closed, or doesn't surround a whole word.
  | bad_character    // The word has a control character or an unquoted look-alike, or isn't UTF-8.
  | unknown_name     // It isn't in the list that it has to come from.

// Why a line was refused. `word` counts from 0, and `start` and `end` are that word's byte offsets
// in the line. If the line is incomplete, they're of an empty word just after its last one.
// `expected` has the keywords and placeholders that could have come there.
pub data Mistake {
  problem: Problem,
  word: Size,
  start: Size,
  end: Size,
  expected: List<Text>,
  suggestion: Text? = none,  // The keyword or name that was probably meant, ready to type.
  message: Text,
}

pub spec fn Mistake.points_to(self, index: Int, word: Word) -> Bool {
  @word == index and @start == word.start and @end == word.end
}

// The word can't be read at all at its position.
pub spec fn Mistake.refuses(self, index: Int, word: Word) -> Bool {
  @points_to(index, word) and @problem is not :not_spelled_out | :unknown_name | :incomplete
}

pub fn flawed(index: Size, word: Word, flaw: Flaw) -> Mistake {
  match flaw {
    :open_quote => new(:bad_quotes, index, word, [], "the quote isn't closed")
    :stray_quote => new(:bad_quotes, index, word, [], "quotes have to surround a whole word")
    :unprintable => new(:bad_character, index, word, [], "the word has an unprintable character")
    :lookalike(char) => {
      number = Int(char).hex(4).upper_ascii()
      message =
        "the word has the look-alike character U+{number}, so retype it or put it in double quotes"
      new(:bad_character, index, word, [], message)
    }
  }
}

pub fn unexpected(index: Size, word: Word, expected: [Text], suggestion: Str?) -> Mistake {
  message = if suggestion is some(keyword) {
    "unknown word '{word.spelling()}': did you mean '{keyword}'?"
  } else if expected.is_empty() {
    "unexpected '{word.spelling()}' after the command's end"
  } else {
    "expected {either(expected)}, not '{word.spelling()}'"
  }

  problem: Problem = if expected.is_empty() { :extra_word } else { :unknown_word }
  Mistake { ..new(problem, index, word, expected, message), suggestion }
}

pub fn ambiguous(index: Size, word: Word, keywords: [Str]) -> Mistake {
  fitting = begun_by(word, keywords)
  new(:ambiguous, index, word, fitting, "'{word.spelling()}' could be {either(fitting)}")
}

pub fn repeated_option(index: Size, word: Word, expected: [Text]) -> Mistake {
  message = "'{word.spelling()}' repeats or contradicts an earlier option"
  new(:repeated_option, index, word, expected, message)
}

// `keywords` are all of those at the word's position.
pub fn not_spelled_out(index: Size, word: Word, keywords: [Str], is_doubtful: Bool) -> Mistake {
  fitting = begun_by(word, keywords)
  in_full = either(fitting.map(keyword => "'{keyword}'"))
  var message =
    "this command is destructive, so '{word.spelling()}' has to be spelled out as {in_full}"
  if is_doubtful { message += ", or put in quotes" }

  suggestion = if fitting is [only] { only } else { none }
  Mistake { ..new(:not_spelled_out, index, word, fitting, message), suggestion }
}

// `labels` are the values that the word was read as, whose lists don't have it.
pub fn unknown_name(index: Size, word: Word, labels: [Label], suggestion: Text?) -> Mistake {
  lists = once_each(labels.filter_map(label => label.list()))
  var message = "'{word.spelling()}' is not in {either(lists)}"
  if suggestion is some(meant) { message += ": did you mean '{meant}'?" }

  expected = once_each(labels.map(label => label.usage()))
  Mistake { ..new(:unknown_name, index, word, expected, message), suggestion }
}

pub fn incomplete(index: Size, at: Size, expected: [Text]) -> Mistake {
  message = "expected {either(expected)}"
  Mistake { problem: :incomplete, word: index, start: at, end: at, expected, message }
}

fn new(problem: Problem, index: Size, word: Word, expected: [Text], message: Str) -> Mistake {
  Mistake { problem, word: index, start: word.start, end: word.end, expected, message }
}

// Returns the keywords that the word begins, in order and once each.
fn begun_by(word: Word, keywords: [Str]) -> List<Text> {
  once_each(keywords.filter(keyword => keyword.starts_with(word.text)))
}

// Returns the texts in order, without repeats.
fn once_each(texts: [Str]) -> List<Text> {
  var sorted = texts.map(text => Text(text))
  sorted.sort()
  sorted.dedup()
  sorted
}

// Returns "a", "a or b", "a, b or c" and so on.
fn either(choices: [Text]) -> Text {
  last = choices.last() else return "nothing"
  if choices.size == 1 { return last }
  "{choices[..choices.size - 1].join(", ")} or {last}"
}
