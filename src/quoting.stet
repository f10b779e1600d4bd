// Makes a name ready to put in the line. The modules that would read it decide if it needs quotes.

import ./graph { could_abbreviate }
import ./reading
import ./values
import ./words { Word }

// The keywords at one position. They're sorted, so that 100,000 names needn't each meet them all.
pub type Quoter { pub readonly keywords: List<Str> }
  claim @keywords.is_sorted()

pub fn Quoter.new(keywords: [Str]) -> Quoter {
  claim every keyword in keywords { result.keywords.has(keyword) }

  Quoter { keywords: keywords.sorted() }
}

// Returns a word that's read as this name, with no doubt. It's only in quotes if it has to be.
pub fn Quoter.word(self, name: Str) -> Word {
  claim result.text == name and result.flaw is none
  claim result.is_quoted or not words.has_lookalike(name)
  claim result.is_quoted
    or (not name.starts_with("-") and not name.starts_with("#") and every keyword in @keywords {
      keyword != name and not could_abbreviate(result, :keyword(keyword))
    })

  var word = Word { text: name, is_quoted: false, start: 0, end: 0 }

  // If the name is or begins any keyword, it's or begins the first that isn't before it.
  at = @keywords.partition_point(keyword => keyword < name)
  nearest = @keywords[at..].first_items(1)
  prove every index, keyword in @keywords {
    if keyword.starts_with(name) { at <= index and @keywords[at].starts_with(name) }
  }

  word.is_quoted = values.looks_like_option(word)
    or not words.can_be_bare(name)
    or reading.read(word, nearest, true) is not :value
  word
}
