// Makes a name ready to put in the line.

import ./reading
import ./words { Word }

// The keywords at one position. They're sorted, so that 100,000 names needn't each meet them all.
pub type Quoter { keywords: List<Str> }

pub fn Quoter.new(keywords: [Str]) -> Quoter { Quoter { keywords: keywords.sorted() } }

// Returns a word that's read as this name, with no doubt. It's only in quotes if it has to be.
pub fn Quoter.word(self, name: Str) -> Word {
  var word = Word { text: name, is_quoted: false, start: 0, end: 0 }

  // If the name is or begins any keyword, it's or begins the first that isn't before it.
  nearest = @keywords[@keywords.partition_point(keyword => keyword < name)..].first_items(1)
  word.is_quoted = name.is_empty()
    or name.has(' ')
    or name.has('"')
    or name.starts_with("-")
    or reading.read(word, nearest, true) is not :value
  word
}
