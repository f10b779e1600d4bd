// Decides what a word means, given what can come at its position.

import ./words { Word }

// A doubtful word is a value too, but it could have been meant as an abbreviation.
pub type Reading = exact | value | doubtful | short_for(Str) | ambiguous | unknown

// A value wins over an abbreviation, so that a volume named `a` is never taken for `all`.
// `keywords` may have the same keyword more than once.
pub fn read(word: Word, keywords: [Str], fits_value: Bool) -> Reading {
  from keywords

  // A keyword in full always wins.
  claim (result is :exact) == (not word.is_quoted and keywords.has(word.text))
  claim (result is :value | :doubtful) == (fits_value and result is not :exact)

  claim if result is :value | :doubtful {
    (result is :doubtful)
      == (can_abbreviate(word) and any keyword in keywords { keyword.starts_with(word.text) })
  }

  // An abbreviation fits its keyword, and no other.
  claim if result is :short_for(keyword) {
    keywords.has(keyword)
      and keyword.starts_with(word.text)
      and keyword != word.text
      and every other in keywords { other == keyword or not other.starts_with(word.text) }
  }

  claim if result is :short_for(_) | :ambiguous { can_abbreviate(word) }

  // And it's only refused if it fits none, or two.
  claim if result is :unknown and can_abbreviate(word) {
    every keyword in keywords { not keyword.starts_with(word.text) }
  }

  claim if result is :ambiguous {
    any a in keywords {
      any b in keywords {
        a != b and a.starts_with(word.text) and b.starts_with(word.text)
      }
    }
  }

  if not word.is_quoted and keywords.has(word.text) { return :exact }

  begun = if can_abbreviate(word) {
    keywords.first_where(each => each.starts_with(word.text))
  } else {
    none
  }

  if fits_value {
    return if begun is none { :value } else { :doubtful }
  }

  keyword = begun else return :unknown
  if keywords.any(other => other != keyword and other.starts_with(word.text)) { return :ambiguous }
  :short_for(keyword)
}

// Dashes alone don't count, or a stray `-` could turn on `--force`. Nor does a word that ends in a
// digit, since `raid1` is another thing than `raid10`.
fn can_abbreviate(word: Word) -> Bool {
  claim result
    == (not word.is_quoted
      and (any byte in word.text.bytes { byte != '-' })
      and word.text.bytes.last() is not some('0'..='9'))

  not word.is_quoted
    and word.text.bytes.any(byte => byte != '-')
    and word.text.bytes.last() is not some('0'..='9')
}
