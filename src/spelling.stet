// Finds the keyword or name that a mistyped word was probably meant to be.

pub data Match { edits: Int, text: Str }

// Returns the candidate that the fewest edits would make of the word, or the first in order of
// those. Case is ignored. A candidate is only close enough if about two thirds of it is right.
pub fn closest(word: Str, candidates: [Str]) -> Match? {
  from candidates

  typed = word.lower_ascii()
  var best: Match? = none
  for text in candidates {
    limit = min((text.size + 1) / 3, best?.edits else text.size)

    // This also keeps a huge word from costing much time.
    if (typed.size - text.size).abs() > limit { continue }
    edits = distance(typed, text.lower_ascii())
    if edits > limit or (best is some(other) and edits == other.edits and other.text < text) {
      continue
    }

    best = Match { edits, text }
  }

  best
}

// Counts the insertions, deletions, replacements and swaps of neighbors that turn `a` into `b`,
// with no byte edited twice. Each row has the distances from a prefix of `a` to each prefix of `b`.
fn distance(a: [u8], b: [u8]) -> Int {
  var two_above = List.filled(b.size + 1, 0), above = List.filled_by(b.size + 1, j => Int(j))
  for i, byte in a {
    var row = List.filled(b.size + 1, i + 1)
    for j, other in b {
      var best = min(above[j + 1], row[j]) + 1
      best = min(best, above[j] + if byte == other { 0 } else { 1 })
      if i > 0 and j > 0 and byte == b[j - 1] and a[i - 1] == other {
        best = min(best, two_above[j - 1] + 1)
      }

      row[j + 1] = best
    }

    two_above = replace(edit above, row)
  }

  above[b.size]
}
