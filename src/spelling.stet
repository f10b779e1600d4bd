// Finds the keyword or name that a mistyped word was probably meant to be.

pub data Match { edits: Int, text: Str }

// The time for a candidate grows with its size times the edits that it's allowed. Without this, a
// huge word could hang the daemon against a huge name.
const max_edits = 10_000

// Returns the candidate that the fewest edits would make of the word, or the first in order of
// those. Case is ignored. A candidate is only close enough if about two thirds of it is right.
pub fn closest(word: Str, candidates: [Str]) -> Match? {
  from candidates
  claim if result is some(found) { candidates.has(found.text) }

  var best: Match? = none
  for text in candidates {
    var limit = min((text.size + 1) / 3, max_edits)
    if best is some(rival) {
      limit = min(limit, if text < rival.text { rival.edits } else { rival.edits - 1 })
    }

    // This also keeps a huge word from costing much time.
    if (word.size - text.size).abs() > limit { continue }
    if distance(word, text, limit) is some(edits) { best = Match { edits, text } }
  }

  best
}

// Counts the insertions, deletions, replacements and swaps of neighbors that turn `a` into `b`,
// with no byte edited twice and case ignored. Returns none if that's over the limit.
fn distance(a: [u8], b: [u8], limit: Size) -> Int? {
  start = a.common_prefix(b).size
  end = a[start..].common_suffix(b[start..]).size
  table_distance(a[start..a.size - end], b[start..b.size - end], limit)
}

// The usual table has the distance from each prefix of `a`, by row, to each prefix of `b`, by
// column. Only one row is kept, as how each cell differs from the one to its left. Each field is 0
// or 1, and `can_swap` says that the cell may be the first half of a swap.
type Cell { is_more: u8, is_less: u8, can_swap: u8 }

fn table_distance(a: [u8], b: [u8], limit: Size) -> Int? {
  claim never panics

  extra = b.size - a.size
  if extra.abs() > limit { return none }

  // Edits that are within the limit stay in a band of diagonals. A swap looks one cell outside it.
  margin = (limit - extra.abs()) / 2 + 1
  var row = List.filled(b.size, Cell { is_more: 1, is_less: 0, can_swap: 0 }), edits = extra.abs()
  var left = 0, rise_to_left = 0  // The cells that the band has passed won't change again.
  for top in 0..a.size by 64 {
    invariant 0 <= left <= max(top + min(extra, 0) - margin, 0) and rise_to_left.abs() <= 255 * left

    bottom = min(top + 64, a.size)
    next_left = max(top + min(extra, 0) - margin, 0)
    rise_to_left += rise(row[left..next_left])
    left = next_left
    right = min(bottom + max(extra, 0) + margin, b.size)
    go_down(edit row[left..right], a[top..bottom], b[left..right])

    // A diagonal never falls, so the answer is at least this cell of the one that it's on.
    if bottom + extra >= 0 {
      edits = bottom + rise_to_left + rise(row[left..bottom + extra])
      if edits > limit { return none }
    }
  }

  edits
}

fn rise(cells: [Cell]) -> Int {
  claim result.abs() <= 255 * cells.size

  cells.sum(cell => Int(cell.is_more) - cell.is_less)
}

// Moves the row down by one for each byte of `a`, with a bit of a u64 for each. This is from
// Hyyrö's "A bit-vector algorithm for computing Levenshtein and Damerau edit distances" (2003).
fn go_down(edit row: [Cell], a: [u8], b: [u8]) {
  proved require 1 <= a.size <= 64 and row.size == b.size

  var places: [u64; 256] = [0; 256]
  for bit, byte in a { places[byte.lower_ascii()] |= u64(1) << bit }

  // These compare each cell of a column with the one above it, or above and to its left.
  var over_above = ~u64(0), under_above = u64(0), same_as_corner = u64(0), last_matches = u64(0)
  last = a.size - 1
  for column, edit cell in row {
    matches = places[b[column].lower_ascii()]
    can_swap = ~same_as_corner & matches
    swaps = ((can_swap <<% 1) | cell.can_swap) & last_matches
    free = matches | cell.is_less
    same_as_corner = (((free & over_above) +% over_above) ^ over_above) | free | under_above | swaps
    last_matches = matches

    more = under_above | ~(same_as_corner | over_above)
    less = same_as_corner & over_above
    more_above = (more <<% 1) | cell.is_more
    over_above = (less <<% 1) | cell.is_less | ~(same_as_corner | more_above)
    under_above = more_above & same_as_corner
    cell = Cell {
      is_more: u8((more >> last) & 1),
      is_less: u8((less >> last) & 1),
      can_swap: u8((can_swap >> last) & 1),
    }
  }
}
