import random

fn suggested(word: Str) -> Text {
  closest(word, ["volume", "stop", "step", "on", "Raid"])?.text else "-"
}

test suggested {
  "volmue"   => "volume"
  "vlme"     => "volume"
  "volumess" => "volume"
  "VOLUME"   => "volume"
  "raid"     => "Raid"
  "no"       => "on"
  "stopp"    => "stop"
  "stup"     => "step"
  "vme"      => "-"
  "spit"     => "-"
  ""         => "-"
}

fn plain_distance(a: [u8], b: [u8]) -> Int {
  if a.is_empty() or b.is_empty() { return a.size + b.size }
  var costs: List<Int> = [
    1 + plain_distance(a[1..], b),
    1 + plain_distance(a, b[1..]),
    plain_distance(a[1..], b[1..]) + if a[0] == b[0] { 0 } else { 1 },
  ]

  if a.size > 1 and b.size > 1 and a[0] == b[1] and a[1] == b[0] {
    costs.push(1 + plain_distance(a[2..], b[2..]))
  }

  costs.min() else panic("there are at least three")
}

type Letter = u8 where it < 3
type Short = List<Letter> where it.size <= 6

test "the distance agrees with its definition" (a: Short, b: Short) {
  x = a.map(letter => u8(letter))
  y = b.map(letter => u8(letter))
  edits = plain_distance(x, y)
  limit = each(0..=6)
  expect distance(x, y, limit) == if edits <= limit { edits } else { none }
  expect distance_by_rows(x, y) == edits
}

// Each row has the distances from a prefix of `a` to each prefix of `b`.
fn distance_by_rows(a: [u8], b: [u8]) -> Int {
  var two_above = List.filled(b.size + 1, 0), above = List.filled_by(b.size + 1, j => Int(j))
  for i, byte in a {
    var row = List.filled(b.size + 1, i + 1)
    for j, other in b {
      var best = min(above[j + 1], row[j]) + 1
      best = min(best, above[j] + if byte == other { 0 } else { 1 })
      if i > 0 and j > 0 and byte == b[j - 1] and a[i - 1] == other {
        best = min(best, two_above[j - 1] + 1)
      }

      row[j + 1] = best
    }

    two_above = replace(edit above, row)
  }

  above[b.size]
}

test "so it does for words of several times 64 bytes, at limits near the answer" (seed: Int) {
  var rng = random.new(seed)
  letters = "aAbBcdef".bytes[..3 + rng.below(6)]
  a = List.filled_by(rng.below(200), _ => letters[rng.below(letters.size)])
  var b = copy a
  for _ in 0..rng.below(each(4, 20, 150)) {
    at = rng.below(b.size + 1)
    match rng.below(3) {
      0 if at < b.size => _ = b.remove(at)
      1 if at + 1 < b.size => b.swap(at, at + 1)
      else => b.insert(at, letters[rng.below(letters.size)])
    }
  }

  edits = distance_by_rows(a.lower_ascii(), b.lower_ascii())
  for limit in max(edits - 2, 0)..=edits + 2 {
    expect distance(a, b, limit) == if edits <= limit { edits } else { none }
  }
}

test "a swap is one edit on either edge of the band, wherever 64 bytes end" {
  a = List.filled_by(140, at => u8(100 + at))
  var b = copy a
  at = each(58..70)
  b.swap(at, at + 1)

  // Bytes that are added at one end and dropped at the other put the swap on the band's edge.
  shift = each(1..4)
  moved = List.filled(shift, u8(0)) + b[..b.size - shift]
  expect distance(a, moved, 2 * shift + 1) == 2 * shift + 1
  expect distance(moved, a, 2 * shift + 1) == 2 * shift + 1
}

test "a candidate is never more than 10,000 edits away, however long it is" {
  name = "a".repeat(40_000)
  expect closest(name[10_000..], [name])?.edits == 10_000
  expect closest(name[10_001..], [name]) is none
}
