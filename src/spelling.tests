fn suggested(word: Str) -> Text {
  closest(word, ["volume", "stop", "step", "on", "Raid"])?.text else "-"
}

test suggested {
  "volmue"   => "volume"
  "vlme"     => "volume"
  "volumess" => "volume"
  "VOLUME"   => "volume"
  "raid"     => "Raid"
  "no"       => "on"
  "stopp"    => "stop"
  "stup"     => "step"
  "vme"      => "-"
  "spit"     => "-"
  ""         => "-"
}

fn plain_distance(a: [u8], b: [u8]) -> Int {
  if a.is_empty() or b.is_empty() { return a.size + b.size }
  var costs: List<Int> = [
    1 + plain_distance(a[1..], b),
    1 + plain_distance(a, b[1..]),
    plain_distance(a[1..], b[1..]) + if a[0] == b[0] { 0 } else { 1 },
  ]

  if a.size > 1 and b.size > 1 and a[0] == b[1] and a[1] == b[0] {
    costs.push(1 + plain_distance(a[2..], b[2..]))
  }

  costs.min() else panic("there are at least three")
}

type Letter = u8 where it < 3
type Short = List<Letter> where it.size <= 6

test "the distance agrees with its definition" (a: Short, b: Short) {
  x = a.map(letter => u8(letter))
  y = b.map(letter => u8(letter))
  expect distance(x, y) == plain_distance(x, y)
}
