// A plain version of how a line falls into words and comments, written from the rules in README.md.

import /src/words

type State = between | bare | quoted | escaped | comment

table after(state: State, byte: u8) -> State {
  :between or :bare   | ' ' or '\t'  => :between
  :between            | '#'          => :comment
  :between            | '"'          => :quoted
  :quoted             | '"'          => :bare
  :quoted             | '\\'         => :escaped
  :quoted or :escaped | _            => :quoted
  :comment            | '\r' or '\n' => :bare
  :comment            | _            => :comment
  _                   | _            => :bare
}

// Returns the state after each byte, up to the line's final break.
fn states(line: [u8]) -> List<State> {
  var all = List<State>()
  for at, byte in line {
    if line[at..].all(each => each is '\r' | '\n') { break }
    all.push(after(all.last() else :between, byte))
  }

  all
}

fn compare(line: [u8]) {
  all = states(line)
  var places = List<(Int, Int)>()
  for at, state in all {
    if state is :between | :comment { continue }
    if edit places.last() is some(place) and place.1 == at {
      place.1 += 1
    } else {
      places.push((at, at + 1))
    }
  }

  expect words.split(line).map(word => (Int(word.start), Int(word.end))) == places
  expect (words.split_partial(line).1 is none) == (all.last() is some(:comment))

  var blanked = copy line
  words.blank_comments(edit blanked)
  for at, byte in line {
    expect blanked[at] == if all.get(at) is some(:comment) { ' ' } else { byte }
  }

  expect words.split(blanked) == words.split(line)
}

const telling_bytes: [u8] = "a #\"\\\n\t\r".bytes

test "every short line has the model's words and comments" {
  size = each(0..=5)
  for number in 0..(1 << (3 * size)) {
    compare(List.filled_by(size, at => telling_bytes[(number >> (3 * at)) & 7]))
  }
}

test "and so do long ones" (bytes: List<u8>) {
  compare(bytes.map(byte => if byte < 224 { telling_bytes[byte % 8] } else { byte }))
}
