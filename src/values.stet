// The types of value that a usage line can ask for.

import ./words { Word }

pub data Range { low: Int, high: Int } where low <= high
pub type ValueType = text | int(Range) | size

// What a word was read as. A size is a number of bytes.
pub type Value = keyword | text(Text) | number(Int)

// Reads the part after the colon in `<name:type>`.
pub fn ValueType.from_usage(name: Str) -> ValueType? {
  match name {
    "text" => :text
    "size" => :size
    "int" => :int(Range { low: Int.min_value(), high: Int.max_value() })
    else => :int(try parse_range(name))
  }
}

fn parse_range(text: Str) -> Range? {
  (before, after) = text.cut_text("..")
  low = try before.to_int()
  high = try (try after).to_int()
  if low <= high { Range { low, high } } else { none }
}

// Returns none if the word isn't a value of this type.
pub fn ValueType.read(self, word: Word) -> Value? {
  match self {
    // Otherwise a mistyped option, such as --froce, would be taken for a name.
    :text if word.text.starts_with("-") and not word.is_quoted => none
    :text => :text(word.text)
    :int(range) => {
      number = try word.text.to_int()
      if range.low <= number <= range.high { :number(number) } else { none }
    }
    :size => :number(try parse_size(word.text))
  }
}

fn parse_size(text: [u8]) -> Int? {
  unit = unit_bytes((try text.last()).lower_ascii()) else return text.parse_digits(10)
  (try text[..text.size - 1].parse_digits(10)).checked_mul(unit)
}

table unit_bytes(letter: u8) -> Int? {
  'k'  => 1 << 10
  'm'  => 1 << 20
  'g'  => 1 << 30
  't'  => 1 << 40
  'p'  => 1 << 50
  'e'  => 1 << 60
  else => none
}
