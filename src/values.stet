// The types of value that a usage line can ask for.

import ./words { Word }

pub data Range { low: Int, high: Int } where low <= high

// `listed` has a list's label. It's read as any text is, so that no list can change what a word
// means.
pub type ValueType = text | listed(Text) | int(Range) | size

// What a word was read as. A size is a number of bytes.
pub type Value = keyword | text(Text) | number(Int)

// Reads the part after the colon in `<name:type>`.
pub fn ValueType.from_usage(name: Str) -> ValueType? {
  match name {
    "text" => :text
    "size" => :size
    "int" => :int(Range { low: Int.min_value(), high: Int.max_value() })
    else => :int(try parse_range(name))
  }
}

fn parse_range(text: Str) -> Range? {
  (before, after) = text.cut_text("..")
  low = try before.to_int()
  high = try (try after).to_int()
  if low <= high { Range { low, high } } else { none }
}

// Returns none if the word isn't a value of this type.
pub fn ValueType.read(self, word: Word) -> Value? {
  // The daemon gets the value that was typed, and a number is never outside its range.
  claim match self {
    :text | :listed(_) => result
      == if word.is_quoted or not word.text.starts_with("-") { :text(word.text) } else { none }
    :int(range) => match result {
      some(:number(number)) => parsed_int(word.text) == number and range.low <= number <= range.high
      some(_) => false
      none => not (parsed_int(word.text) is some(number) and range.low <= number <= range.high)
    }
    :size => match result {
      some(:number(number)) => bytes_meant(word.text) == number and number >= 0
      some(_) => false
      none => not (bytes_meant(word.text) is some(number) and number <= Int.max_value())
    }
  }

  match self {
    :text | :listed(_) if looks_like_option(word) => none
    :text | :listed(_) => :text(word.text)
    :int(range) => {
      number = try word.text.to_int()
      if range.low <= number <= range.high { :number(number) } else { none }
    }
    :size => :number(try parse_size(word.text))
  }
}

// Such a word is never a text, or a mistyped option, such as --froce, would be taken for a name.
pub fn looks_like_option(word: Word) -> Bool { word.text.starts_with("-") and not word.is_quoted }

// Returns how many bytes a size stands for, however many that is.
spec fn bytes_meant(text: [u8]) -> Int? {
  last = text.last() else return none
  unit = match last {
    'k' | 'K' => 1024
    'm' | 'M' => 1024 * 1024
    'g' | 'G' => 1024 * 1024 * 1024
    't' | 'T' => 1024 * 1024 * 1024 * 1024
    'p' | 'P' => 1024 * 1024 * 1024 * 1024 * 1024
    'e' | 'E' => 1024 * 1024 * 1024 * 1024 * 1024 * 1024
    else => 1
  }

  digits = if unit == 1 { text } else { text[..text.size - 1] }
  if digits.is_empty() or any byte in digits { not '0' <= byte <= '9' } { return none }
  value_of_digits(digits, 10) * unit
}

fn parse_size(text: [u8]) -> Int? {
  unit = unit_bytes((try text.last()).lower_ascii()) else return text.parse_digits(10)
  (try text[..text.size - 1].parse_digits(10)).checked_mul(unit)
}

table unit_bytes(letter: u8) -> Int? {
  'k'  => 1 << 10
  'm'  => 1 << 20
  'g'  => 1 << 30
  't'  => 1 << 40
  'p'  => 1 << 50
  'e'  => 1 << 60
  else => none
}
