// What a line is parsed into.

import ./values { Value }
import ./words { Word }

// One word of a command. `name` is the keyword in full, or the value's name in the usage line.
pub data Argument { name: Text, value: Value }

// A parsed line. It has an argument for each word, in the order that they were typed.
pub data Command { id: Int, is_destructive: Bool, arguments: List<Argument> }

pub spec fn Command.is_spelled_out_in(self, typed: [Word]) -> Bool {
  @arguments.size == typed.size and every index, argument in @arguments {
    if argument.value is :keyword { argument.name == typed[index].text }
  }
}

// Returns true if the keyword was typed, in full or not.
export fn Command.has_keyword(self, keyword: Str) -> Bool {
  claim result == @arguments.has(Argument { name: keyword, value: :keyword })

  @arguments.any(argument => argument.value is :keyword and argument.name == keyword)
}

// Returns the first text value that has this name. It's borrowed from the command.
export fn Command.text(self, name: Str) -> Str? {
  from self
  spec found = @arguments.first_where(each => each.name == name and each.value is :text(_))
  claim (result is none) == (found is none)
  claim if result is some(text) { found?.value == :text(text) }

  for argument in @arguments {
    if argument.name == name and argument.value is :text(text) { return text }
  }

  none
}

// Returns the first integer or size that has this name.
export fn Command.number(self, name: Str) -> Int? {
  spec found = @arguments.first_where(each => each.name == name and each.value is :number(_))
  claim (result is none) == (found is none)
  claim if result is some(number) { found?.value == :number(number) }

  for argument in @arguments {
    if argument.name == name and argument.value is :number(number) { return number }
  }

  none
}
