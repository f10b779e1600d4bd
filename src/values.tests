fn read(type_name: Str, typed: Str) -> Value? {
  value_type = ValueType.from_usage(type_name) else panic("the test names a type")
  value_type.read(words.split(typed)[0])
}

test "an unknown type and a backward range are refused" {
  name = each("", "float", "1..", "..1", "2..1", "1...2", "0..9223372036854775808")
  expect ValueType.from_usage(name) is none
}

test "text that begins with a dash has to be quoted" {
  expect read("text", "a-b") == :text("a-b")
  expect read("text", `"--force"`) == :text("--force")
  expect read("text", each("-", "-f", "--force")) is none
}

test "a range includes both of its ends" {
  number = each(-4..=10)
  expect read("-3..8", "{number}") == if -3 <= number <= 8 { :number(number) } else { none }
}

test "an int is any decimal number of 64 bits" (number: Int) {
  expect read("int", "{number}") == :number(number)
}

test "an int is nothing else" {
  typed = each("9223372036854775808", "-9223372036854775809", "1.5", "0x10", "1K", "-", `""`)
  expect read("int", typed) is none
}

test "a size's unit is a power of 1024, in either case" {
  expect read("size", "512") == :number(512)
  expect read("size", each("3k", "3K")) == :number(3072)
  expect read("size", "2M") == :number(2_097_152)
  expect read("size", "1G") == :number(1_073_741_824)
  expect read("size", "1T") == :number(1_099_511_627_776)
  expect read("size", "1P") == :number(1_125_899_906_842_624)
  expect read("size", "7E") == :number(8_070_450_532_247_928_832)
}

test "a size that's too large or malformed is refused" {
  expect read("size", each("8E", "8192P", "-1", "G", "1.5G", "10GB", "1KK", `""`)) is none
}
