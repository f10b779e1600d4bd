test "a list has the names that were added to it and not removed, byte for byte" {
  var lists = Lists.new()
  expect lists.is_empty("volumes")
  expect lists.add("volumes", "logs") and not lists.add("volumes", "logs")
  expect lists.has("volumes", "logs") and not lists.is_empty("volumes")
  expect not lists.has("volumes", each("log", "Logs", "logs ")) and not lists.has("pools", "logs")

  expect not lists.remove("pools", "logs") and not lists.remove("volumes", [0xff])
  expect lists.remove("volumes", "logs") and not lists.remove("volumes", "logs")
  expect lists.is_empty("volumes")
}

test "a name with a control character, or that isn't UTF-8, is ignored" {
  var lists = Lists.new()
  byte: u8 = each(0, 9, 10, 27, 127, 0xc3, 0xff)
  expect not lists.add("volumes", concat(["a", [byte]])) and not lists.add("volumes", "\u{85}")
  expect lists.is_empty("volumes")
}

test "setting a list replaces its names, and leaves other lists alone" {
  var lists = Lists.new()
  lists.set("pools", ["fast"])
  lists.set("volumes", ["old"])
  lists.set("volumes", ["b", "", "a\n", "b"])
  expect lists.has("volumes", each("b", "")) and lists.has("pools", "fast")
  expect not lists.has("volumes", each("old", "a\n"))

  lists.set("volumes", [])
  expect lists.is_empty("volumes")
}
