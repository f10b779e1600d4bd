fn typed(name: Str) -> Text {
  Quoter.new(["stop", "raid10", "all", "all-spares", "--force", "all"]).word(name).spelling()
}

test typed {
  "logs"    => "logs"
  `a\b`     => `a\b`
  "café"    => "café"
  ""        => `""`
  "my disk" => `"my disk"`
  `a"b\`    => `"a\"b\\"`
  "-x"      => `"-x"`
  "#1"      => `"#1"`
  "a#1"     => "a#1"

  // These are keywords, or would be doubtful.
  "all"     => `"all"`
  "raid10"  => `"raid10"`
  "all-"    => `"all-"`
  "s"       => `"s"`

  // And these are neither.
  "raid1"   => "raid1"
  "stops"   => "stops"
  "All"     => "All"
}

test "any name is read back as itself" (name: Text) {
  if name.has_controls() { return }
  expect words.split("x {typed(name)} y").map(word => word.text) == ["x", name, "y"]
}
