fn compile_one(usage: Str) -> Graph { compile([Definition { id: 0, usage }]) }

test "each keyword and value is a node, with an edge to the next" {
  compiled = compile_one("  grow <by:size> ")
  slot = Slot { name: "by", value_type: :size, placeholder: "<by:size>" }
  expect compiled.first == [Edge { to: 0 }]
  expect compiled.nodes == [
    Node { label: :keyword("grow"), definition: 0, offset: 2, edges: [Edge { to: 1 }] },
    Node { label: :value(slot), definition: 0, offset: 7, can_end: true },
  ]
}

// Returns where and why a usage line is refused, when it's the second of a grammar.
fn refusal(usage: Str) -> Text {
  _ = compile([Definition { id: 7, usage: "quit" }, Definition { id: 8, usage }]) catch e {
    expect e.definition == 1
    return "{e.offset}: {e.message}"
  }

  "accepted"
}

test refusal {
  ""                        => "0: expected a keyword or a value"
  "list *"                  => "5: expected a keyword or a value"
  "list # all"              => "5: expected a keyword or a value"
  "a (b | )"                => "7: expected a keyword or a value"
  "a (b]"                   => "4: expected ')'"
  "a [b"                    => "4: expected ']'"
  "a b)"                    => "3: expected a keyword or a value"
  "a b.."                   => "3: expected a keyword or a value"
  "a b | c"                 => "5: a choice has to be in brackets"
  "[a] [b]"                 => "0: a command has to have at least one word"
  "quit"                    => "0: a line could fit both this and 'quit'"
  "(exit | quit) [now]"     => "8: a line could fit both this and 'quit'"
  "quit now"                => "accepted"
  "qui"                     => "accepted"
  "<name>"                  => "accepted"
  "a (b | b)"               => "7: a line could be read in two ways"
  "a (b c | b d)"           => "accepted"
  "a [<x>] [<y>]"           => "9: a line could be read in two ways"
  "a <x>... <y>... b"       => "9: a line could be read in two ways"
  "a (<id:int> | <name>) b" => "22: a line could be read in two ways"
  "a ([b] [c])..."          => "accepted"
  `a {}`                    => "3: expected '['"
  `a {[b] c}`               => "7: expected '['"
  `a {[b]`                  => "6: expected '['"
  `a {[b] [c | <d>]}`       => "7: an option has to begin with a keyword"
  `a {[{[b]} c]}`           => "3: an option has to begin with a keyword"
  `a {[b] [b]}`             => "8: a line could be read in two ways"
  `a {[b] [c]} [c]`         => "13: a line could be read in two ways"
  "show <>"                 => "6: expected the value's name"
  "show <name"              => "10: expected '>'"
  "show <n:float>"          => "8: expected text, int, size or a range such as 1..8"
  "show <v:@Hot_spares-2>"  => "accepted"
  "show <v:@>"              => "9: expected the list's label"
  "show <v:@ a>"            => "9: expected the list's label"
  "show <v:@a.b>"           => "10: expected '>'"
  "a (<v:@b> | <w:@c>)"     => "12: a line could be read in two ways"
  "a (<v:@b> | <n:int>)"    => "12: a line could be read in two ways"
  "show <n:8..1>"           => "8: expected text, int, size or a range such as 1..8"
}

test "the search for two readings ignores ranges, and supposes that any option may be repeated" {
  expect refusal("set (<a:0..5> | <b:6..9>)") == "16: a line could be read in two ways"
  expect refusal(`log {[verbose...]}`) == "6: a line could be read in two ways"
}

test "brackets can be nested 64 deep, and no deeper" {
  expect refusal("{"(".repeat(64)}a{")".repeat(64)}") == "accepted"
  expect refusal("{"(".repeat(65)}a{")".repeat(65)}") == "65: brackets can only be nested 64 deep"
}

test "two commands that only overlap after several words are refused" {
  usages = ["disk <id:int>... set <key> [now]", "pool list", "disk <a> <b> <c> set <key> now"]
  expect compile(usages.map(usage => Definition { id: 0, usage })) fails GrammarError {
    definition: 2,
    offset: 27,
    ..,
  }
}

test "of several overlaps, the one in the earliest definition is reported" {
  usages = ["a <x>", "z <x>", "a <y>", "z <y>", "a <z>"]
  expect compile(usages.map(usage => Definition { id: 0, usage })) fails GrammarError {
    definition: 2,
    message: "a line could fit both this and 'a <x>'",
    ..,
  }
}

test "an overlap is found whatever the earlier command repeats or leaves out" {
  (earlier, later) = each(
    ("(a | b)...", "b a a"),
    (`x {[a] [b <v>]}`, "x b <w> a"),
    ("((a b)... c)...", "a b c a b a b c"),
    ("x [y] z", `{[q]} (w | x) [y] z...`),
  )

  usages = ["b a c", earlier, "x b a", later, "a a b"]
  expect compile(usages.map(usage => Definition { id: 0, usage })) fails GrammarError {
    definition: 3,
    ..,
  }
}
