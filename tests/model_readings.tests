// The model's way to tell whether a line could be read in two ways. The library follows pairs of
// paths through its graph. This counts the readings of each line, shortest first.

import ./model { Leaf, Opening, Rule, Shape }

// Gives each leaf a name of its own, so that two which are written the same can be told apart.
// `symbols` has what's typed for each: its keyword, or "" for a value, as any two types may
// overlap.
type Names { symbols: Map<Leaf, Text> = Map() }

fn Names.rename(edit self, shape: Shape) -> Shape {
  match shape {
    :leaf(leaf) => {
      name: Leaf = :keyword("{@symbols.size}")
      @symbols[name] = if leaf is :keyword(keyword) { keyword } else { "" }
      :leaf(name)
    }
    :sequence(parts) => :sequence(parts.map(part => @rename(part)))
    :choice(parts) => :choice(parts.map(part => @rename(part)))
    :optional(inner) => :optional(@rename(inner))
    :repeat(inner) => :repeat(@rename(inner))

    // Any option may be repeated, and going on in a group isn't the same as entering it afresh.
    :options(all) => {
      one: Shape = :choice(all.map(option => option.shape))
      @rename(:optional(:sequence([one, :optional(:repeat(one))])))
    }
  }
}

pub fn has_two_readings(rules: [Rule]) -> Bool {
  var names = Names {}
  whole = names.rename(:choice(rules.map(rule => rule.shape)))
  symbols = Set.of(names.symbols.values()).keys()

  // Each line is kept as its readings. It isn't made longer if an earlier line's ended the same.
  var lines: List<List<Opening>> = [[Opening { leaf: :text, rest: [whole] }]], at = 0
  var seen = Set<List<Text>>()
  while at < lines.size {
    rests = lines[at].map(reading => Shape.sequence(reading.rest))
    at += 1
    if rests.count(rest => rest.shortest().is_empty()) > 1 { return true }

    onward = rests.flat_map(rest => once_each(rest.openings()))
    for symbol in symbols {
      readings = onward.filter(each => names.symbols.get(each.leaf) == symbol)
      if seen.add(readings.map(each => each.leaf.usage()).sorted()) { lines.push(readings) }
    }
  }

  false
}

// In `([a] [b])...`, the line `a b` is one reading, whether it's one pass or two.
fn once_each(openings: [Opening]) -> List<Opening> {
  var seen = Set<Leaf>()
  openings.filter(opening => seen.add(opening.leaf))
}
