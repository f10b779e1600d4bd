// The structure that usage lines are compiled into. It has a node for each keyword and value that
// they mention, and an edge to each node that may come next. A command is a path through it.

part paths, paths_proof

import ./command { Argument, Command }
import ./lists { Lists }
import ./mistakes { Mistake }
import ./values { Value, ValueType }
import ./words { Word }

// One command, as the daemon declares it. `id` is the daemon's own, and is handed back when a line
// is parsed. Several definitions may share one.
pub data Definition {
  id: Int,
  usage: Text,
  summary: Text = "",            // What it does, for help.
  is_destructive: Bool = false,  // If so, no word may be, or look like, an abbreviation.
}

// Why a line is being read. Reading about a destructive command does no harm, so it may be
// abbreviated for help, which needs no lists either.
pub type Purpose = run(read Lists) | help

// A place for a value. `placeholder` is how the usage line wrote it, such as `<count:1..8>`.
pub data Slot { name: Text, value_type: ValueType, placeholder: Text }

pub type Label = keyword(Text) | value(Slot)

// The start of an option between braces. Listing each set of options that might have been given
// would take 2^n nodes, so the graph lets them come any number of times, and a walk remembers its
// picks.
pub data Pick {
  group: Size,   // The offset of the `{` in the usage line.
  option: Size,  // The offset of the `[`.
  is_repeatable: Bool,
  is_first: Bool,  // The edge comes from outside the braces, so the group starts afresh.
}

pub data Edge { to: Size, pick: Pick? = none }

pub data Node {
  label: Label,
  definition: Size,  // The index of the definition that it came from.
  offset: Size,      // Where it is in that usage line.
  edges: List<Edge> = [],
  can_end: Bool = false,
}

// `first` leads to the nodes that a line can begin with. From any node, a command can be ended by
// going forward without taking an option, so only an empty list makes a dead end. No edge leaves
// its definition, and an option begins with a keyword.
pub data Graph {
  definitions: List<Definition>,
  nodes: List<Node>,
  first: List<Edge>,
  has_lists: Bool,
}
  where every edge in first { edge.to < nodes.size },
    has_lists or every node in nodes { node.label.list() is none },
    every node in nodes {
      node.definition < definitions.size and every edge in node.edges { edge.to < nodes.size }
    },
    every index, node in nodes {
      node.can_end or any edge in node.edges {
        edge.to > index and edge.pick is none and nodes[edge.to].definition == node.definition
      }
    },
    every node in nodes {
      every edge in node.edges {
        nodes[edge.to].definition == node.definition
          and (edge.pick is none or nodes[edge.to].label is :keyword(_))
      }
    }

// Returns the nodes through which no command can be ended, since it would need a name from an empty
// list. An option or a repeat can always be left out, so neither is a way around one.
pub fn Graph.dead_ends(self, lists: Lists) -> Set<Size> {
  claim every at in 0..@nodes.size { result.has(at) != @has_way_out(at, lists) }

  var dead = Set<Size>()
  proof @only_empty_lists_block(lists)
  if not @has_lists { return dead }

  for index, node in reverse @nodes {
    invariant every at in index..@nodes.size { dead.has(at) != @has_way_out(at, lists) }
    invariant every at in dead { at >= index }

    has_way_out = node.can_end
      or node.edges.any(edge => edge.to > index and edge.pick is none and not dead.has(edge.to))
    if not has_way_out or (node.label.list() is some(list) and lists.is_empty(list)) {
      dead.add(index)
    }
  }

  dead
}

pub fn Label.name(self) -> Str {
  match self {
    :keyword(text) => text
    :value(slot) => slot.name
  }
}

// Returns the label as the usage line wrote it.
pub fn Label.usage(self) -> Str {
  match self {
    :keyword(text) => text
    :value(slot) => slot.placeholder
  }
}

// Returns the label of the list that a value has to be in, if any.
pub fn Label.list(self) -> Str? {
  if self is :value(slot) and slot.value_type is :listed(list) { list } else { none }
}

// One word can match two labels only if they have the same symbol, since a word is either one
// keyword or a value. Values all have one symbol, as `5` is an int, a size and text.
pub fn Label.symbol(self) -> Str {
  match self {
    :keyword(text) => text
    :value(_) => ""
  }
}
