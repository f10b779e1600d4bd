// Compiles usage lines into a Graph, by Glushkov's construction.

import scan
import ./graph { Definition, Edge, Graph, Label, Node, Pick, Slot }
import ./overlap
import ./rivals { Need }
import ./values { ValueType }

// Why a grammar was refused. `definition` is an index in the definitions, and `offset` is a byte
// offset in that one's usage line.
pub data GrammarError { definition: Size, offset: Size, message: Text }

// A compiled part of a usage line: how to enter it, the nodes that it can be left from, and the
// words that it can't do without.
type Fragment { first: List<Edge> = [], last: List<Size> = [], needs: List<Need> = [] }

fn Fragment.can_skip(self) -> Bool { @needs.is_empty() }

// Adds the nodes of one definition.
type Builder { input: scan.Scanner, definition: Size, nodes: List<Node> }

// Each level takes some of the host's stack.
const max_nesting = 64

const name_bytes = ascii_set_where(c => c is 'a'..='z' | 'A'..='Z' | '0'..='9' | '-' | '_')

pub fn compile(definitions: [Definition]) -> Graph fails GrammarError {
  claim if succeeds { result.definitions == definitions }

  var nodes = List<Node>(), first = List<Edge>(), needs = List<List<Need>>()
  for index, definition in definitions {
    var builder = Builder { input: scan.new(definition.usage), definition: index, nodes }
    whole = builder.command()
    first += whole.first
    needs.push(whole.needs)
    nodes = take builder.nodes
  }

  first = sorted_edges(first, nodes)
  for index in 0..nodes.size { nodes[index].edges = sorted_edges(nodes[index].edges, nodes) }
  if overlap.find(nodes, first, needs) is some(pair) {
    fail overlap_error(definitions, nodes[pair.earlier], nodes[pair.later])
  }

  has_lists = nodes.any(node => node.label.list() is not none)
  Graph { definitions, nodes, first, has_lists }
}

// A repeat can add an edge that's already there, as in `([a] [b])...`, and that's only kept once.
fn sorted_edges(edges: [Edge], nodes: [Node]) -> List<Edge> {
  var sorted = edges.sorted_by(edge => (nodes[edge.to].label.symbol(), edge.to))
  sorted.dedup()
  sorted
}

fn overlap_error(definitions: [Definition], earlier: Node, later: Node) -> GrammarError {
  message: Text = if earlier.definition == later.definition {
    "a line could be read in two ways"
  } else {
    "a line could fit both this and '{definitions[earlier.definition].usage}'"
  }

  GrammarError { definition: later.definition, offset: later.offset, message }
}

fn Builder.command(edit self) -> Fragment {
  whole = @sequence() catch TooDeep(_) {
    fail @error("brackets can only be nested {max_nesting} deep")
  }

  if @input.eat_token("|") { fail @error("a choice has to be in brackets") }
  if @input.skip_to_token() is not none { fail @error("expected a keyword or a value") }
  if whole.can_skip() { fail @error_at(0, "a command has to have at least one word") }

  for node in whole.last { @nodes[node].can_end = true }
  whole
}

// Reads `a | b | c`, and the bracket that closes it.
fn Builder.choice(edit self, closing: Str) -> Fragment {
  var whole = @sequence(), others = List<List<Need>>()
  while @input.eat_token("|") {
    other = @sequence()
    whole.first += other.first
    whole.last += other.last
    if other.can_skip() { whole.needs.clear() }
    others.push(other.needs)
  }

  @expect_token(closing)
  if not whole.can_skip() and not others.is_empty() {
    whole.needs = [:one_of([whole.needs] + others)]
  }

  whole
}

fn Builder.sequence(edit self) -> Fragment {
  var whole = @repeatable()
  while @input.skip_to_token() is some(byte) and begins_item(byte) {
    next = @repeatable()
    @link(whole.last, next.first)
    if whole.can_skip() { whole.first += next.first }
    if not next.can_skip() { whole.last.clear() }
    whole.last += next.last
    whole.needs += next.needs
  }

  whole
}

fn begins_item(byte: u8) -> Bool { name_bytes.has(byte) or byte is '<' | '(' | '[' | '{' }

fn Builder.repeatable(edit self) -> Fragment {
  item = @item()
  if @input.eat_token("...") { @link(item.last, item.first) }
  item
}

fn Builder.item(edit self) -> Fragment {
  max_depth max_nesting + 1

  if @input.eat_token("(") { return @choice(")") }
  if @input.eat_token("[") { return Fragment { ..@choice("]"), needs: [] } }
  if @input.peek_byte() == '{' { return @options() }
  @word()
}

// Reads `{[a] [b]...}`, whose options can come in any order.
fn Builder.options(edit self) -> Fragment {
  group = @input.offset()
  @expect_token("\{")
  var whole = Fragment {}, again = List<Edge>()
  loop {
    _ = @input.skip_to_token()
    option = @input.offset()
    @expect_token("[")
    body = @choice("]")
    pick = Pick { group, option, is_repeatable: @input.eat_token("..."), is_first: false }
    for edge in body.first {
      if edge.pick is not none or @nodes[edge.to].label is not :keyword(_) {
        fail @error_at(option, "an option has to begin with a keyword")
      }

      whole.first.push(Edge { to: edge.to, pick: Pick { ..pick, is_first: true } })
      again.push(Edge { to: edge.to, pick })
    }

    whole.last += body.last
    if @input.eat_token("}") { break }
  }

  @link(whole.last, again)
  whole
}

fn Builder.word(edit self) -> Fragment {
  is_value = @input.skip_to_token() == '<'
  offset = @input.offset()
  label: Label = if is_value { :value(@slot()) } else { :keyword(@name("a keyword or a value")) }

  node = @nodes.size
  @nodes.push(Node { label, definition: @definition, offset })
  Fragment { first: [Edge { to: node }], last: [node], needs: [:word(node)] }
}

// Reads `<name>`, `<name:type>` or `<name:@list>`.
fn Builder.slot(edit self) -> Slot {
  start = @input.offset()
  @expect_token("<")
  name = @name("the value's name")
  value_type: ValueType = if @input.eat(":") { @value_type() } else { :text }
  @expect_token(">")
  Slot { name, value_type, placeholder: @input.text_since(start) }
}

fn Builder.value_type(edit self) -> ValueType {
  if @input.eat("@") { return :listed(@name("the list's label")) }

  start = @input.offset()
  ValueType.from_usage(@input.eat_until('>'))
    else fail @error_at(start, "expected text, int, size or a range such as 1..8")
}

fn Builder.name(edit self, what: Str) -> Text {
  name: Text = @input.eat_while(name_bytes)
  if name.is_empty() { fail @error("expected {what}") }
  name
}

fn Builder.link(edit self, sources: [Size], edges: [Edge]) {
  for source in sources { @nodes[source].edges.extend(edges) }
}

fn Builder.expect_token(edit self, token: Str) {
  if not @input.eat_token(token) { fail @error("expected '{token}'") }
}

fn Builder.error(self, message: Str) -> GrammarError { @error_at(@input.offset(), message) }

fn Builder.error_at(self, offset: Size, message: Str) -> GrammarError {
  GrammarError { definition: @definition, offset, message }
}
