// Compiles usage lines into a Graph, by Glushkov's construction.

import scan
import ./graph { Definition, Edge, Graph, Label, Node, Slot }
import ./values { ValueType }

// Why a grammar was refused. `definition` is an index in the definitions, and `offset` is a byte
// offset in that one's usage line.
pub data GrammarError { definition: Size, offset: Size, message: Text }

// A compiled part of a usage line: how to enter it, the nodes that it can be left from, and whether
// it can be left out.
type Fragment { first: List<Edge> = [], last: List<Size> = [], can_skip: Bool = false }

// Adds the nodes of one definition.
type Builder { input: scan.Scanner, definition: Size, nodes: List<Node> }

const name_bytes = ascii_set_where(c => c is 'a'..='z' | 'A'..='Z' | '0'..='9' | '-' | '_')

pub fn compile(definitions: [Definition]) -> Graph fails GrammarError {
  var nodes = List<Node>(), first = List<Edge>()
  for index, definition in definitions {
    var builder = Builder { input: scan.new(definition.usage), definition: index, nodes }
    first += builder.command()
    nodes = take builder.nodes
  }

  Graph { definitions, nodes, first }
}

// Returns the edges that the command begins with.
fn Builder.command(edit self) -> List<Edge> {
  whole = @sequence()
  if @input.skip_to_token() is not none { fail @error("expected a keyword or a value") }

  for node in whole.last { @nodes[node].can_end = true }
  whole.first
}

fn Builder.sequence(edit self) -> Fragment {
  var whole = @item()
  while @input.skip_to_token() is some(byte) and begins_item(byte) {
    next = @item()
    @link(whole.last, next.first)
    whole.last = next.last
  }

  whole
}

fn begins_item(byte: u8) -> Bool { name_bytes.has(byte) or byte == '<' }

fn Builder.item(edit self) -> Fragment {
  is_value = @input.skip_to_token() == '<'
  label: Label = if is_value { :value(@slot()) } else { :keyword(@name("a keyword or a value")) }

  node = @nodes.size
  @nodes.push(Node { label, definition: @definition })
  Fragment { first: [Edge { to: node }], last: [node] }
}

// Reads `<name>` or `<name:type>`.
fn Builder.slot(edit self) -> Slot {
  start = @input.offset()
  @expect_token("<")
  name = @name("the value's name")
  value_type: ValueType = if @input.eat(":") { @value_type() } else { :text }
  @expect_token(">")
  Slot { name, value_type, placeholder: @input.text_since(start) }
}

fn Builder.value_type(edit self) -> ValueType {
  start = @input.offset()
  ValueType.from_usage(@input.eat_until('>'))
    else fail @error_at(start, "expected text, int, size or a range such as 1..8")
}

fn Builder.name(edit self, what: Str) -> Text {
  name: Text = @input.eat_while(name_bytes)
  if name.is_empty() { fail @error("expected {what}") }
  name
}

fn Builder.link(edit self, sources: [Size], edges: [Edge]) {
  for source in sources { @nodes[source].edges.extend(edges) }
}

fn Builder.expect_token(edit self, token: Str) {
  if not @input.eat_token(token) { fail @error("expected '{token}'") }
}

fn Builder.error(self, message: Str) -> GrammarError { @error_at(@input.offset(), message) }

fn Builder.error_at(self, offset: Size, message: Str) -> GrammarError {
  GrammarError { definition: @definition, offset, message }
}
