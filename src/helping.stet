// Lists the commands that help shows.

part of walk

// Returns the definitions that the words so far fit, in the order that they were declared.
pub fn Walk.definitions(self) -> List<Definition> {
  claim @graph.is_help_for(@typed, result)

  if @typed.is_empty() { return @graph.definitions }
  var indexes = @steps.map(step => @graph.nodes[step.edge.to].definition)
  indexes.sort()
  indexes.dedup()
  proof @indexes_are_the_paths(indexes)
  indexes.map(index => @graph.definitions[index])
}
