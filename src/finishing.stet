// Ends a line, and builds its command.

part of walk

// Returns the index of the definition whose command the words so far make.
pub fn Walk.finish(self) -> Size fails Mistake {
  claim succeeds == @graph.accepts(@typed, @purpose)
  claim if fails mistake { @graph.is_mistake_at_end(@typed, @purpose, mistake) }
  claim if succeeds { @graph.accepts_as(result, @typed, @purpose) }

  proof @is_allowed_is_right()
  last = @steps.first_where(step => @can_end(step) and @ruled_out_at(step) is none) else {
    endings = @steps.filter(step => @can_end(step))
    if not endings.is_empty() {
      fail @ruled_out(
        endings,
        proof_only(@graph.paths(@typed).filter(path => @graph.can_end(path))),
      )
    }

    fail mistakes.incomplete(@typed.size, @typed.last()?.end else 0, @expected())
  }

  @graph.nodes[last.edge.to].definition
}

// Returns the command that the words so far make, in the traced definition.
pub fn Walk.command(self) -> Command {
  proved require @traced is some(traced) and @graph.accepts_as(traced, @typed, @purpose)
  claim if result.is_destructive and @purpose is :run(_) { result.is_spelled_out_in(@typed) }
  claim any path in @graph.paths(@typed) {
    @graph.gives(path, @typed, result)
      and if @purpose is :run(lists) { @graph.has_listed_names(path, result, lists) }
  }

  claim every index, word in @typed {
    @graph.respects_keywords(@typed[..index], word, result.arguments[index])
  }

  proof @is_allowed_is_right()
  last = @steps.find_where(
    step => @can_end(step)
      and @ruled_out_at(step) is none
      and @graph.nodes[step.edge.to].definition == @traced
  ) else panic("the words are a command of the traced definition")
  Definition { id, is_destructive, .. } = @definition(@steps[last].edge.to)
  command = Command { id, is_destructive, arguments: @arguments(last) }
  proof @graph.commands_respect_keywords(@typed, @steps[last].path, command)
  proof @graph.commands_have_listed_names(@typed, @steps[last].path, command, @purpose)
  command
}

fn Walk.can_end(self, step: Step) -> Bool { @graph.nodes[step.edge.to].can_end }

// Reads each word along the path of one traced step.
fn Walk.arguments(self, last: Size) -> List<Argument> {
  proved require last < @steps.size
  proved require @graph.nodes[@steps[last].edge.to].definition == @traced
  spec path = @steps[last].path
  claim result.size == @typed.size
  claim every index, argument in result { @graph.is_argument(path[index], @typed[index], argument) }

  var arguments = List<Argument>()
  for index, node in @trail.nodes(@marks[last]) {
    invariant arguments.size == index

    proof @graph.reads_each_word(@typed, path, index)
    label = @graph.nodes[node].label
    value: Value = match label {
      :keyword(_) => :keyword
      :value(slot) => slot.value_type.read(@typed[index]) else panic("the path took this value")
    }

    arguments.push(Argument { name: label.name(), value })
  }

  arguments
}
