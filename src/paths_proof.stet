// Lemmas about paths. None of this is built.

part of graph

// One more word keeps the paths that it can be read along.
pub proof fn Graph.one_more_word(self, typed: [Word], word: Word) {
  spec candidates = @onward(@paths(typed))
  claim every path in @paths(typed + [word]) {
    candidates.has(path) and not ends_in_repeat(path) and @means(word, @label(path), candidates)
  }

  claim every path in candidates {
    if not ends_in_repeat(path) and @means(word, @label(path), candidates) {
      @paths(typed + [word]).has(path)
    }
  }
}

// Once a line has gone wrong, no further words can put it right.
pub proof fn Graph.stays_wrong(self, typed: [Word], count: Int, purpose: Purpose) {
  require 0 <= count <= typed.size
  claim if @is_open(typed, purpose) { @is_open(typed[..count], purpose) }
  decreases typed.size

  if count < typed.size {
    before = typed[..typed.size - 1]
    @one_more_word(before, typed[before.size])
    prove every path in @paths(typed) {
      @paths(before).has(path[..before.size])
        and if @is_allowed(path, typed, purpose) {
          @is_allowed(path[..before.size], before, purpose)
        }
    }

    @stays_wrong(before, count, purpose)
  }
}

// A path reads each word by the rules, and stays in one definition.
pub proof fn Graph.reads_each_word(self, typed: [Word], path: [Edge], index: Int) {
  require @paths(typed).has(path), 0 <= index < typed.size
  claim @means(typed[index], @label_at(path[index]), @onward(@paths(typed[..index])))
  claim @edges_after(path[..index]).has(path[index])
  claim @onward(@paths(typed[..index])).has(path[..index + 1])
  claim @definition(path[..index + 1]) == @definition(path)
  decreases typed.size

  last = typed.size - 1
  @one_more_word(typed[..last], typed[last])
  prove typed[..last] + [typed[last]] == typed
  if index < last {
    @reads_each_word(typed[..last], path[..last], index)
    prove typed[..last][..index] == typed[..index]
    prove path[..last][..index] == path[..index]
    prove path[..last][..index + 1] == path[..index + 1]
  }
}

pub proof fn Graph.commands_respect_keywords(self, typed: [Word], path: [Edge], command: Command) {
  require @paths(typed).has(path), @gives(path, typed, command)
  claim every index, word in typed {
    @respects_keywords(typed[..index], word, command.arguments[index])
  } by {
    @reads_each_word(typed, path, index)
  }

  claim every index, argument in command.arguments {
    if argument.value is :keyword and argument.name != typed[index].text {
      @could_be_short(typed[..index], typed[index])
    }
  } by {
    @reads_each_word(typed, path, index)
  }
}

// Every completion can lead to a valid command.
pub proof fn Graph.choices_lead_to_commands(self, typed: [Word], lists: Lists) {
  claim every label in @choices(typed, :run(lists)) { @leads_to_command(typed, label, lists) }

  prove every path in @onward(@paths(typed)) {
    if @can_offer(path, typed, :run(lists)) { @leads_to_command(typed, @label(path), lists) }
  } by {
    prove every word: Word {
      if spells(word, @label(path)) { @can_be_finished(typed + [word], lists) }
    } by {
      // The word is read along this path, which can then be finished.
      @spelling_out_follows(typed, path, word, lists)
      @finishes(typed + [word], path, lists)
    }
  }
}

proof fn Graph.spelling_out_follows(self, typed: [Word], path: [Edge], word: Word, lists: Lists) {
  require @onward(@paths(typed)).has(path),
    @can_offer(path, typed, :run(lists)),
    spells(word, @label(path))
  claim @paths(typed + [word]).has(path) and @is_allowed(path, typed + [word], :run(lists))
}

// It types on, along edges that go forward and aren't options, until the command can end.
proof fn Graph.finishes(self, typed: [Word], path: [Edge], lists: Lists) {
  require not path.is_empty(),
    @paths(typed).has(path),
    @is_allowed(path, typed, :run(lists)),
    path[path.size - 1].to < @nodes.size
  claim @can_be_finished(typed, lists)
  decreases @nodes.size - path[path.size - 1].to

  at = path[path.size - 1].to
  node = @nodes[at]
  if node.can_end {
    @is_finished_by(typed, Words { list: [] }, lists)
  } else if node.edges.first_where(edge => edge.to > at and edge.pick is none) is some(edge) {
    word = typed_in_full(@label_at(edge))
    prove @onward(@paths(typed)).has(path + [edge])
    prove @can_offer(path + [edge], typed, :run(lists))
    @spelling_out_follows(typed, path + [edge], word, lists)
    @finishes(typed + [word], path + [edge], lists)
    prove every more: Words {
      if @accepts(typed + [word] + more.list, :run(lists)) { @can_be_finished(typed, lists) }
    } by {
      prove typed + [word] + more.list == typed + ([word] + more.list)
      @is_finished_by(typed, Words { list: [word] + more.list }, lists)
    }
  }
}

proof fn Graph.is_finished_by(self, typed: [Word], more: Words, lists: Lists) {
  require @accepts(typed + more.list, :run(lists))
  claim @can_be_finished(typed, lists)
}

fn typed_in_full(label: Label) -> Word {
  claim spells(result, label)
  claim never panics
  claim terminates

  match label {
    :keyword(text) => Word { text, is_quoted: false, start: 0, end: 0 }
    :value(slot) => {
      text: Text = if slot.value_type is :int(range) { "{range.low}" } else { "1" }
      Word { text, is_quoted: true, start: 0, end: 0 }
    }
  }
}
