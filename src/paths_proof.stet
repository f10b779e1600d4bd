// Lemmas about paths. None of this is built.

part of graph

// One more word keeps the paths that it can be read along.
pub proof fn Graph.one_more_word(self, typed: [Word], word: Word) {
  spec candidates = @onward(@paths(typed))
  claim every path in @paths(typed + [word]) {
    candidates.has(path) and not ends_in_repeat(path) and @means(word, @label(path), candidates)
  }

  claim every path in candidates {
    if not ends_in_repeat(path) and @means(word, @label(path), candidates) {
      @paths(typed + [word]).has(path)
    }
  }
}

// Once a line has gone wrong, no further words can put it right.
pub proof fn Graph.stays_wrong(self, typed: [Word], count: Int, purpose: Purpose) {
  require 0 <= count <= typed.size
  claim if @is_open(typed, purpose) { @is_open(typed[..count], purpose) }
  decreases typed.size

  if count < typed.size {
    before = typed[..typed.size - 1]
    @one_more_word(before, typed[before.size])
    prove every path in @paths(typed) {
      @paths(before).has(path[..before.size])
        and if @is_allowed(path, typed, purpose) {
          @is_allowed(path[..before.size], before, purpose)
        }
    }

    @stays_wrong(before, count, purpose)
  }
}

// If some words can be read, so can the first of them.
pub proof fn Graph.has_paths_up_to(self, typed: [Word], count: Int) {
  require 0 <= count <= typed.size, not @paths(typed).is_empty()
  claim not @paths(typed[..count]).is_empty()
}

// A path reads each word by the rules, and stays in one definition.
pub proof fn Graph.reads_each_word(self, typed: [Word], path: [Edge], index: Int) {
  require @paths(typed).has(path), 0 <= index < typed.size
  claim @means(typed[index], @label_at(path[index]), @onward(@paths(typed[..index])))
  claim @edges_after(path[..index]).has(path[index])
  claim @onward(@paths(typed[..index])).has(path[..index + 1])
  claim @definition(path[..index + 1]) == @definition(path)
  decreases typed.size

  last = typed.size - 1
  @one_more_word(typed[..last], typed[last])
  prove typed[..last] + [typed[last]] == typed
  if index < last {
    @reads_each_word(typed[..last], path[..last], index)
    prove typed[..last][..index] == typed[..index]
    prove path[..last][..index] == path[..index]
    prove path[..last][..index + 1] == path[..index + 1]
  }
}

pub proof fn Graph.commands_respect_keywords(self, typed: [Word], path: [Edge], command: Command) {
  require @paths(typed).has(path), @gives(path, typed, command)
  claim every index, word in typed {
    @respects_keywords(typed[..index], word, command.arguments[index])
  } by {
    @reads_each_word(typed, path, index)
  }

  claim every index, argument in command.arguments {
    if argument.value is :keyword and argument.name != typed[index].text {
      @could_be_short(typed[..index], typed[index])
    }
  } by {
    @reads_each_word(typed, path, index)
  }
}

// A path with no missing name has each of its names in its list.
proof fn Graph.has_each_name(self, path: [Edge], typed: [Word], purpose: Purpose, index: Int) {
  require 0 <= index < typed.size == path.size, @first_missing_name(path, typed, purpose) is none
  claim not is_missing(typed[index].text, @label_at(path[index]), purpose)
  decreases typed.size

  last = typed.size - 1
  if index < last { @has_each_name(path[..last], typed[..last], purpose, index) }
}

pub proof fn Graph.commands_have_listed_names(
  self,
  typed: [Word],
  path: [Edge],
  command: Command,
  purpose: Purpose,
) {
  require @gives(path, typed, command), @is_allowed(path, typed, purpose)
  claim if purpose is :run(lists) { @has_listed_names(path, command, lists) }

  prove every index, word in typed {
    not is_missing(word.text, @label_at(path[index]), purpose)
  } by {
    @has_each_name(path, typed, purpose, index)
  }
}

// If none of the grammar's lists is empty, looking ahead holds nothing back.
pub proof fn Graph.only_empty_lists_block(self, lists: Lists) {
  claim if every node in @nodes { not needs_empty_list(node.label, lists) } {
    every at in 0..@nodes.size { @has_way_out(at, lists) }
  }
}

// Every completion can lead to a valid command.
pub proof fn Graph.choices_lead_to_commands(self, typed: [Word], lists: Lists) {
  claim every label in @choices(typed, lists) { @leads_to_command(typed, label, lists) }

  prove every path in @onward(@paths(typed)) {
    if @can_offer(path, typed, lists) { @leads_to_command(typed, @label(path), lists) }
  } by {
    prove every word: Word {
      if spells(word, @label(path), lists) { @can_be_finished(typed + [word], lists) }
    } by {
      // The word is read along this path, which can then be finished.
      @spelling_out_follows(typed, path, word, lists)
      @finishes(typed + [word], path, lists)
    }
  }
}

// So can a name for one of them, with or without quotes.
pub proof fn Graph.names_lead_to_commands(self, typed: [Word], word: Word, lists: Lists) {
  require @is_plainly_text(typed, word)
  require any label in @choices(typed, lists) { takes_name(label, word.text, lists) }
  claim @name_leads_to_command(typed, word, lists)

  prove every path in @onward(@paths(typed)) {
    if @can_offer(path, typed, lists) and takes_name(@label(path), word.text, lists) {
      @name_leads_to_command(typed, word, lists)
    }
  } by {
    @spelling_out_follows(typed, path, word, lists)
    @finishes(typed + [word], path, lists)
  }
}

proof fn Graph.spelling_out_follows(self, typed: [Word], path: [Edge], word: Word, lists: Lists) {
  require @onward(@paths(typed)).has(path),
    @can_offer(path, typed, lists),
    spells(word, @label(path), lists)
      or (@is_plainly_text(typed, word) and takes_name(@label(path), word.text, lists))
  claim @paths(typed + [word]).has(path) and @is_allowed(path, typed + [word], :run(lists))
}

// One more word keeps a path's first missing name, or may be that name.
pub proof fn Graph.one_more_name(self, path: [Edge], typed: [Word], word: Word, purpose: Purpose) {
  require path.size == typed.size + 1

  spec before = @first_missing_name(path[..typed.size], typed, purpose)
  claim @first_missing_name(path, typed, purpose) == before
  claim @first_missing_name(path, typed + [word], purpose)
    == if before is none and is_missing(word.text, @label(path), purpose) {
      typed.size
    } else {
      before
    }
}

// It types on, along edges that go forward and aren't options, until the command can end.
proof fn Graph.finishes(self, typed: [Word], path: [Edge], lists: Lists) {
  require not path.is_empty(),
    @paths(typed).has(path),
    @is_allowed(path, typed, :run(lists)),
    @has_way_out(path[path.size - 1].to, lists)
  claim @can_be_finished(typed, lists)
  decreases @nodes.size - path[path.size - 1].to

  at = path[path.size - 1].to
  node = @nodes[at]
  if node.can_end {
    @is_finished_by(typed, Words { list: [] }, lists)
  } else if node.edges.first_where(
    edge => edge.to > at and edge.pick is none and @has_way_out(edge.to, lists)
  ) is some(edge) {
    word = typed_in_full(@label_at(edge), lists)
    prove @onward(@paths(typed)).has(path + [edge])
    @one_more_name(path + [edge], typed, word, :run(lists))
    prove @can_offer(path + [edge], typed, lists)
    @spelling_out_follows(typed, path + [edge], word, lists)
    @finishes(typed + [word], path + [edge], lists)
    prove every more: Words {
      if @accepts(typed + [word] + more.list, :run(lists)) { @can_be_finished(typed, lists) }
    } by {
      prove typed + [word] + more.list == typed + ([word] + more.list)
      @is_finished_by(typed, Words { list: [word] + more.list }, lists)
    }
  }
}

proof fn Graph.is_finished_by(self, typed: [Word], more: Words, lists: Lists) {
  require @accepts(typed + more.list, :run(lists))
  claim @can_be_finished(typed, lists)
}

fn typed_in_full(label: Label, lists: Lists) -> Word {
  claim needs_empty_list(label, lists) or spells(result, label, lists)
  claim never panics
  claim terminates

  match label {
    :keyword(text) => Word { text, is_quoted: false, start: 0, end: 0 }
    :value(slot) => {
      text: Text = match slot.value_type {
        :int(range) => "{range.low}"
        :listed(list) => lists.example(list)
        :text | :size => "1"
      }

      Word { text, is_quoted: true, start: 0, end: 0 }
    }
  }
}
