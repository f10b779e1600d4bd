// Lemmas about paths. None of this is built.

part of graph

// One more word keeps the paths that it can be read along.
pub proof fn Graph.one_more_word(self, typed: [Word], word: Word) {
  spec candidates = @onward(@paths(typed))
  claim every path in @paths(typed + [word]) {
    candidates.has(path) and not ends_in_repeat(path) and @means(word, @label(path), candidates)
  }

  claim every path in candidates {
    if not ends_in_repeat(path) and @means(word, @label(path), candidates) {
      @paths(typed + [word]).has(path)
    }
  }
}

// Once a line has gone wrong, no further words can put it right.
pub proof fn Graph.stays_wrong(self, typed: [Word], count: Int, purpose: Purpose) {
  require 0 <= count <= typed.size
  claim if @is_open(typed, purpose) { @is_open(typed[..count], purpose) }
  decreases typed.size

  if count < typed.size {
    before = typed[..typed.size - 1]
    @one_more_word(before, typed[before.size])
    prove before + [typed[before.size]] == typed
    prove every path in @paths(typed) {
      @paths(before).has(path[..before.size])
        and if @is_allowed(path, typed, purpose) {
          @is_allowed(path[..before.size], before, purpose)
        }
    }

    @stays_wrong(before, count, purpose)
  }
}

// A path reads each word by the rules, and stays in one definition.
pub proof fn Graph.reads_each_word(self, typed: [Word], path: [Edge], index: Int) {
  require @paths(typed).has(path), 0 <= index < typed.size
  claim @means(typed[index], @label_at(path[index]), @onward(@paths(typed[..index])))
  claim @edges_after(path[..index]).has(path[index])
  claim @definition(path[..index + 1]) == @definition(path)
  decreases typed.size

  last = typed.size - 1
  @one_more_word(typed[..last], typed[last])
  prove typed[..last] + [typed[last]] == typed
  if index < last {
    @reads_each_word(typed[..last], path[..last], index)
    prove typed[..last][..index] == typed[..index]
    prove path[..last][..index] == path[..index]
    prove path[..last][..index + 1] == path[..index + 1]
  }
}

pub proof fn Graph.commands_respect_keywords(self, typed: [Word], path: [Edge], command: Command) {
  require @paths(typed).has(path), @gives(path, typed, command)
  claim every index, word in typed {
    @respects_keywords(typed[..index], word, command.arguments[index])
  } by {
    @reads_each_word(typed, path, index)
  }
}
