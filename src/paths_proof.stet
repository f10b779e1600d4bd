// Lemmas about paths. None of this is built.

part of graph

// One more word keeps the paths that it can be read along.
pub proof fn Graph.one_more_word(self, typed: [Word], word: Word) {
  spec candidates = @onward(@paths(typed))
  claim every path in @paths(typed + [word]) {
    candidates.has(path) and not ends_in_repeat(path) and @means(word, @label(path), candidates)
  }

  claim every path in candidates {
    if not ends_in_repeat(path) and @means(word, @label(path), candidates) {
      @paths(typed + [word]).has(path)
    }
  }
}

// Once a line has gone wrong, no further words can put it right.
pub proof fn Graph.stays_wrong(self, typed: [Word], count: Int, purpose: Purpose) {
  require 0 <= count <= typed.size
  claim if @is_open(typed, purpose) { @is_open(typed[..count], purpose) }
  decreases typed.size

  if count < typed.size {
    before = typed[..typed.size - 1]
    @one_more_word(before, typed[before.size])
    prove before + [typed[before.size]] == typed
    prove every path in @paths(typed) {
      @paths(before).has(path[..before.size])
        and if @is_allowed(path, typed, purpose) {
          @is_allowed(path[..before.size], before, purpose)
        }
    }

    @stays_wrong(before, count, purpose)
  }
}
