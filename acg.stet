// Admin Console Grammar: compiles a daemon's usage lines into one structure that parses commands.

import ./src/command { Command }
import ./src/graph { Definition, Graph }
import ./src/mistakes { Mistake }
import ./src/usage { GrammarError }
import ./src/walk { Walk }
import ./src/words

// A compiled set of commands. Nothing changes it, so several threads can use one at once.
pub type Grammar { graph: Graph }

// Compiles the definitions, and keeps its own copy of them.
export fn Grammar.compile(definitions: [Definition]) -> Grammar fails GrammarError {
  Grammar { graph: usage.compile(definitions) }
}

// Parses a whole line, which may be any bytes.
export fn Grammar.parse(self, line: [u8]) -> Command fails Mistake {
  var cursor = Walk.new(@graph)
  for word in words.split(line) {
    cursor.advance(word)
    cursor.check_spelling()
  }

  cursor.finish()
}
