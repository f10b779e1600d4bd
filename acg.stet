// Admin Console Grammar: compiles a daemon's usage lines into one structure that parses commands.

import ./src/command { Command }
import ./src/completions { Completions, are_usable_names, has_every_name }
import ./src/graph { Definition, Graph }
import ./src/lists { Lists }
import ./src/mistakes { Mistake }
import ./src/usage { GrammarError }
import ./src/walk
import ./src/words { Word }

// A compiled set of commands. Nothing changes it, so several threads can use one at once.
pub type Grammar { graph: Graph }

// Compiles the definitions, and keeps its own copy of them.
export fn Grammar.compile(definitions: [Definition]) -> Grammar fails GrammarError {
  claim if succeeds { result.graph.definitions == definitions }

  Grammar { graph: usage.compile(definitions) }
}

// Parses a whole line, which may be any bytes. Every list is empty.
export fn Grammar.parse(self, line: [u8]) -> Command fails Mistake {
  claim never panics
  claim terminates
  claim if @parse_with(line, Lists.new()) returns command { succeeds and result == command }
  claim if @parse_with(line, Lists.new()) fails mistake { fails own and own == mistake }

  @parse_with(line, Lists.new())
}

// Parses a whole line, and checks its names against the lists as they are now.
export fn Grammar.parse_with(self, line: [u8], lists: Lists) -> Command fails Mistake {
  claim never panics
  claim terminates

  // A line is accepted just when its words are a valid command.
  spec typed = words.split(line)
  claim succeeds == @graph.accepts(typed, :run(lists))

  // The words fit one definition, along a path that no list has a say in. The command has that
  // one's id and mark, and their values, and each value from a list is in it.
  claim if succeeds {
    any path in @graph.paths(typed) {
      @graph.gives(path, typed, result) and @graph.has_listed_names(path, result, lists)
    }
  }

  // A mistake points to the first word that went wrong, or just past the last if none did.
  claim if fails mistake {
    if @graph.is_open(typed, :run(lists)) {
      @graph.is_mistake_at_end(typed, :run(lists), mistake)
    } else {
      @graph.is_first_mistake(typed, :run(lists), mistake)
    }
  }

  // An exact keyword wins, and an abbreviation fits only one keyword at its position.
  claim if succeeds {
    every index, word in typed {
      @graph.respects_keywords(typed[..index], word, result.arguments[index])
    }
  }

  // The rest are harms that must never happen. A keyword is never taken from a word that's shorter,
  // if the command is destructive or the word ends in a digit.
  claim if succeeds {
    every index, argument in result.arguments {
      if argument.value is :keyword
          and (result.is_destructive or '0' <= line[typed[index].end - 1] <= '9') {
        line[typed[index].start..typed[index].end] == argument.name.bytes
      }
    }
  }

  // No word of a destructive command could have been short for a keyword, however it was read.
  claim if succeeds and result.is_destructive {
    every index, word in typed { not @graph.could_be_short(typed[..index], word) }
  }

  // C would cut a value short at a zero byte, and a terminal would obey an escape.
  claim if succeeds {
    every argument in result.arguments {
      if argument.value is :text(text) { not text.has_controls() }
    }
  }

  // Two lines are never taken for one, even if the first ends in a comment.
  claim if succeeds {
    every at in 0..words.line_end(line) { not words.is_break(line[at]) }
  }

  // What looks like a space, a dash or a quote is never taken for part of an unquoted word.
  claim if succeeds {
    every word in typed {
      word.is_quoted or not words.has_lookalike(line[word.start..word.end])
    }
  }

  // One walk finds the definition, and a second finds what each word is in it.
  all = words.split(line)
  definition = walk.follow(@graph, all, :run(lists)).finish()
  walk.follow(@graph, all, :run(lists), traced: definition).command()
}

// Adding a comment to a valid line never changes the command, so nothing in it reaches the daemon.
pub proof fn Grammar.ignores_comments(self, line: [u8], commented: [u8], lists: Lists) {
  require words.adds_comment(line, commented)
  claim if @parse_with(line, lists) returns command {
    @parse_with(commented, lists) returns same and same == command
  }

  if @parse_with(line, lists) returns _ { words.comments_change_no_word(line, commented) }
}

// Says what can come at the end of a partial line. Pass the line up to the cursor. It fails if a
// word before the last has already gone wrong. In a comment, it offers nothing. Every list is
// empty.
export fn Grammar.complete(self, line: [u8]) -> Completions fails Mistake {
  claim never panics
  claim terminates
  claim if @complete_with(line, Lists.new()) returns found { succeeds and result == found }
  claim if @complete_with(line, Lists.new()) fails mistake { fails own and own == mistake }

  @complete_with(line, Lists.new())
}

// Says what can come at the end of a partial line, with the lists as they are now.
export fn Grammar.complete_with(self, line: [u8], lists: Lists) -> Completions fails Mistake {
  claim never panics
  claim terminates

  // It gives all that can follow the finished words and fits the last one, and nothing else.
  spec typed = words.split_partial(line).0
  spec begun = words.split_partial(line).1
  spec choices = @graph.choices(typed, lists)
  claim succeeds == (@graph.is_open(typed, :run(lists)) and begun?.flaw is none)
  claim if succeeds and begun is some(last) { result.is_right_for(choices, last, lists) }
  claim if succeeds and begun is some(last) { has_every_name(result.names, last, choices, lists) }

  // In a comment, it offers nothing.
  claim if succeeds and begun is none {
    result.start == words.line_end(line)
      and result.keywords.is_empty()
      and result.placeholders.is_empty()
      and result.names.is_empty()
  }

  claim if fails mistake {
    if @graph.is_open(typed, :run(lists)) {
      begun is some(last) and mistake.refuses(typed.size, last)
    } else {
      @graph.is_first_mistake(typed, :run(lists), mistake)
    }
  }

  // Every completion can lead to a command that `parse_with` accepts with the same lists.
  claim if succeeds {
    every keyword in result.keywords { @graph.leads_to_command(typed, :keyword(keyword), lists) }
  }

  claim if succeeds {
    every placeholder in result.placeholders {
      any label in choices {
        label.usage() == placeholder and @graph.leads_to_command(typed, label, lists)
      }
    }
  }

  claim if succeeds and begun is some(last) {
    are_usable_names(result.names, @graph, typed, last, lists)
  }

  (finished, partial) = words.split_partial(line)
  proof @graph.choices_lead_to_commands(finished, lists)
  cursor = walk.follow(@graph, finished, :run(lists))
  if partial is some(word) { return cursor.complete(word) }
  Completions { start: words.line_end(line), keywords: [], placeholders: [], names: [] }
}

// Returns the definitions of the commands that can begin with these words, or all of them for a
// blank line. Reading about a destructive command does no harm, so it may be abbreviated here.
export fn Grammar.help(self, line: [u8]) -> List<Definition> fails Mistake {
  claim never panics
  claim terminates

  spec typed = words.split(line)
  claim succeeds == @graph.is_open(typed, :help)
  claim if succeeds { @graph.is_help_for(typed, result) }
  claim if fails mistake { @graph.is_first_mistake(typed, :help, mistake) }

  walk.follow(@graph, words.split(line), :help).definitions()
}
