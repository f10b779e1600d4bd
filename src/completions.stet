// What a partial line is completed with, and the terms that the claims about that use.

import ./graph { Graph, Label, begins, is_missing, is_value_for, takes_name }
import ./lists { Lists }
import ./words { Word }

// What can be typed in place of the line's last word, which begins at the byte offset `start`. Each
// list is sorted. `placeholders` are hints such as `<size:size>`, to be shown and not inserted. One
// is listed if the word's text is still empty, or is already such a value. Nothing is listed unless
// the line can then be finished with the present lists.
pub data Completions {
  start: Size,
  keywords: List<Text>,
  placeholders: List<Text>,
  names: List<Text>,  // Each has any quotes that it needs, and they're sorted as if they had none.
}

// These are just the choices that could take the place of a word that's still being typed.
pub spec fn Completions.is_right_for(self, choices: [Label], partial: Word, lists: Lists) -> Bool {
  @start == partial.start
    and (every text in @keywords {
      choices.has(:keyword(text)) and begins(partial, :keyword(text))
    })
    and (every text in @placeholders {
      any label in choices { may_become(partial, label, lists) and label.usage() == text }
    })
    and (every label in choices {
      if begins(partial, label) { @keywords.has(label.usage()) }
    })
    and every label in choices {
      if may_become(partial, label, lists) { @placeholders.has(label.usage()) }
    }
}

spec fn may_become(partial: Word, label: Label, lists: Lists) -> Bool {
  label is :value(_)
    and (partial.text.is_empty()
      or (is_value_for(partial, label) and not is_missing(partial.text, label, :run(lists))))
}

// One of the choices takes this name, and it begins with the word's text.
pub spec fn may_be_named(partial: Word, name: Str, choices: [Label], lists: Lists) -> Bool {
  name.starts_with(partial.text) and any label in choices { takes_name(label, name, lists) }
}

// No name that could take the word's place is left out.
pub spec fn has_every_name(offered: [Text], partial: Word, choices: [Label], lists: Lists) -> Bool {
  every name: Text {
    if may_be_named(partial, name, choices, lists) {
      any word: Word { word.text == name and offered.has(word.spelling()) }
    }
  }
}

// Each offer is how such a name is typed after the words, so that it's read as itself and can lead
// to a valid command.
pub spec fn are_usable_names(
  offered: [Text],
  graph: Graph,
  typed: [Word],
  partial: Word,
  lists: Lists,
) -> Bool {
  every text in offered {
    any word: Word {
      word.spelling() == text
        and may_be_named(partial, word.text, graph.choices(typed, lists), lists)
        and graph.name_leads_to_command(typed, word, lists)
    }
  }
}
