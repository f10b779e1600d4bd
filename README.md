# Admin Console Grammar
A library for C that compiles a daemon's usage lines into one structure. That structure parses
abbreviated commands, offers completions, gives help and points to the first word that went wrong. The
terminal and the carrying out of commands stay with the caller.

## Try it
    stet release acg.stet --lib c -o out
    cc -O2 -iquote out hosts/c/console.c out/acg_rt.c out/libacg.a -pthread -o out/console
    out/console

[console.c](hosts/c/console.c) is a pretend storage daemon to start from. It shows no prompt, so `>`
only marks what's typed here.

    > vol cr logs 1M rep 3 thin
    creating logs: 1048576 bytes, thin, replicas: 3
    > volume de?  # which ones?
    next: delete describe
    > volume delete l?
    next: logs
    > volume describe lgos
    'lgos' is not in volumes: did you mean 'logs'?
    > volume craete logs 1G
    unknown word 'craete': did you mean 'create'?
    > vol delete logs
    this command is destructive, so 'vol' has to be spelled out as 'volume'

It also underlines the word that went wrong.

## Call it
```c
#include <stdio.h>
#include <string.h>
#include "acg.h"

#define TEXT(literal) {literal, sizeof literal - 1, 0}

int main(int argc, char **argv) {
  acg_Definition definitions[] = {
    {.id = 1, .usage = TEXT("volume show <name>")},
    {.id = 2, .usage = TEXT("volume delete <name> [--force]"), .is_destructive = true},
  };
  acg_GrammarOrGrammarError grammar = acg_Grammar_compile((acg_DefinitionSlice){definitions, 2});
  if (grammar.kind == acg_GrammarOrGrammarError_failed) {
    printf("%.*s\n", (int)grammar.failed.message.size, grammar.failed.message.data);
    acg_drop_GrammarError(&grammar.failed);
    return 1;
  }

  const char *line = argc > 1 ? argv[1] : "vol sh logs";
  acg_CommandOrMistake parsed = acg_Grammar_parse(&grammar.ok, (acg_Bytes){(const uint8_t *)line, strlen(line)});
  if (parsed.kind == acg_CommandOrMistake_ok) {
    acg_Str name = acg_Command_text(&parsed.ok, (acg_Str){"name", 4}).value;
    printf("command %d on %.*s\n", (int)parsed.ok.id, (int)name.size, name.data);  // command 1 on logs
    acg_drop_Command(&parsed.ok);
  } else {
    printf("%.*s\n", (int)parsed.failed.message.size, parsed.failed.message.data);
    acg_drop_Mistake(&parsed.failed);
  }
  acg_drop_Grammar(&grammar.ok);
}
```

| Function | Gives |
|-|-|
| `acg_Grammar_compile` | A grammar, or the definition and the offset at which it was refused |
| `acg_Grammar_parse` | The command's id, and an argument for each word |
| `acg_Grammar_complete` | The keywords and placeholders that can come at the end of a partial line |
| `acg_Grammar_parse_with`, `_complete_with` | The same with [lists of names](#lists-of-names), and the names that can come next |
| `acg_Grammar_help` | The definitions of the commands that begin with some words |
| `acg_Command_has_keyword`, `_text`, `_number` | An argument, by its name |
| `acg_blank_comments` | Nothing, but overwrites a line's [comments](#comments) with spaces |

Parsing, completion and help can give an `acg_Mistake` instead. It has the kind of problem, the word's
index and byte offsets, what was expected, perhaps a spelling suggestion, and a message. An `ambiguous`
one expects every keyword that the word begins, even one that's been ruled out. The generated acg.h documents
each type.

Free each result with its `acg_drop_` function. Strings have a size, and no zero byte at the end. Several
threads can use one grammar at once. A typed line may be any bytes, but the daemon's own strings have to
be UTF-8. If one isn't, or memory runs out, the process aborts, unless the call is inside `acg_TRY` (see
acg_rt.h). Limit a line's length where you read it. Each word takes about 250 bytes besides its text,
however many commands it fits, or more if one usage line has many places for it. Its time grows with how
many keywords and values could come at its position.

Compile once, on a thread that has 1 MiB of stack to spare. The memory that compiling takes grows in step
with the number of commands, and so does the time, if each has a keyword that few others do.

| Commands | Each is like | Time | Peak memory |
|-:|-|-:|-:|
| 2,000 | `group verb <name>` | 0.004 s | 4 MB |
| 5,000 | `group <name> verb` with two options | 0.02 s | 13 MB |
| 2,000 | `group verb <name>` with 20 options, first or last | 0.1 to 0.2 s | 50 to 82 MB |
| 5,000 | The same, with the options first | 0.5 s | 196 MB |

The time grows with the square of how many commands are made of the same few keywords. 2,000 that are each a
row of `on` and `off` take 0.4 s, or up to 10 s if they all begin with 20 options. One group of options, or
one repeated choice, keeps memory by the square of its size: 14 MB for 500 options.

## Usage lines
| Write | For |
|-|-|
| `volume`, `--force` | A keyword, of ASCII letters, digits, `-` and `_`. Case matters. |
| `<name>`, `<name:text>` | Any word. If it begins with `-`, it has to be typed in quotes. |
| `<vol:@volumes>` | The same, if it's in the list `volumes`. A list's label is spelled like a keyword. |
| `<n:int>`, `<n:1..8>` | A decimal integer of 64 bits, or one in a range that includes both ends |
| `<n:size>` | A number of bytes, perhaps followed by K, M, G, T, P or E, which are powers of 1024 |
| `(a \| b <x>)` | A choice |
| `[a]`, `[a \| b]` | A part that may be left out |
| `<x>...`, `(a <x>)...` | One or more |
| `{[a \| b] [c <x>] [d <y>]...}` | Options in any order. Each begins with a keyword, and can be given once, or often if `...` follows it. |

Brackets can be nested 64 deep. A grammar is refused if a line could be read in two ways, as with
`show [<a>] [<b>]` or `show (<id:int> | <name>)`. Tell them apart with a keyword. The check errs toward
refusing: it supposes that any two value types overlap, and that any option may be repeated.

## Typed lines
Spaces and tabs separate words, and a line break at the end is ignored. A word in double quotes is always
a value, and in it `\"` is a quote and `\\` a backslash. Control characters are refused. Any other word is
the first of these that applies at its position:
1. A keyword in full, if it's a keyword at that position.
2. A value, if it fits the type.
3. An abbreviation, if it begins just one keyword, isn't only dashes and doesn't end in an ASCII digit.
   So `raid1` is never `raid10`, though that's offered as a completion while it's being typed.

So a keyword can't be abbreviated where text could come too, unless it begins with a dash. An unquoted
value is *doubtful* if it could abbreviate one or more keywords at its position: it begins them, isn't only
dashes and doesn't end in a digit. A harmless command takes it like any other value.

A destructive command is refused if any word is abbreviated or doubtful, and isn't offered as a completion
after one. So with `snap delete <name>...` and `snap delete dry-run <name>...`, the line
`snap delete dry a` deletes nothing. To delete a snapshot named `dry`, put it in quotes. Help accepts both
kinds of word.

## Pasted text
A wiki or a word processor can change `--dry-run` to `–dry-run`, or a space to a no-break space, and a shell
user may write `'my disk'`. So that these don't become names, a word that isn't in double quotes is
`bad_character` if it has a *look-alike*:
- anywhere, one of the spaces U+00A0, U+1680, U+2000 to U+200B, U+2028, U+2029, U+202F, U+205F, U+3000 or U+FEFF
- at its start, `'`, or one of the dashes and quotes U+2010 to U+2015, U+2018 to U+201F or U+2212

That goes for every command, and for help and completion. The message gives the first one's number. A word
that's unreadable for another reason keeps that mistake. In double quotes and comments these are ordinary
characters, and a listed name that has a look-alike is offered and suggested in quotes.

## Comments
A `#` where a word would begin starts a comment, so `snap delete a # old` deletes only `a`. Inside a word or
quotes it's an ordinary character, as in `a#1` or `"#1"`. A name that begins with one has to be typed in
quotes, and is offered and suggested that way. Usage lines have no comments.

A comment runs to the end of the line, and may hold any bytes, such as a stray quote. It stops only at a CR
or LF. If that isn't the line's final break, it begins a word, which is refused as `bad_character`. So a
second line is never silently lost.

Parsing and help answer as they would without the comment, though offsets count its bytes. A line with only
a comment is like a blank one. Completing a line that ends in a comment offers nothing, and its `start` is
the line's end, before any final break. The words before the comment are finished, so if one has gone wrong,
completing gives that mistake.

Pass lines to the library as they were typed. A caller that also looks at them itself, as the console does
for a final `?`, can call `acg_blank_comments` first. That changes no command, help or offset, but the line
no longer ends in a comment when it's completed.

## Lists of names
The daemon keeps the names that it has now in an `acg_Lists`, which it can change between calls.
```c
acg_Lists lists;
acg_Lists_new(&lists);
acg_Lists_add(&lists, (acg_Str){"volumes", 7}, (acg_Bytes){(const uint8_t *)"logs", 4});
acg_CommandOrMistake parsed = acg_Grammar_parse_with(&grammar, line, &lists);
...
acg_drop_Lists(&lists);
```
`acg_Lists_add` and `_remove` say whether the list changed, and `_set` replaces a whole list. Names are
copied, and may be any bytes, in any order, perhaps repeated. One that has a control character or isn't
UTF-8 is ignored. A list that wasn't supplied is empty, as they all are for `acg_Grammar_parse` and
`_complete`. Threads may each have their own lists, or share some while no thread is changing them.

The word for `<vol:@volumes>` is read just as for `<vol>`, and then has to be in the list, byte for byte.
So a name is never abbreviated, and with `stop (<vol:@volumes> | all)`, the line `stop a` never stops them
all. A missing name rules out the readings that need it, and if none is left, the mistake is
`unknown_name`. It suggests the nearest name or keyword, but for a word in quotes only a name. Help needs no
lists, and takes any text.

Completions have the `names` that can come next and begin with the last word's text, sorted by their own
bytes. Like a suggestion, each has any quotes that it needs. A list's placeholder is shown for an empty word,
or one of its names. Nothing is offered unless the line can then be finished, so with no pools, a command or
an option that needs one isn't offered.

With 100,000 names, a line of 1,000 of them takes about 1 ms. Offering them all, or suggesting one, takes
longer the longer they are, and stays within a tenth of a second for names of up to 100 bytes. Offering names
that are mostly quotes or backslashes may take longer than that, and so may longer names, which are allowed.

| Bytes in each name | Offering them all | A suggestion |
|-:|-:|-:|
| 12 | 0.02 s | 0.015 s |
| 36 | 0.02 s | 0.035 s |
| 64 | 0.03 s | 0.06 s |
| 100 | 0.06 to 0.09 s | 0.06 to 0.08 s |
| 128 | 0.07 s | 0.06 to 0.12 s |
| 210 to 255 | 0.08 s | 0.16 to 0.22 s |

## What isn't refused
These lines follow the rules, so they reach the daemon with no warning, even in a destructive command.
- Where any text may come, a safety word without dashes becomes a name if it's misspelled or out of place.
  With `snap delete <name>... [dry-run]`, both `snap delete a dryrun` and `snap delete dry-run a` really
  delete `a`.
- A semicolon separates nothing, so `snap delete a; snap list b` has `b` among its names.
- An unquoted `#1` hides the rest of the line, so `snap delete a #1 dry-run` really deletes `a`.
- A name may be empty, as in `snap delete ""`. Don't take that for a prefix, or for all.

So write safety words with dashes, as in `--dry-run`, which is refused if the rest of it is misspelled or it's
out of place. And take a destructive command's names from a list, as in `<name:@snaps>`, which refuses stray
words unless they're names in it. Neither helps with what a `#` hides.

## What's proved
These are proved of the functions that C calls, in [acg.stet](acg.stet), for every line, every compiled
grammar and any lists. They're about the compiled structure: that it means what your usage lines say is
[only tested](#whats-only-tested). [src/paths.stet](src/paths.stet) defines their terms. `parse` and `complete`
stand for their `_with` forms too, and are proved to answer as those do with no lists.

**Words and comments**
- Only blanks, comments and the final break are left out of a line's words, and no word begins with an
  unquoted `#`.
- Adding a blank and a comment to a valid line gives the very same command, whatever the comment holds.
- A line is never accepted if it has a CR or LF before its final break, even after a comment.
- A line is never accepted if a word that isn't in double quotes has a look-alike.
- An unquoted word is unreadable just when it has a double quote, a control character or a look-alike, or
  isn't UTF-8. A quoted word is readable just when it ends at its closing quote, and is UTF-8 with no control
  character.

**Commands**
- `parse` accepts a line just when its words make a valid command. The result has the id and the destructive
  mark of the definition that they fit, even if others share that id, and an argument for each word.
- An unquoted word that's a keyword at its position is never read as anything else. Any other word is only
  read as a keyword if that's the one keyword there that it begins. A quoted word never is. An option that
  was already given still counts as a keyword there.
- A word that ends in a digit is never read as a longer keyword.
- A destructive command has each of its keywords in the line, byte for byte, and no doubtful value.
- A number is the one that was typed, and is in its range. A text is the very bytes that were typed, without
  any quotes around them and with their escapes undone. It has no control characters.
- A value from a list is in that list, byte for byte. The lists can rule out a way to read a line, but never
  add or change one. `add`, `remove` and `set` change a list as described above, and no other list.
- Looking up an argument finds the first one of that name and kind.

**Completions**
- If a line ends in a comment, `complete` offers nothing, from the line's end, unless a word before the
  comment has gone wrong. Then it gives that mistake.
- For other lines, it offers just the keywords and names that can come next and begin with the last word's
  text. It shows the placeholders that can come next, if that text is empty or is already such a value.
- It leaves out whatever can't be finished because a list is empty. It doesn't try options or repeats as a way
  around that list.
- Whatever it offers can lead to a command that's valid with the same lists. A placeholder can, if its value
  is typed in quotes, and is from its list if it has one.

Two parts of completing are only tested:
- That what's offered works once it's put in the line. The proofs choose the keywords and names, but don't
  cover how a name is written. So it's only tested that a volume named `all` is offered as `"all"` where `all`
  is a keyword, and is read back as that volume.
- What the last word's text is while its quote is still open, as in `volume stop "my`.

**Help, mistakes and safety**
- `help` lists just the definitions that the words can begin.
- A mistake has the index and the offsets of the first word that can't follow those before it. If the line is
  incomplete, it points just past the last word.
- For `not_spelled_out` and `unknown_name`, it points to the word that ruled the command out. If the line
  could have been several commands, it's about the one that was ruled out last.
- For a word in quotes, `unknown_name` suggests nothing but a name from one of the lists, and never a keyword.
- No line makes `parse`, `complete`, `help` or `blank_comments` panic or loop forever, though memory can
  run out.

## What's checked at run time
Each time that a grammar is compiled, its structure is checked: it has no dead ends, no edge leads from
one definition into another, each option begins with a keyword, and it's marked if it uses a list. The
proofs rely on that. Only a bug in the library could fail the check, and `compile` would then panic.

## What's only tested
The proofs begin at the compiled structure. Of `compile`, it's only proved that it keeps the definitions
as they were given. So these are only tested:
- That the structure means what the usage lines say, with the right names, types and placeholders.
- That a grammar is refused just when it should be, and so that a line has only one meaning,
  whatever the lists are.
- That taking an option or a repeat is never the only way around an empty list.
- That no usage line makes `compile` panic.
- The two parts of completing that are named above, and that a name is only in quotes when it has to be.
- That a word is unreadable for the right reason, and so whether it can still be completed.
- That a comment leaves help and mistakes just as they were, and which bytes `blank_comments` overwrites.
- A mistake's `expected` list and message, and its kind, unless that's `incomplete`, `not_spelled_out` or
  `unknown_name`.
- That a suggestion is made when it should be, is the nearest, comes from the right list, and is read as that
  name once it's put in the line.
- The order of completions and of help, and that neither has repeats.

On random grammars and lists, `compile`, `parse`, `complete` and `help` are compared with a plain model that
has no graph. That covers which grammars are refused, lines of up to 13 words, and all of a mistake but its
message. Another model says where words and comments are, in short lines of odd bytes and random long ones.

test/hosts.sh runs the C callers under the address and undefined-behavior sanitizers, with threads, 2,000
commands, 500 options, 100,000 names and a line of 200,000 words. It also caps the library's heap, to test
how the memory for compiling and for reading a line grows. The figures above were measured by hand. Calls
with 100,000 names of 100 bytes, or one name of a megabyte, have their times tested against half a second, and
compiling commands that begin with 20 options against 5 s. No other times are tested.
