# Admin Console Grammar
This is a library for a daemon in C that administrators type commands into. You describe each command once,
in a usage line such as `volume delete <name> [--force]`. The library then parses what's typed, offers
completions, lists help and points to the first word that went wrong, so your help can't drift from your
parser. Keywords may be abbreviated, except in commands that you mark as destructive. Your daemon still reads
the terminal and carries out the commands.

Before you add a destructive command, read [What isn't refused](#what-isnt-refused).

## Try it
These commands build the library and run [console.c](hosts/c/console.c), a pretend storage daemon that you can
start from.

    stet release acg.stet --lib c -o out
    cc -O2 -iquote out hosts/c/console.c out/acg_rt.c out/libacg.a -pthread -o out/console
    out/console

The console shows no prompt. Here `>` marks what you type, and `|` marks what it prints.

    > vol cr logs 1M rep 3 thin
    | creating logs: 1048576 bytes, thin, replicas: 3
    > volume de?  # which ones?
    | next: delete describe
    > volume delete l?
    | next: logs
    > volume describe lgos
    |                 ^^^^
    | 'lgos' is not in volumes: did you mean 'logs'?
    > volume craete logs 1G
    |        ^^^^^^
    | unknown word 'craete': did you mean 'create'?
    > vol delete logs
    | ^^^
    | this command is destructive, so 'vol' has to be spelled out as 'volume'

## Call it from C
Compile your usage lines once, and then parse each line as it was typed. You get either a command with its
arguments, or a mistake with a message to show. Free each result with its `acg_drop_` function. This program
builds in the same way as the console.
```c
#include <stdio.h>
#include <string.h>
#include "acg.h"

#define TEXT(literal) {literal, sizeof literal - 1, 0}

int main(int argc, char **argv) {
  acg_Definition definitions[] = {
    {.id = 1, .usage = TEXT("volume show <name>")},
    {.id = 2, .usage = TEXT("volume delete <name> [--force]"), .is_destructive = true},
  };
  acg_GrammarOrGrammarError grammar = acg_Grammar_compile((acg_DefinitionSlice){definitions, 2});
  if (grammar.kind == acg_GrammarOrGrammarError_failed) {
    printf("%.*s\n", (int)grammar.failed.message.size, grammar.failed.message.data);
    acg_drop_GrammarError(&grammar.failed);
    return 1;
  }

  const char *line = argc > 1 ? argv[1] : "vol sh logs";
  acg_CommandOrMistake parsed = acg_Grammar_parse(&grammar.ok, (acg_Bytes){(const uint8_t *)line, strlen(line)});
  if (parsed.kind == acg_CommandOrMistake_ok) {
    acg_Str name = acg_Command_text(&parsed.ok, (acg_Str){"name", 4}).value;
    printf("command %d on %.*s\n", (int)parsed.ok.id, (int)name.size, name.data);  // command 1 on logs
    acg_drop_Command(&parsed.ok);
  } else {
    printf("%.*s\n", (int)parsed.failed.message.size, parsed.failed.message.data);
    acg_drop_Mistake(&parsed.failed);
  }
  acg_drop_Grammar(&grammar.ok);
}
```

The [reference](#reference) has the other functions, and the rules for usage lines and typed lines.

## What isn't refused
These lines follow the rules, so they reach the daemon with no warning, even in a destructive command.
- Where any text may come, a safety word without dashes becomes a name if it's misspelled or out of place.
  With `snap delete <name>... [dry-run]`, both `snap delete a dryrun` and `snap delete dry-run a` really
  delete `a`.
- A semicolon separates nothing, so `snap delete a; snap list b` has `b` among its names.
- An unquoted `#1` hides the rest of the line, so `snap delete a #1 dry-run` really deletes `a`.
- A name may be empty, as in `snap delete ""`. Don't take that for a prefix, or for all.

So write safety words with dashes, as in `--dry-run`, which is refused if the rest of it is misspelled or it's
out of place. And take a destructive command's names from a list, as in `<name:@snaps>`, which refuses stray
words unless they're names in it. Neither helps with what a `#` hides.

## What's proved
The proofs cover every line, every compiled grammar and any lists of names. They begin at the compiled
grammar, so it's [only tested](#whats-only-tested) that this means what your usage lines say. The claims are
on the functions that C calls, most of them in [acg.stet](acg.stet).

**Parsing accepts a line just when its words make a valid command.** The command has the id and the destructive
mark of the definition that the words fit, and an argument for each word. A number is the one that was typed,
and is in its range. A text is the bytes that were typed, with its quotes and escapes undone, and has no control
character. Looking up an argument finds the first of that name and kind.

**A word is never taken for the wrong keyword.** An unquoted keyword in full always wins, and an abbreviation
has to begin just one keyword at its position. A quoted word is never a keyword, and a word that ends in a digit
is never a longer one. A destructive command has each of its keywords in the line, byte for byte, and no value
that could have been short for a keyword.

**A name from a list is in that list.** The lists can rule out a way to read a line, but never add or change
one. Adding, removing and setting names change just the names that they should, and a call that takes no lists
answers as if they were all empty.

**Nothing is hidden in a line.** Only blanks, comments and the final line break are left out of its words, and
adding a blank and a comment to a valid line gives the very same command. A line is never accepted if it has
a line break before its final one. A word counts as unreadable, and is never accepted, just when it has a control
character, broken UTF-8, a misplaced or unclosed quote, or a [look-alike](#pasted-text) outside quotes.

**Every completion can lead to a valid command** with the same lists, though a placeholder's value may need
quotes. Writing it into the line is only tested. What's offered is just what can come next, fits the last word
and isn't blocked by an empty list, and nothing is offered in a comment. Help lists just the commands that the
words can begin.

**A mistake points to the first word that went wrong,** or just past the last if the line is incomplete. If an
abbreviation or a missing name ruled out several commands, it points to the word that ruled out the last of them.
For a quoted word that isn't in its list, only a listed name is suggested, and never a keyword.

**No line makes the library panic or loop forever,** though memory can run out.

The proofs rely on a compiled grammar being well formed, with no dead ends for example. That's checked each time
that one is compiled, and only a bug in the library could fail the check and cause a panic.

## What's only tested
- Compiling is only tested, apart from keeping the definitions as they were given. That includes refusing the
  right grammars, so that no line has two meanings, and never panicking. It also includes that an option or
  a repeat is never the only way around an empty list, which completing takes for granted.
- The proofs choose what's offered, but not how it's written. So it's only tested that an offered or suggested
  word works once it's put in the line, and that a name is in quotes just when it has to be. The last word's
  text while its quote is still open, as in `volume stop "my`, is only tested too.
- A mistake's message and what it expected are only tested. So is its kind, unless that's `incomplete`,
  `not_spelled_out` or `unknown_name`. That includes why a word is unreadable, and so whether it can be completed.
- It's only tested that a suggestion is made when it should be, is the nearest, and comes from the right list.
- It's only tested that a comment leaves help and mistakes as they were, and which bytes `acg_blank_comments`
  overwrites.
- It's only tested that completions and help are in order, and have no repeats.

`stet prove` checks the proofs, and `stet test --scripts` runs the tests. These compare the library with a plain
model on random grammars and lines. They also run the sample console and a C caller under sanitizers, with
threads, huge inputs and capped memory.

## Reference
### Functions
| Function | Gives |
|-|-|
| `acg_Grammar_compile` | A grammar, or the definition and the offset at which it was refused |
| `acg_Grammar_parse` | The command's id, and an argument for each word |
| `acg_Grammar_complete` | The keywords and placeholders that can come at the end of a partial line |
| `acg_Grammar_parse_with`, `_complete_with` | The same with [lists of names](#lists-of-names), and the names that can come next |
| `acg_Grammar_help` | The definitions of the commands that begin with some words |
| `acg_Command_has_keyword`, `_text`, `_number` | An argument, by its name |
| `acg_blank_comments` | Nothing, but overwrites a line's [comments](#comments) with spaces |

Parsing, completion and help can give an `acg_Mistake` instead. It has the kind of problem, the word's index and
byte offsets, what was expected, perhaps a spelling suggestion, and a message. The generated acg.h documents
each type.

Strings have a size, and no zero byte at the end. A typed line may be any bytes, but the daemon's own strings
have to be UTF-8. If one isn't, or memory runs out, the process aborts, unless the call is inside `acg_TRY` (see
acg_rt.h). So limit a line's length where you read it. Compile on a thread that has 1 MiB of stack to spare.
Several threads can then use the grammar at once.

### Usage lines
| Write | For |
|-|-|
| `volume`, `--force` | A keyword, of ASCII letters, digits, `-` and `_`. Case matters. |
| `<name>`, `<name:text>` | Any word. If it begins with `-`, it has to be typed in quotes. |
| `<vol:@volumes>` | The same, if it's in the list `volumes`. A list's label is spelled like a keyword. |
| `<n:int>`, `<n:1..8>` | A decimal integer of 64 bits, or one in a range that includes both ends |
| `<n:size>` | A number of bytes, perhaps followed by K, M, G, T, P or E, which are powers of 1024 |
| `(a \| b <x>)` | A choice |
| `[a]`, `[a \| b]` | A part that may be left out |
| `<x>...`, `(a <x>)...` | One or more |
| `{[a \| b] [c <x>] [d <y>]...}` | Options in any order. Each begins with a keyword, and can be given once, or often if `...` follows it. |

Brackets can be nested 64 deep. A grammar is refused if a line could be read in two ways, as with
`show [<a>] [<b>]`. Tell the two apart with a keyword. The check supposes that any two value types overlap, so it
refuses `(<a:0..5> | <b:6..9>)`. It also supposes that any option may be repeated, so `{[verbose...]}` has to be
written `{[verbose]...}`.

### Typed lines
Spaces and tabs separate words, and a line break at the end is ignored. Control characters are refused. A word in
double quotes is always a value, and in it `\"` is a quote and `\\` a backslash. Any other word is the first of
these that applies:
1. It's a keyword, if it's one in full at that position. An option that was already given still counts.
2. It's a value, if it fits the type. So a keyword can't be abbreviated where text could come too, unless it
   begins with a dash.
3. It's an abbreviation, if it begins just one keyword there, isn't only dashes and doesn't end in an ASCII
   digit. If it begins several, the mistake is `ambiguous` and expects them all, even those of commands
   that an earlier word has ruled out.

An unquoted value is *doubtful* if it could also abbreviate one or more keywords at its position. A harmless
command takes it like any other value. A destructive command is refused if any word is abbreviated or doubtful,
and isn't offered after such a word. So with `snap delete <name>...` and `snap delete dry-run <name>...`, the
line `snap delete dry a` deletes nothing. To delete a snapshot named `dry`, put it in quotes.

### Pasted text
A word processor can change `--dry-run` to `–dry-run`, and a shell user may write `'my disk'`. So that these don't
become names, a word outside double quotes and comments is `bad_character` if it has a *look-alike*:
- It has one of the spaces U+00A0, U+1680, U+2000 to U+200B, U+2028, U+2029, U+202F, U+205F, U+3000 or U+FEFF.
- It begins with `'`, or with one of the dashes and quotes U+2010 to U+2015, U+2018 to U+201F or U+2212.

Help and completion refuse it too. The message gives the first look-alike's number, but a word that's unreadable
for another reason keeps that mistake.

### Comments
A `#` where a word would begin starts a comment, so `snap delete a # old` deletes only `a`. Inside a word or quotes
it's an ordinary character, and usage lines have no comments. A comment may hold any bytes up to a CR or LF. If
that isn't the line's final break, it begins a word, which is refused as `bad_character`.

Parsing and help answer as they would without the comment, though offsets count its bytes. A caller that looks
at a line itself, as the console does for a final `?`, can call `acg_blank_comments` first. That changes no
command, help or offset, but the line no longer ends in a comment when it's completed.

### Lists of names
The daemon keeps the names that it has now in an `acg_Lists`, which it can change between calls.
```c
acg_Lists lists;
acg_Lists_new(&lists);
acg_Lists_add(&lists, (acg_Str){"volumes", 7}, (acg_Bytes){(const uint8_t *)"logs", 4});
acg_CommandOrMistake parsed = acg_Grammar_parse_with(&grammar, line, &lists);
...
acg_drop_Lists(&lists);
```
`acg_Lists_add` and `_remove` say whether the list changed, and `_set` replaces a whole list. Names are copied,
and may be in any order, or repeated. One that has a control character or isn't UTF-8 is ignored. A list that
wasn't supplied is empty. Threads may share lists while no thread is changing them.

The word for `<vol:@volumes>` is read just as for `<vol>`, and then has to be in the list, byte for byte. So a
name is never abbreviated, and with `stop (<vol:@volumes> | all)`, the line `stop a` never stops them all. If
missing names leave no way to read the line, the mistake is `unknown_name`. It suggests the nearest name or
keyword, but for a word in quotes only a name.

### Completions and help
Completing offers the keywords and names that can come next and begin with the last word's text. So `raid10` is
offered for `raid1`, though that's no abbreviation. Names are sorted by their own bytes, and like suggestions have
any quotes that they need. A placeholder is shown if the text is empty, or is already such a value. Nothing is
offered that would need a name from an empty list before the line could be finished.

A line that ends in a comment gets no completions, and their `start` is the line's end, before any final break.
The words before the comment are finished, so a mistake in them is reported.

Help accepts abbreviated and doubtful words even for a destructive command. It needs no lists, and takes any text
for a name.

## Time and memory
These figures were measured by hand. The tests only check how memory grows, that calls with 100,000 names of 100
bytes or one name of a megabyte take under half a second, and that commands which begin with 20 options compile
within 5 s.

Compiling takes memory in step with the number of commands, and time too, if each has a keyword that few others do.

| Commands | Each is like | Time | Peak memory |
|-:|-|-:|-:|
| 2,000 | `group verb <name>` | 0.004 s | 4 MB |
| 5,000 | `group <name> verb` with two options | 0.02 s | 13 MB |
| 2,000 | `group verb <name>` with 20 options, first or last | 0.1 to 0.2 s | 50 to 82 MB |
| 5,000 | The same, with the options first | 0.5 s | 196 MB |

The time grows with the square of how many commands are made of the same few keywords. 2,000 that are each a
row of `on` and `off` take 0.4 s, or up to 10 s if they all begin with 20 options. One group of options, or
one repeated choice, keeps memory by the square of its size, which is 14 MB for 500 options.

Each word of a line takes about 250 bytes besides its text, however many commands it fits, or more if one usage
line has many places for it. Its time grows with how many keywords and values could come at its position.

With 100,000 names, a line of 1,000 of them takes about 1 ms. Offering them all, or suggesting one, stays within
a tenth of a second for names of up to 100 bytes. Longer names are allowed, and may take longer, as may offering
names that are mostly quotes or backslashes.

| Bytes in each name | Offering them all | A suggestion |
|-:|-:|-:|
| 12 | 0.02 s | 0.015 s |
| 36 | 0.02 s | 0.035 s |
| 64 | 0.03 s | 0.06 s |
| 100 | 0.06 to 0.09 s | 0.06 to 0.08 s |
| 128 | 0.07 s | 0.06 to 0.12 s |
| 210 to 255 | 0.08 s | 0.16 to 0.22 s |
