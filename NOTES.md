# Notes

## Open question
Does the limit of 5 s for compiling cover commands that have no keyword of their own? 2,000 that begin with 20
options, and are then just rows of `on` and `off`, can take 10 s. For now it's taken not to.

## Rules that must always hold
1. A keyword that I type in full, without quotes, is read as that keyword if it's a keyword at that position,
   whatever else it could be.
2. My abbreviation is accepted only if it fits just one keyword at that position.
3. A destructive command is never returned unless I spelled out all of its keywords.
4. Every completion that I'm offered can lead to a command that's valid with the same lists.
5. A line is accepted just when a usage line and the lists allow it, has one meaning, and gives the
   daemon the values that I typed.
6. When my line is refused, I'm shown the first word that went wrong.
7. Nothing that I type can crash or hang the daemon.
8. A word that ends in a digit is never read as a longer keyword.
9. A destructive command is never returned if a word that I left unquoted could have been short for a
   keyword at its position. A keyword in full isn't short for a longer one, by rule 1.
10. A value from a list reaches the daemon only if it's in that list, byte for byte, at that call.
11. The lists decide whether my line is accepted, and never what it means.
12. A name that I'm offered or suggested, put in the line, is read as that very name.
13. Nothing in my comment reaches the daemon, and adding one to a valid line never changes the command.
14. A comment never hides a second line.
15. A line is never accepted if, outside double quotes and comments, a word has one of the spaces that
    README.md lists as look-alikes, or begins with one of its dashes or quotes.
16. For a word that I put in quotes, `unknown_name` suggests the nearest name or nothing, and never a keyword.
17. No grammar compiles that gives a line two meanings.

## Other rules
- Every keyword of a destructive command is typed in full, including its options and the keywords that it
  shares with harmless commands. So `vol delete x` is refused, and `delete` isn't offered after `vol`.
- A grammar with two readings of a line is refused when it's compiled, even if only its ranges tell them
  apart, as in `(<a:0..5> | <b:6..9>)`.
- A text may be empty, or have any character but a control character. So `volume delete ""` reaches the
  daemon, and a mark that reverses text is passed on, and shown in messages.
- 2,000 commands that begin with the same 20 options, and then have a group and a verb, compile within 5 s.
  The other times for compiling that README.md gives are acceptable, and shouldn't grow.
- An option that was already given still counts as a keyword at its position. So typing it again is a
  mistake and never a value, and a word is an abbreviation, or doubtful, whatever the order of the options.
- The search for lines with two readings supposes that any option may be repeated, and that any two
  value types overlap. So `{[verbose...]}` is refused, and has to be written `{[verbose]...}`.
- A reading's keywords still count at later positions, and so make an abbreviation ambiguous, even where an
  earlier word has ruled it out by being abbreviated, doubtful or missing from its list.
- If only ruled-out readings are left, or only those can end the line, the mistake is about those that
  lasted longest, at the word that first ruled them out. It's `not_spelled_out` if that word is why one of
  them is refused as destructive, and otherwise `unknown_name`.
- `unknown_name` expects those readings' placeholders at that word, and its message names their lists. Both
  are sorted and without repeats. No other mistake suggests a name, so `-x` without quotes gets none.
- `ambiguous` expects every keyword that the word begins, even one that's been ruled out. `unknown_word`,
  `repeated_option` and `incomplete` expect nothing of a ruled-out reading. They don't look ahead as a
  completion does, so they may expect a keyword or a placeholder that needs an empty list.
- `not_spelled_out` is at the line's first abbreviated or doubtful word. It expects the keywords that the
  word begins, sorted and without repeats, and has a suggestion only if that's one keyword. The message
  names them, and for a doubtful word says to put it in quotes.
- A keyword or a name is suggested if the word is within (its length + 1) / 3 edits of it, counting bytes and
  ignoring ASCII case. A tie goes to a keyword, and then to the first in byte order. Unlike a completion, it
  may be a keyword that's been ruled out. It's never an option that was already given. By rule 7, nothing
  is suggested from over 10,000 edits away, which only matters if it's over 30,000 bytes long.
- An offered or suggested name is in quotes just when it's empty, has a space, a double quote or a
  look-alike, begins with a dash or a `#`, is a keyword at its position, or would be doubtful there.
- With 100,000 names of up to 100 bytes each, a suggestion takes a tenth of a second at most. Longer names
  are allowed, and may take longer.
- A line's final break is all of the CRs and LFs at its very end. One that ends a comment and has anything
  else after it, even a blank, begins a word.
- Help reads a line as if no command were destructive, so its mistakes expect those commands even after
  an abbreviated or doubtful word.
- In the sample console, `help` or an abbreviation of it takes any readable words that can begin a command,
  even those with dashes. Otherwise it prints help's mistake for them. A line that ends in `?` is
  still completed by `help [<word>...]`, whose finished words take no unquoted dash.
- The sample console starts with no volumes. Creating adds one, unless it exists, and deleting removes it.
  A final `?` asks for completions there, even before a comment, so a name that ends in one needs quotes
  to be a line's last word.
- The sample console refuses a line that has a CR before its final break, even if only blanks, a comment or a
  `?` follow that CR.
- A message shows a quoted word with its quotes, and with each quote and backslash in it escaped.
- A placeholder isn't offered for a word that only begins such a value, such as `1` for `<n:10..99>`, or
  `lo` for a list that has `logs`.
- Of several overlaps, the one that's reported is in the first definition that overlaps itself or an
  earlier one.
