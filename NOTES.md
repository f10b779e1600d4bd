# Notes

## Rules that must always hold
1. A line is accepted just when a usage line and the lists allow it, and it gives the daemon the values that
   I typed. It has one meaning, since no grammar compiles that gives a line two.
2. A keyword that I type in full, without quotes, is read as that keyword if it's a keyword at that position,
   whatever else it could be.
3. My abbreviation is accepted only if it fits just one keyword at that position, and a word that ends in a
   digit is never read as a longer keyword.
4. A destructive command is never returned unless I spelled out all of its keywords, including its options
   and those that it shares with harmless commands. Nor is it returned if a word that I left unquoted could
   have been short for a keyword at its position. By rule 2, a keyword in full isn't short for a longer one.
5. A value from a list reaches the daemon only if it's in that list, byte for byte, at that call. The lists
   decide whether my line is accepted, and never what it means.
6. Nothing in my comment reaches the daemon, and adding one to a valid line never changes the command.
   A comment never hides a second line.
7. A line is never accepted if, outside double quotes and comments, a word has one of the spaces that
   README.md lists as look-alikes, or begins with one of its dashes or quotes.
8. When my line is refused, I'm shown the first word that went wrong.
9. Every completion that I'm offered can lead to a command that's valid with the same lists.
10. A name that I'm offered or suggested, put in the line, is read as that very name.
11. For a word that I put in quotes, `unknown_name` suggests the nearest name or nothing, and never a keyword.
12. Nothing that I type can crash or hang the daemon.

## Other rules
**Compiling**
- 2,000 commands that begin with the same 20 options, and then have a group and a verb, compile within 5 s.
  That limit doesn't cover commands that have no keyword of their own. The times that README.md gives, for
  those and for others, are acceptable and shouldn't grow.
- Of several overlaps, the one that's reported is in the first definition that overlaps itself or an
  earlier one.

**Reading a line**
- A text may have any character but a control character, so a mark that reverses text is passed on, and
  shown in messages.
- A line's final break is all of the CRs and LFs at its very end, so one that even a blank follows isn't final.
- Typing an option again is a mistake and never a value. A word is an abbreviation, or doubtful, whatever
  the order of the options.
- A reading is *ruled out* by a word that's missing from its list, or in a destructive command by one that's
  abbreviated or doubtful. Its keywords still count at later positions, and so can make an abbreviation
  ambiguous.

**Mistakes**
- If only ruled-out readings are left, or only those can end the line, the mistake is about those that
  lasted longest, at the word that first ruled them out. It's `not_spelled_out` if that word is why one of
  them is refused as destructive, and otherwise `unknown_name`.
- `unknown_name` expects those readings' placeholders at that word, and its message names their lists. Both
  are sorted and without repeats. No other mistake suggests a name.
- `not_spelled_out` is at the line's first abbreviated or doubtful word. It expects the keywords that the
  word begins, sorted and without repeats, and has a suggestion only if that's one keyword. The message
  names them, and for a doubtful word says to put it in quotes.
- `unknown_word`, `repeated_option` and `incomplete` expect nothing of a ruled-out reading. They don't look
  ahead as a completion does, so they may expect a keyword or a placeholder that needs an empty list.
- Help reads a line as if no command were destructive, so its mistakes expect those commands even after
  an abbreviated or doubtful word.
- A message shows a quoted word with its quotes, and with each quote and backslash in it escaped.

**Suggestions and offered names**
- A keyword or a name is suggested if the word is within (its length + 1) / 3 edits of it, counting bytes and
  ignoring ASCII case. A tie goes to a keyword, and then to the first in byte order. Unlike a completion, it
  may be a keyword that's been ruled out. It's never an option that was already given. By rule 12, nothing
  is suggested from over 10,000 edits away, which only matters if it's over 30,000 bytes long.
- An offered or suggested name is in quotes just when it's empty, has a space, a double quote or a
  look-alike, begins with a dash or a `#`, is a keyword at its position, or would be doubtful there.

**The sample console**
- It starts with no volumes. Creating adds one, unless it exists, and deleting removes it.
- A final `?` asks for completions, even before a comment, so a name that ends in one needs quotes to be a
  line's last word.
- It refuses a line that has a CR before its final break, even if only blanks, a comment or a `?` follow
  that CR.
- `help`, or an abbreviation of it, takes any readable words that can begin a command, even those with
  dashes. Otherwise it prints help's mistake for them. Before a final `?`, its finished words take no
  unquoted dash.
