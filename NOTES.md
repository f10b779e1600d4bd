# Notes

## Open questions about the spec
- **Is a word a value or an abbreviation, where it could be either?** The spec doesn't say. It's a
  value: with `volume stop (all | <name>)`, `volume stop a` stops the volume `a`, and not all of them.
- **How much of a destructive command has to be spelled out?** Every keyword, including those that it
  shares with harmless commands, and its options. So `vol delete x` is refused, and `delete` isn't
  offered as a completion after `vol`.
- **What if two usage lines fit the same typed line?** The grammar is refused when it's compiled.

## Rules that must always hold
1. A keyword that I type in full, without quotes, is read as that keyword, whatever else it could be.
2. My abbreviation is accepted only if it fits just one keyword at that position.
3. A destructive command is never returned unless I spelled out all of its keywords.
4. Every completion that I'm offered can lead to a valid command.
5. A line is accepted just when a usage line allows it, has one meaning, and gives the daemon the
   values that I typed.
6. When my line is refused, I'm shown the first word that went wrong.
7. Nothing that I type can crash or hang the daemon.

## Other rules
- An option that was already given still counts as a keyword at its position. So typing it again is a
  mistake and never a value, and an abbreviation means the same whatever the order of the options.
- The search for lines with two readings supposes that any option may be repeated, and that any two
  value types overlap. So `{[verbose...]}` is refused, and has to be written `{[verbose]...}`.
- A destructive command's keywords still make an abbreviation ambiguous, even where an earlier
  abbreviation has ruled that command out.
- A keyword is suggested if the word is within (its length + 1) / 3 edits of it, ignoring case. A tie
  goes to the first in order. Unlike a completion, it may be a destructive keyword after an abbreviation.
- Help reads a line as if no command were destructive, so its mistakes expect those commands even after
  an abbreviation.
