# Reviews

## 2027-01-07, of ab37b3e: no bug found

### What I tried
All of it went through a C caller of the release build, or the sample console.
- A model of my own, on 22,000 random grammars that compile, with random lists and a million lines. It compared
  commands, help and completions. No line had two meanings, every offered word could be put in the line, and
  adding a comment changed no command, help or mistake.
- 4,700 suggestions for names of up to about 300 bytes, with ties, against a plain edit distance. 300,000 random
  usage lines, and 200,000 lines of odd bytes before and after `acg_blank_comments`, under the sanitizers.
- The ends of `int` and `size`, no definitions, brackets 64 and 65 deep, a choice of 50,000 keywords, a million
  words, a word and a comment of 10 MB, four threads on one grammar, and 100,000 names of 100 bytes in ten shapes.
- README.md's session and first C example, and the console with `?`, quotes, comments and CRs mixed.

### For the owner to decide
Each of these follows the rules as they're written, but could hurt a user. The first three use the destructive
`snap delete <name>... [dry-run]`, and give no warning. With a list in place of `<name>`, the stray words are
refused unless they're names in it, but that doesn't help the second.
1. **A no-break space before `#` leaves the note as names.** Text that's pasted from a web page can have one
   (U+00A0), and it looks like a space. With one before the `#`, `snap delete a # old b` is accepted, and has
   `old` and `b` among its names. So is `snap delete a# old b`. Should a destructive command refuse such a word
   unless it's in quotes?
2. **A name that begins with `#` takes the safety word with it.** `snap delete a #1 dry-run` was a rehearsal
   before there were comments, and now really deletes `a`. The ticket asks for this, so old scripts need checking.
3. **A misspelled safety word is a name.** `snap delete a dryrun` and `snap delete a DRY-RUN` really delete `a`,
   since only a word that begins `dry-run` is doubtful.
4. **The suggestion for a quoted name can be the keyword.** With `volume stop (<vol:@volumes> | all)` and no
   volume named `all`, `volume stop "all"` suggests `all`, which stops every volume.

### Too small to count
- Offering 100,000 names of 100 bytes takes 0.14 to 0.23 s if nearly every byte is a quote or a backslash, though
  README.md says a tenth of a second. Likelier names took 0.03 to 0.1 s. The slowest suggestions took 0.09 to 0.11 s.
- In the console, `help help -x "a` prints the help for `help`, and doesn't mention the open quote. Nor does it
  mention a CR and a second command after the `-x`. Nothing is carried out.

## 2027-01-07, of 1ca668a: no bug found

### What I tried
I looked where the review above didn't, through a C caller of the release build, or the sample console.
- 100,000 random grammars with deeply nested options, and 1.5 million lines of up to 182 words that were built from
  a known command. Each gave that command. The same grammars compiled, or were refused, with their order reversed.
- 4 million completions along lines made only of what was offered, against a model of my own, often with empty
  lists. Each odd name was also offered while its quote was still open.
- A daemon's life, also under the sanitizers: memory running out in 8,000 calls inside `acg_TRY`, null and empty
  arguments, results that outlive their grammar, 9,000 short threads that hand results on, 1.5 million names added
  and removed, and options 64 deep on a stack of 1 MiB. Nothing leaked or was spoiled.
- 50 odd usage lines, the times for large groups of options, text as a shell user or a word processor would write
  it, and the gaps that README.md and NOTES.md name.
- The console on 200,000 lines, on zero bytes and a last line with no break, and piped into itself.

### For the owner to decide
Each of these follows the rules as they're written, but could hurt a user. In 1 to 4, a destructive command is
returned with no warning. With a list in place of each plain value, all of those lines are refused, unless the stray
words are names in it.
1. **A safety word in the wrong place is a name, even in full.** With the destructive `snap delete <name>...` and
   the harmless `snap delete dry-run <name>...`, the line `snap delete a dry-run` really deletes `a`. So does
   `snap delete dry-run a` with `snap delete <name>... [dry-run]`. And with `purge {[pool <p>] [dry-run]}`, a script
   whose pool came out empty sends `purge pool dry-run`, which is a real purge. A word only counts as a keyword at
   its position, though rule 1 in NOTES.md doesn't say so. Should README.md advise `--dry-run`, which is refused
   when it's out of place?
2. **A typographic dash turns `--dry-run` into a name.** Word processors and wikis make `--` into `–` (U+2013) or
   `—`. With `snap delete <name>... [--dry-run]`, the pasted `snap delete a –dry-run` really deletes `a`, though
   `-dry-run` is refused.
3. **Other quotes and separators become names.** With `snap delete <name>...`, the lines `snap delete 'x a y'` and
   `snap delete “x a y”` each have three names, and one is `a`. `snap delete a; snap list b` has `b` among its
   names, and so does that line with the line separator U+2028 in place of the semicolon and its space.
4. **An empty name reaches a destructive command,** as in `snap delete ""`, from a script's unset variable. NOTES.md
   allows it, so a daemon mustn't take it for a prefix, or for all.
5. **Options before the first keyword can make compiling take minutes.** 2,000 commands like
   `{[--opt1 <v>] ... [--opt20 <v>]} group verb <name>` took 222 s, and 500 took 6.5 s. With the same options at the
   end, 2,000 took 0.1 s. This follows from the times that the owner accepted, but those stop at 20 s.

### Too small to count
- NOTES.md says that a mistake expects nothing of a ruled-out reading, but `ambiguous` does. `vol de x` expects
  `delete` and `describe`, though `vol` has ruled out `delete`.
- Completing `stop "a\` doesn't offer the name `a"b` until the escape is finished.
- The console takes a CR just before a final `?` for the line's break, even after a comment, so it gives completions
  and not `bad_character`. Nothing is carried out.
- The console's underline is too far left after wide characters, as in `volume create 日本語 1X`.
