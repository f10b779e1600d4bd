# Reviews

## 2027-01-07, of ab37b3e: no bug found

### What I tried
All of it went through a C caller of the release build, or the sample console.
- A model of my own, on 22,000 random grammars that compile, with random lists and a million lines. It compared
  commands, help and completions. No line had two meanings, every offered word could be put in the line, and
  adding a comment changed no command, help or mistake.
- 4,700 suggestions for names of up to about 300 bytes, with ties, against a plain edit distance. 300,000 random
  usage lines, and 200,000 lines of odd bytes before and after `acg_blank_comments`, under the sanitizers.
- The ends of `int` and `size`, no definitions, brackets 64 and 65 deep, a choice of 50,000 keywords, a million
  words, a word and a comment of 10 MB, four threads on one grammar, and 100,000 names of 100 bytes in ten shapes.
- README.md's session and first C example, and the console with `?`, quotes, comments and CRs mixed.

### For the owner to decide
Each of these follows the rules as they're written, but could hurt a user. The first three use the destructive
`snap delete <name>... [dry-run]`, and give no warning. With a list in place of `<name>`, the stray words are
refused unless they're names in it, but that doesn't help the second.
1. **A no-break space before `#` leaves the note as names.** Text that's pasted from a web page can have one
   (U+00A0), and it looks like a space. With one before the `#`, `snap delete a # old b` is accepted, and has
   `old` and `b` among its names. So is `snap delete a# old b`. Should a destructive command refuse such a word
   unless it's in quotes?
2. **A name that begins with `#` takes the safety word with it.** `snap delete a #1 dry-run` was a rehearsal
   before there were comments, and now really deletes `a`. The ticket asks for this, so old scripts need checking.
3. **A misspelled safety word is a name.** `snap delete a dryrun` and `snap delete a DRY-RUN` really delete `a`,
   since only a word that begins `dry-run` is doubtful.
4. **The suggestion for a quoted name can be the keyword.** With `volume stop (<vol:@volumes> | all)` and no
   volume named `all`, `volume stop "all"` suggests `all`, which stops every volume.

### Too small to count
- Offering 100,000 names of 100 bytes takes 0.14 to 0.23 s if nearly every byte is a quote or a backslash, though
  README.md says a tenth of a second. Likelier names took 0.03 to 0.1 s. The slowest suggestions took 0.09 to 0.11 s.
- In the console, `help help -x "a` prints the help for `help`, and doesn't mention the open quote. Nor does it
  mention a CR and a second command after the `-x`. Nothing is carried out.
