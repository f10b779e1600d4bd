# Admin Console Grammar
A library for C that compiles a daemon's usage lines into one structure, which parses abbreviated
commands, offers completions and points to the first word that went wrong.
