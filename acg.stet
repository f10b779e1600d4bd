// Admin Console Grammar: compiles a daemon's usage lines into one structure that parses commands.
