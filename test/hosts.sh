#!/bin/sh
# Builds the library and its C callers, and runs them. It runs in the package's folder.
set -eu

stet build --lib c acg.stet -o dist/c

# The sanitizers also report any result that isn't freed, or is used after it was.
build() {
  cc -std=gnu11 -O1 -g -Wall -Wextra -Werror -fsanitize=address,undefined -fno-sanitize-recover=all \
    -iquote dist/c "hosts/c/$1.c" dist/c/acg_rt.c dist/c/libacg.a -pthread -o "dist/$1"
}

fail() {
  printf 'FAILED: %s\n' "$1"
  exit 1
}

# Usage: check NAME EXPECTED [FILTER]
# Types standard input into a new console. What that prints has to be EXPECTED, once it's been through FILTER.
check() {
  dist/console > dist/printed.txt || fail "$1: the console exited with $?"
  printf '%s\n' "$2" > dist/expected.txt
  "${3:-cat}" < dist/printed.txt | diff dist/expected.txt - || fail "$1"
}

build console

# ---- A whole session. In session.txt, > marks what's typed and | what's printed. ----

typed=$(sed -n 's/^> \{0,1\}//p' test/session.txt)
printed=$(sed -n 's/^| \{0,1\}//p' test/session.txt)
ended_by() { printf '%s\n' "$2" | awk -v ORS="$1" 1; }

# Nothing invisible at the end of a line changes what it does, such as telnet's CR LF.
for ending in '\n' '\r\n' '\r\r\n' ' \n' '\t\n' ' \t \r\n'; do
  ended_by "$ending" "$typed" | check "the session, with lines that end in '$ending'" "$printed"
done

# Nor does a comment, unless a quote is still open.
closed=$(printf '%s\n' "$typed" | grep -v '^[^"]*"[^"]*$')
uncommented=$(ended_by '\n' "$closed" | dist/console)
for ending in ' #\n' '\t# why?\r\n' ' # "a ? \n'; do
  ended_by "$ending" "$closed" | check "the session, with the comment '$ending'" "$uncommented"
done

printf 'volume create "a?" 1K\nvolume describe "a?"' |
  check 'a quoted ? on a last line that has no break' 'creating a?: 1024 bytes, thick, replicas: 1
describing a?'

sed -n 's/^    > //p' README.md | check "README.md's session" "$(sed -n 's/^    | //p' README.md)"

# ---- Lines that can't be read ----

without_underlines() { grep -v '\^'; }

# Usage: check_refused NAME MESSAGE
# Each line of standard input gets the message, and nothing else but its underline, so the console stays open.
check_refused() {
  cat > dist/refused.txt
  expected=$(echo 'creating a: 1 bytes, thick, replicas: 1'; LC_ALL=C sed "s/.*/$2/" dist/refused.txt)
  { echo 'volume create a 1'; cat dist/refused.txt; } | check "$1" "$expected" without_underlines
}

# Each of these would do something, or get another message.
readable_lines="quit
volume create b 1G
volume delete a --force
volume
help vol del x --f
help help -x
help help -x --y z
h he - -"

# A line is refused if it has a CR anywhere before its final break.
for ending in '' ' ' '?' ' ? ' ' # x ' ' # x?' ' #? #? '; do
  ended_by "$ending\n" "$readable_lines" |
    awk '{ for (at = 0; at < length; at++) print substr($0, 1, at) "\r" substr($0, at + 1) }' |
    check_refused "a CR in a line that ends in '$ending'" 'the word has an unprintable character'
done

# And so it is with any unreadable word at its end.
while IFS== read -r word message; do
  printf '%s\n' "$readable_lines" | while read -r line; do printf "%s $word\n" "$line"; done |
    check_refused "a line that ends in '$word'" "$message"
done <<'END'
"a=the quote isn't closed
-a"b=quotes have to surround a whole word
"a"- b=quotes have to surround a whole word
-\033 b=the word has an unprintable character
\377=the word has an unprintable character
\rquit=the word has an unprintable character
# x\rquit=the word has an unprintable character
'a -b'=the word has the look-alike character U+0027, so retype it or put it in double quotes
-a\302\240=the word has the look-alike character U+00A0, so retype it or put it in double quotes
END

# ---- Help ----

all_help=$(echo help | dist/console)
without_other_help() { grep -vxF "$other_help"; }

# Usage: check_help PART_OF_USAGE WORD...
# Each beginning of the words gets that usage line, and nothing but help, however `help` is typed.
check_help() {
  wanted=$(printf '%s\n' "$all_help" | grep -F "$1") || fail "help lists no '$1'"
  other_help=$(printf '%s\n' "$all_help" | grep -vF "$1")
  shift
  topic=
  for word in "$@"; do
    topic="$topic $word"
    for help in help hel he h ' help '; do
      printf '%s\n' "$help$topic" | check "help for '$help$topic'" "$wanted" without_other_help
    done
  done
}

# Each command is asked about with each kind of word that it takes, and so is a request for its help.
while IFS== read -r usage words; do
  check_help "$usage" $words
  check_help 'help [<word>...]' help $words
done <<'END'
volume create <name>=volume create logs 1G replicas 3 thin
volume create <name>=v c "-x" "1K" thick r 8
volume describe <name:@volumes>=vol des café
locate [on | off]=disk 7 -0 l off
volume delete <name:@volumes>=volume delete x --force
volume delete <name:@volumes>=v del "--force" --f
help [<word>...]=h he v del x --f
quit=q
END

# ---- The library's own tests in C ----

build test_api
dist/test_api || fail hosts/c/test_api.c
