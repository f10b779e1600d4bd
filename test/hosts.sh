#!/bin/sh
# Builds the library and its C callers, and runs them. It runs in the package's folder.
set -eu

stet build --lib c acg.stet -o dist/c

# The sanitizers also report any result that isn't freed, or is used after it was.
build() {
  cc -std=gnu11 -O1 -g -Wall -Wextra -Werror -fsanitize=address,undefined -fno-sanitize-recover=all \
    -iquote dist/c "hosts/c/$1.c" dist/c/acg_rt.c dist/c/libacg.a -pthread -o "dist/$1"
}

# In session.txt, > marks what's typed and | what's printed. Nothing invisible at the end of a line
# changes what it does.
build console
for ending in '\n' '\r\n' '\r\r\n' ' \n' '\t\n' ' \t \r\n'; do
  sed -n 's/^> \{0,1\}//p' test/session.txt | awk -v ORS="$ending" 1 | dist/console > dist/printed.txt
  sed -n 's/^| \{0,1\}//p' test/session.txt | diff - dist/printed.txt
done

# Asking what comes next deletes nothing, though telnet ends the line with CR LF.
printf 'volume create logs 1G\r\nvolume delete logs?\r\n' | dist/console | sed 1d > dist/printed.txt
echo 'next: <name:@volumes> logs' | diff - dist/printed.txt

# A ? in quotes asks nothing, even on a last line that has no break.
printf 'volume create "a?" 1K\nvolume describe "a?"' | dist/console | sed 1d > dist/printed.txt
echo 'describing a?' | diff - dist/printed.txt

# A comment doesn't change what a line does, unless a quote is still open.
sed -n 's/^> \{0,1\}//p' test/session.txt | grep -v '^[^"]*"[^"]*$' > dist/typed.txt
dist/console < dist/typed.txt > dist/expected.txt
for ending in ' #\n' '\t# why?\r\n' ' # "a ? \n'; do
  awk -v ORS="$ending" 1 dist/typed.txt | dist/console | diff dist/expected.txt -
done

# A command after a comment and a CR isn't lost without a word, and the one before isn't carried out.
printf 'volume create a 1G # x\rquit\n' | dist/console | sed 1d > dist/printed.txt
echo 'the word has an unprintable character' | diff - dist/printed.txt

# An unreadable word isn't overlooked after a dash, or before a final ?, and the console stays open.
printf 'help help -x "a\nhelp help -x \rquit\nvolume # x\r?\nhelp help -x\nvolume ?\r\n' | dist/console |
  grep -v '\^' > dist/printed.txt
diff - dist/printed.txt <<'END'
the quote isn't closed
the word has an unprintable character
the word has an unprintable character
help [<word>...]
    Lists the commands that begin with these words.
next: create
END

# Each of the lines on standard input gets this message, and nothing else but its underline.
expect_refused() {
  cat > dist/typed.txt
  { echo 'volume create a 1G'; cat dist/typed.txt; } | dist/console | sed 1d | grep -v '\^' > dist/printed.txt
  LC_ALL=C sed "s/.*/$1/" dist/typed.txt | diff - dist/printed.txt
}

# Whatever a line would have done, it's refused if it has a CR anywhere before its final break.
valid_lines() {
  printf '%s\n' quit 'volume delete a --force' 'volume' 'help vol del x --f' 'help help -x --y z' 'h he - -'
}
for ending in '' ' ' '?' ' ? ' ' # x ' ' #? #? '; do
  valid_lines | sed "s/\$/$ending/" |
    awk '{ for (at = 0; at < length; at++) print substr($0, 1, at) "\r" substr($0, at + 1) }' |
    expect_refused 'the word has an unprintable character'
done

# And so it is with any other unreadable word at its end.
while IFS== read -r word message; do
  valid_lines | while read -r line; do printf "%s $word\n" "$line"; done | expect_refused "$message"
done <<'END'
"a=the quote isn't closed
-a"b=quotes have to surround a whole word
"a"- b=quotes have to surround a whole word
-\033 b=the word has an unprintable character
\377=the word has an unprintable character
'a -b'=the word has the look-alike character U+0027, so retype it or put it in double quotes
-a\302\240=the word has the look-alike character U+00A0, so retype it or put it in double quotes
END

# Each beginning of these words gets this usage line, and nothing but help, however `help` is typed.
echo help | dist/console > dist/all_help.txt
expect_help() {
  usage=$1
  shift
  topic=
  for word in "$@"; do
    topic="$topic $word"
    for help in help hel he h ' help '; do
      echo "$help$topic" | dist/console > dist/printed.txt
      if ! grep -qF "$usage" dist/printed.txt || grep -vxFf dist/all_help.txt dist/printed.txt; then
        echo "FAILED: no help for '$help$topic'"
        exit 1
      fi
    done
  done
}

# Each command is asked about with each kind of word that it takes, and so is a request for its help.
while IFS== read -r usage words; do
  expect_help "$usage" $words
  expect_help 'help [<word>...]' help $words
done <<'END'
volume create <name>=volume create logs 1G replicas 3 thin
volume create <name>=v c "-x" "1K" thick r 8
volume describe <name:@volumes>=vol des café
locate [on | off]=disk 7 -0 l off
volume delete <name:@volumes>=volume delete x --force
volume delete <name:@volumes>=v del "--force" --f
help [<word>...]=h he v del x --f
quit=q
END

build test_api
dist/test_api
