#!/bin/sh
# Builds the library and its C callers, and runs them. It runs in the package's folder.
set -eu

stet build --lib c acg.stet -o dist/c

# The sanitizers also report any result that isn't freed, or is used after it was.
build() {
  cc -std=gnu11 -O1 -g -Wall -Wextra -Werror -fsanitize=address,undefined -fno-sanitize-recover=all \
    -iquote dist/c "hosts/c/$1.c" dist/c/acg_rt.c dist/c/libacg.a -pthread -o "dist/$1"
}

# In session.txt, > marks what's typed and | what's printed. Nothing invisible at the end of a line
# changes what it does.
build console
for ending in '\n' '\r\n' '\r\r\n' ' \n' '\t\n' ' \t \r\n'; do
  sed -n 's/^> \{0,1\}//p' test/session.txt | awk -v ORS="$ending" 1 | dist/console > dist/printed.txt
  sed -n 's/^| \{0,1\}//p' test/session.txt | diff - dist/printed.txt
done

# Asking what comes next deletes nothing, though telnet ends the line with CR LF.
printf 'volume delete logs?\r\n' | dist/console > dist/printed.txt
echo 'next: <name>' | diff - dist/printed.txt

build test_api
dist/test_api
