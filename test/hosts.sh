#!/bin/sh
# Builds the library and its C callers, and runs them. It starts in the package's folder.
set -eu

stet build --lib c helpline.stet -o dist/c

compile() {
  cc -O2 -Wall -Wextra -Werror -iquote dist/c "hosts/c/$1.c" dist/c/helpline_rt.c dist/c/libhelpline.a \
    -pthread -o "dist/$1"
}

# A transcript begins with what it shows, after "# ". Then it has the server's input, after "> ",
# and all that it should print.
compile server
for transcript in test/transcripts/*/*.txt; do
  sed -n 's/^> //p' "$transcript" | dist/server > dist/printed.txt
  grep -v '^# ' "$transcript" | diff -u --label "$transcript" - dist/printed.txt
done

awk -f test/random_day.awk > dist/day.txt
dist/server < dist/day.txt > dist/printed.txt
awk -f test/sharing.awk dist/printed.txt

compile stress
dist/stress
