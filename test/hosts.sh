#!/bin/sh
# Builds the library and its C callers, and runs them. It starts in the package's folder.
set -eu

stet build --lib c helpline.stet -o dist/c

compile() {
  cc -O2 -Wall -Wextra -Werror -iquote dist/c "hosts/c/$1.c" dist/c/helpline_rt.c dist/c/libhelpline.a \
    -pthread -o "dist/$1"
}

# A transcript begins with what it shows, after "# ". Then it has the server's input, after "> ",
# and all that it should print. A line after "! " goes to standard error, and makes the status 1.
replay() {
  status=0
  sed -n 's/^> //p' "$1" | dist/server > dist/printed.txt 2> dist/errors.txt || status=$?
  grep -v '^[#!] ' "$1" | diff -u --label "$1" - dist/printed.txt
  sed -n 's/^! //p' "$1" | diff -u --label "$1" - dist/errors.txt

  if grep -q '^! ' "$1"; then expected=1; else expected=0; fi
  if [ "$status" != "$expected" ]; then
    echo "$1: the server exited with $status, and not $expected"
    exit 1
  fi
}

compile server
for transcript in test/transcripts/*/*.txt; do replay "$transcript"; done

awk -f test/random_day.awk > dist/day.txt
dist/server < dist/day.txt > dist/printed.txt
awk -f test/sharing.awk dist/printed.txt

compile stress
dist/stress
