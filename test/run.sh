#!/bin/sh
# Tests the output and exit codes of the built program, $PROGRAM. It runs in an empty folder.
set -eu

# Runs a command, saves what it prints in the files out and err, and checks its exit code.
expect_exit() {
  expected_code=$1
  shift
  code=0
  "$@" > out 2> err || code=$?
  if [ "$code" != "$expected_code" ]; then
    echo "$*: expected exit code $expected_code, but got $code: $(cat err)"
    exit 1
  fi
}

expect_text() {
  grep -qF -- "$2" "$1" || { echo "expected '$2' in $1, but got: $(cat "$1")"; exit 1; }
}

expect_exit 0 "$PROGRAM" board create
expect_exit 0 "$PROGRAM" board submit 'Ann Lee' 50
expect_exit 0 "$PROGRAM" board submit 李雷 70
expect_exit 0 "$PROGRAM" board submit -- -x- -5
expect_exit 0 "$PROGRAM" board rank 'Ann Lee' --behind 1
printf '1\t李雷\t70\n2\tAnn Lee\t50\n3\t-x-\t-5\n' | diff - out

expect_exit 1 "$PROGRAM" board rank nobody
expect_exit 2 "$PROGRAM" board submit "$(printf 'a\377')" 1
expect_exit 2 "$PROGRAM" missing submit ann 1
expect_text err "there's no leaderboard in missing"

expect_exit 2 sh -c 'printf "bob -1250\ncy -12" | "$PROGRAM" board import'
expect_text err "line 2 is missing its line end"
expect_exit 0 "$PROGRAM" board rank bob
expect_exit 1 "$PROGRAM" board rank cy

for command in page stats verify; do
  expect_exit 3 sh -c '"$PROGRAM" board "$1" > /dev/full' sh "$command"
done

expect_exit 0 "$PROGRAM" --help
expect_text out usage

# A copy made of real hard links goes its own way, and no umask changes who may read either board.
expect_exit 0 "$PROGRAM" live create
expect_exit 0 "$PROGRAM" live submit ann 50
chmod 640 live/*
cp -al live copy
(umask 077 && expect_exit 0 "$PROGRAM" live submit bob 70)
(umask 000 && expect_exit 0 "$PROGRAM" copy compact)
expect_exit 0 "$PROGRAM" live page
printf '1\tbob\t70\n2\tann\t50\n' | diff - out
expect_exit 0 "$PROGRAM" copy page
printf '1\tann\t50\n' | diff - out
[ "$(stat -c %a live/* copy/* | sort -u)" = 640 ]
