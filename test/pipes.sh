#!/bin/sh
# A pipe has no size to check, so $PROGRAM refuses one, even if it has the right bytes.
set -eu

# Runs the program with the file $1 piped to it, and with the other arguments.
expect_refused() {
  input=$1
  shift
  code=0
  cat "$input" | timeout 20 "$PROGRAM" "$@" -o new 2> message || code=$?
  test "$code" = 2
  grep -q "it's a pipe, a socket or a device that can't be used here" message
  test ! -e new
}

printf '0 used\n1-7 free\n' > map
"$PROGRAM" fill map -o ram
"$PROGRAM" save map ram -o image

expect_refused ram save map /dev/stdin
expect_refused image restore /dev/stdin --loader 0

# A named pipe is refused without waiting for anyone to write to it.
mkfifo idle
expect_refused /dev/null restore idle --loader 0
expect_refused /dev/null save map idle

# A file that's redirected is still a file.
"$PROGRAM" restore /dev/stdin --loader 0 -o woken < image
cmp -n 4096 ram woken
