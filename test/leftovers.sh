#!/bin/sh
# Kills real runs of $PROGRAM, to check the names and the locks that their hidden files really have.
set -eu

printf '0-7 used\n8-15 free\n' > map
printf '0-3999999 used\n' > large
"$PROGRAM" fill map -o ram
"$PROGRAM" save map ram -o image
mkdir folder

writers=
trap 'test -z "$writers" || kill -KILL $writers' EXIT

hidden_count() { find folder -name '.*.saving~' -size +0 | wc -l; }

# Starts a long run that writes $1, and stops it part way.
start_writer() {
  before=$(hidden_count)
  "$PROGRAM" fill large -o "$1" &
  writers="$writers $!"
  while [ "$(hidden_count)" -eq "$before" ]; do kill -0 $!; done
  kill -STOP $!
}

kill_writers() {
  kill -KILL $writers
  wait
  writers=
}

# Checks that the command $2, in writing $1, removes killed runs' files but not live ones'.
expect_tidied() {
  for _ in 1 2 3; do start_writer "$1"; done
  "$PROGRAM" $2 -o "$1" 2> messages
  test "$(hidden_count)" -eq 3

  kill_writers
  "$PROGRAM" $2 -o "$1" 2>> messages
  test "$(hidden_count)" -eq 0
  test ! -s messages
}

expect_tidied folder/img 'save map ram'
expect_tidied "$PWD/folder/Été.RAM" 'fill map'
expect_tidied "folder/$(printf '%0255d' 0)" 'restore image --loader 0'

# The hidden file is beside the file that a link leads to.
ln -s folder/target link
expect_tidied link 'save map ram'
