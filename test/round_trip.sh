#!/bin/sh
# Takes laptops of a real size through the built program, $PROGRAM.
set -eu

# Gives $2 frames of the dump random bytes, from frame $1 on.
scribble() {
  dd if=/dev/urandom of=ram bs=4096 seek="$1" count="$2" conv=notrunc iflag=fullblock status=none
}

# Checks that $2 frames were restored, from frame $1 on.
expect_restored() {
  cmp -i $(($1 * 4096)) -n $(($2 * 4096)) ram woken
}

# A laptop of just over 1 GiB, whose final copy crosses from one page directory into the next.
printf '0-9999 used\n10000-249999 reloadable\n250000-269999 used\n' > map
scribble 0 10000
scribble 250000 20000
"$PROGRAM" save map ram -o image

# The 25,000 blocked pages need 99 frames for the list, 4 for the tables and 1 for the code.
"$PROGRAM" restore image --loader 5000-224895,250000-269999 -o woken > report
grep -q 'Spare memory needed  *25,104 pages' report
grep -q 'Spare memory available  *25,104 pages' report
expect_restored 0 10000
expect_restored 250000 20000

# Clearing it leaves zeros in all the frames between the saved ones.
"$PROGRAM" restore image --loader 5000-224895,250000-269999 --clear -o woken > report
grep -q 'Cleared  *240,000 pages' report
expect_restored 0 10000
expect_restored 250000 20000
cmp -i $((10000 * 4096)):0 -n $((240000 * 4096)) woken /dev/zero
rm woken

# With one more frame for the loader, it's refused.
code=0
"$PROGRAM" restore image --loader 5000-224896,250000-269999 -o woken || code=$?
test "$code" = 1
test ! -e woken

# A mostly idle laptop of 64 GiB. Its dump is a sparse file.
printf '270000-16773119 free\n16773120-16777215 used\n' >> map
scribble 16773120 4096
"$PROGRAM" save map ram -o image
"$PROGRAM" restore image --loader 0-999,16776216-16777215 > report
grep -q 'extra copies  *2,000 pages' report
grep -q 'page tables  *66 pages' report
grep -q '^Restored' report
"$PROGRAM" restore image --loader 0-999,16776216-16777215 --clear > report
grep -q 'Cleared  *16,743,120 pages' report

# The same laptop, with most of its 64 GiB as a hole. The tables still cover all of it.
cat > map <<'END'
0-9999            used
10000-269999      reserved
270000-16771044   hole
16771045-16773119 free
16773120-16777215 used
END
"$PROGRAM" save map ram -o image
"$PROGRAM" restore image --loader 0-999,16776216-16777215 --reserved 10000-16771044 > report
grep -q 'reserved  *260,000 pages' report
grep -q 'Holes  *16,501,045 pages' report
grep -q 'page tables  *66 pages' report
grep -q 'Spare memory needed  *2,075 pages' report
grep -q 'Spare memory available  *2,075 pages' report
grep -q '^Restored' report
"$PROGRAM" restore image --loader 0-999,16776216-16777215 --clear > report
grep -q 'Cleared  *2,075 pages' report
