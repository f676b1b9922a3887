#!/bin/sh
# A remark with a million right-to-left marks in its words, behind as many byte-order marks.
set -eu
. "$(dirname "$0")/checks.sh"

million() { yes "$1" | head -n 1000000 | tr -d '\n'; }

echo '(lambda (x) (car x))' > ann.scm
echo '(lambda (y) (car y))' > bo.scm
million "$(printf 'x\342\200\217')" > words
{
  echo '# Week 2'
  million "$(printf '\357\273\277')"
  printf './bo.scm:1:13: '
  cat words
} > remarks.txt

printf 'ann.scm:1:13-1:19: %s\n    (car x)\n' "$(cat words)" > expected
printf 'bo.scm:1:13-1:19: %s\n    (car y)\n' "$(cat words)" >> expected
expect_exit 0 "$PROGRAM" remarks remarks.txt ann.scm bo.scm
expect_same out expected
