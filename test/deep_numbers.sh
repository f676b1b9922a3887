#!/bin/sh
# Half a million calls inside each other, with their numbers on opposite sides.
set -eu
. "$(dirname "$0")/checks.sh"

awk 'BEGIN {
  print "(define (f x)" > "left.scm"
  print "(define (f y)" > "right.scm"
  for (n = 0; n < 500000; n++) {
    print "(+ " n > "left.scm"
    print "(+" > "right.scm"
  }
  print "(* x 2)" > "left.scm"
  print "(* 2 y)" > "right.scm"
  for (n = 499999; n >= 0; n--) {
    print ")" > "left.scm"
    print n ")" > "right.scm"
  }
  print ")" > "left.scm"
  print ")" > "right.scm"
}'
sed '250000s/+/-/' right.scm > one_minus.scm

expect_odd_one_out left.scm right.scm one_minus.scm
expect_odd_one_out left.scm right.scm one_minus.scm --for f

echo 'left.scm:500001: Double it first.' > remarks.txt
expect_exit 0 "$PROGRAM" remarks remarks.txt left.scm right.scm
expect_line out 'left.scm:500001:1-500003:1: Double it first.'
expect_line out 'right.scm:500001:1-500003:7: Double it first.'
