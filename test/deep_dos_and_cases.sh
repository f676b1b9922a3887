#!/bin/sh
# 100,000 dos and cases inside each other, around a do and a case that are as wide.
set -eu
. "$(dirname "$0")/checks.sh"

# The two differ only in their variables' names.
for name in a b; do
  awk -v name=$name 'BEGIN {
    for (n = 0; n < 50000; n++) print "(do ((" name " 0 1)) (#f) (case " name " ((a) 1) (else"
    printf "(do ("
    for (n = 0; n < 100000; n++) printf "(%s%d 0 (car %s%d))", name, n, name, n * 7 % 100000
    print ") (#t) (case 1"
    for (n = 0; n < 100000; n++) printf "((a%d) %s%d)", n, name, n
    for (n = 0; n < 150002; n++) printf ")"
  }' > $name.scm
done
sed 's/((a99999)/((b99999)/' b.scm > other_label.scm

expect_odd_one_out a.scm b.scm other_label.scm
