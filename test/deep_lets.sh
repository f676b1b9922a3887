#!/bin/sh
# Half a million brackets deep, 5,000 lets deep, and 200,000 parameters wide.
set -eu
. "$(dirname "$0")/checks.sh"

# The two differ only in their variables' names.
for name in a b; do
  awk -v name=$name 'BEGIN {
    for (n = 0; n < 500000; n++) printf "("
    for (n = 0; n < 5000; n++) print "(let ((" name n " 1))"
    printf "(lambda ("
    for (n = 5000; n < 205000; n++) printf " %s%d", name, n
    print ")"
    for (n = 0; n < 205000; n++) printf "(car %s%d)", name, n * 7 % 205000
    for (n = 0; n < 505001; n++) printf ")"
  }' > $name.scm
done

expect_exit 0 "$PROGRAM" groups a.scm b.scm
expect_line out '2 submissions in 1 group'

echo 'a.scm:5002: Is it empty?' > remarks.txt
expect_exit 0 "$PROGRAM" remarks remarks.txt a.scm b.scm
expect_count out '^b\.scm:5002:' 205000
