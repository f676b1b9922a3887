#!/bin/sh
# A ring of 200,000 helpers, written in opposite orders, and a definition that mentions half of them.
set -eu
. "$(dirname "$0")/checks.sh"

for name in a b; do
  awk -v name=$name 'BEGIN {
    for (line = 0; line < 200000; line++) {
      n = name == "a" ? line : 199999 - line
      printf "(define (%s%d x) (%s%d x))\n", name, n, name, (n + 1) % 200000
    }
    printf "(define f (list"
    for (n = 0; n < 100000; n++) printf " %s%d", name, n * 7 % 100000
    print "))"
  }' > $name.scm
done
sed 's/(b150000 x))/(b150001 x))/' b.scm > skips_one.scm

expect_odd_one_out a.scm b.scm skips_one.scm --for f

printf 'a.scm:1:16: It only passes x on.\na.scm: Long.\n' > remarks.txt
expect_exit 0 "$PROGRAM" remarks --for f remarks.txt a.scm b.scm
expect_count out '^b\.scm:.*passes' 200000

# The remark on the answer comes first, though its definition is last.
sed -n '/^b\.scm:/{p;q;}' out > first_copy
expect_match first_copy '^b\.scm:200001:1-.*: Long\.$'
