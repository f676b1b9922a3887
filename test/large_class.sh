#!/bin/sh
# 2,000 students take 20 approaches. No two use the same names, and their lines differ too.
set -eu
. "$(dirname "$0")/checks.sh"

awk 'BEGIN {
  for (student = 0; student < 2000; student++) {
    file = "s" student ".scm"
    for (line = 0; line < student % 7; line++) print "; thinking" > file
    for (n = 0; n < 50; n++) {
      printf "(define (f%d x%d)\n  (+ (car x%d) %d))\n", n, student, student, n * (student % 20 + 1) > file
    }
    close(file)
  }
}'

expect_exit 0 "$PROGRAM" groups s*.scm
expect_line out '2,000 submissions in 20 groups'
expect_count out ': 100 submissions$' 20

echo 's0.scm:2: Why add 0?' > remarks.txt
expect_exit 0 "$PROGRAM" remarks remarks.txt s*.scm
expect_count out 'Why add 0' 2000
expect_line out 's1999.scm:6:3-6:19: Why add 0?'
