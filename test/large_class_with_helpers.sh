#!/bin/sh
# 300 students take four approaches. Each has its own helpers' names and order, and trial calls.
set -eu
. "$(dirname "$0")/checks.sh"

awk 'BEGIN {
  for (student = 0; student < 300; student++) {
    file = "t" student ".scm"
    form[0] = "(define (f xs) (go" student " xs start" student "))"
    form[1] = "(define (go" student " xs n) (+ n (car xs) " student % 4 "))"
    form[2] = "(define start" student " 0)"
    form[3] = "(display (f (list " student ")))"
    form[4] = "(define (unused xs) (car xs))"
    for (n = 0; n < 5; n++) print form[(n * (1 + student % 3) + student) % 5] > file
    close(file)
  }
}'

expect_exit 0 "$PROGRAM" groups --for f t*.scm
expect_line out '300 submissions in 4 groups'

printf 't0.scm: Correct.\nt0.scm:2:25: Is it empty?\n' > remarks.txt
expect_exit 0 "$PROGRAM" remarks --for f remarks.txt t*.scm
expect_count out 'Correct' 75
expect_count out 'Is it empty' 300
