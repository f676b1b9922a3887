#!/bin/sh
# Runs the built program, $PROGRAM, on a large class and on very deep and very wide programs.
set -eu

# 2,000 students take 20 approaches. No two use the same names, and their lines differ too.
awk 'BEGIN {
  for (student = 0; student < 2000; student++) {
    file = "s" student ".scm"
    for (line = 0; line < student % 7; line++) print "; thinking" > file
    for (n = 0; n < 50; n++) {
      printf "(define (f%d x%d)\n  (+ (car x%d) %d))\n", n, student, student, n * (student % 20 + 1) > file
    }
    close(file)
  }
}'
"$PROGRAM" groups s*.scm > out
grep -qx '2,000 submissions in 20 groups' out
[ "$(grep -c ': 100 submissions$' out)" = 20 ]

echo 's0.scm:2: Why add 0?' > remarks.txt
"$PROGRAM" remarks remarks.txt s*.scm > out
[ "$(grep -c 'Why add 0' out)" = 2000 ]
grep -qxF 's1999.scm:6:3-6:19: Why add 0?' out

# Half a million brackets deep, 5,000 lets deep, and 200,000 parameters wide.
for name in a b; do
  awk -v name=$name 'BEGIN {
    for (n = 0; n < 500000; n++) printf "("
    for (n = 0; n < 5000; n++) print "(let ((" name n " 1))"
    printf "(lambda ("
    for (n = 5000; n < 205000; n++) printf " %s%d", name, n
    print ")"
    for (n = 0; n < 205000; n++) printf "(car %s%d)", name, n * 7 % 205000
    for (n = 0; n < 505001; n++) printf ")"
  }' > $name
done
"$PROGRAM" groups a b > out
grep -qx '2 submissions in 1 group' out

echo 'a:5002: Is it empty?' > remarks.txt
"$PROGRAM" remarks remarks.txt a b > out
[ "$(grep -c '^b:5002:' out)" = 205000 ]

# 100,000 dos and cases inside each other, around a do and a case that are as wide.
for name in a b; do
  awk -v name=$name 'BEGIN {
    for (n = 0; n < 50000; n++) print "(do ((" name " 0 1)) (#f) (case " name " ((a) 1) (else"
    printf "(do ("
    for (n = 0; n < 100000; n++) printf "(%s%d 0 (car %s%d))", name, n, name, n * 7 % 100000
    print ") (#t) (case 1"
    for (n = 0; n < 100000; n++) printf "((a%d) %s%d)", n, name, n
    for (n = 0; n < 150002; n++) printf ")"
  }' > $name
done
sed 's/((a99999)/((b99999)/' b > c
"$PROGRAM" groups a b c > out
grep -qx '3 submissions in 2 groups' out
[ "$(tail -n 2 out)" = "$(printf 'Group 2: 1 submission\n  c')" ]

# 300 students take four approaches. Each has its own helpers' names and order, and trial calls.
awk 'BEGIN {
  for (student = 0; student < 300; student++) {
    file = "t" student ".scm"
    form[0] = "(define (f xs) (go" student " xs start" student "))"
    form[1] = "(define (go" student " xs n) (+ n (car xs) " student % 4 "))"
    form[2] = "(define start" student " 0)"
    form[3] = "(display (f (list " student ")))"
    form[4] = "(define (unused xs) (car xs))"
    for (n = 0; n < 5; n++) print form[(n * (1 + student % 3) + student) % 5] > file
    close(file)
  }
}'
"$PROGRAM" groups --for f t*.scm > out
grep -qx '300 submissions in 4 groups' out

printf 't0.scm: Correct.\nt0.scm:2:25: Is it empty?\n' > remarks.txt
"$PROGRAM" remarks --for f remarks.txt t*.scm > out
[ "$(grep -c 'Correct' out)" = 75 ]
[ "$(grep -c 'Is it empty' out)" = 300 ]

# A ring of 200,000 helpers, written in opposite orders, and a definition that mentions half of them.
for name in a b; do
  awk -v name=$name 'BEGIN {
    for (line = 0; line < 200000; line++) {
      n = name == "a" ? line : 199999 - line
      printf "(define (%s%d x) (%s%d x))\n", name, n, name, (n + 1) % 200000
    }
    printf "(define f (list"
    for (n = 0; n < 100000; n++) printf " %s%d", name, n * 7 % 100000
    print "))"
  }' > $name
done
sed 's/(b150000 x))/(b150001 x))/' b > c
"$PROGRAM" groups --for f a b c > out
grep -qx '3 submissions in 2 groups' out
[ "$(tail -n 2 out)" = "$(printf 'Group 2: 1 submission\n  c')" ]

printf 'a:1:16: It only passes x on.\na: Long.\n' > remarks.txt
"$PROGRAM" remarks --for f remarks.txt a b > out
[ "$(grep -c '^b:.*passes' out)" = 200000 ]
grep -m 1 '^b:' out | grep -q '^b:200001:1-.*: Long\.$'

# Half a million calls inside each other, with their numbers on opposite sides. In c, one is a -.
awk 'BEGIN {
  print "(define (f x)" > "a"
  print "(define (f y)" > "b"
  for (n = 0; n < 500000; n++) {
    print "(+ " n > "a"
    print "(+" > "b"
  }
  print "(* x 2)" > "a"
  print "(* 2 y)" > "b"
  for (n = 499999; n >= 0; n--) {
    print ")" > "a"
    print n ")" > "b"
  }
  print ")" > "a"
  print ")" > "b"
}'
sed '250000s/+/-/' b > c
for options in '' '--for f'; do
  "$PROGRAM" groups $options a b c > out
  grep -qx '3 submissions in 2 groups' out
  [ "$(tail -n 2 out)" = "$(printf 'Group 2: 1 submission\n  c')" ]
done

echo 'a:500001: Double it first.' > remarks.txt
"$PROGRAM" remarks remarks.txt a b > out
grep -qxF 'a:500001:1-500003:1: Double it first.' out
grep -qxF 'b:500001:1-500003:7: Double it first.' out

# 100,000 conds inside each other, with byte-order marks for b's spaces. In c, the last lacks a test.
mark=$(printf '\357\273\277')
awk 'BEGIN {
  printf "(define (f x) "
  for (n = 0; n < 100000; n++) printf "(cond ((quote a) 1) (else "
  printf "\n(cond (x))"
  for (n = 0; n < 200001; n++) printf ")"
}' > a
sed "s/ /$mark/g" a > b
sed 's/(x)/()/' a > c
for options in '' '--for f'; do
  code=0
  "$PROGRAM" groups $options a b c > out 2> err || code=$?
  [ $code = 1 ]
  grep -qx '2 submissions in 1 group' out
  grep -q '^shapes: left out c:2:7: ' err
done

# A remark with a million right-to-left marks in its words, behind as many byte-order marks.
million() { yes "$1" | head -n 1000000 | tr -d '\n'; }
million "$(printf 'x\342\200\217')" > words
{ echo '# Week 2'; million "$mark"; printf './b:2:6: '; cat words; } > remarks.txt
"$PROGRAM" remarks remarks.txt a b > out
for place in a:2:7-2:9 b:2:6-2:8; do
  printf '%s: ' $place
  cat words
  printf '\n    (x)\n'
done | cmp - out
