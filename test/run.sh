#!/bin/sh
# Tests the output and exit codes of the built program, $PROGRAM.
set -eu
. "$(dirname "$0")/checks.sh"

echo '(lambda (x) (car x))' > ann.scm
echo '(lambda (y) (car y))' > bo.scm
expect_exit 0 "$PROGRAM" groups ann.scm bo.scm
expect_text out '2 submissions in 1 group'

echo 'ann.scm:1:13: Is it empty?' > remarks.txt
expect_exit 0 "$PROGRAM" remarks remarks.txt ann.scm bo.scm
expect_text out 'bo.scm:1:13-1:19: Is it empty?'

mkdir folder
expect_exit 1 "$PROGRAM" groups ann.scm missing folder
expect_text out '1 submission in 1 group'
expect_text err 'left out missing: no such file or folder'
expect_text err 'left out folder: '

on_full_disk() { "$@" > /dev/full; }
expect_exit 3 on_full_disk "$PROGRAM" groups ann.scm bo.scm
expect_text err 'the disk is full'
expect_exit 3 on_full_disk "$PROGRAM" remarks remarks.txt ann.scm missing
expect_text err 'the disk is full'

expect_exit 0 "$PROGRAM" --help
expect_text out usage
