#!/bin/sh
# 100,000 conds inside each other, with spaces or with byte-order marks between their words.
set -eu
. "$(dirname "$0")/checks.sh"

awk 'BEGIN {
  printf "(define (f x) "
  for (n = 0; n < 100000; n++) printf "(cond ((quote a) 1) (else "
  printf "\n(cond (x))"
  for (n = 0; n < 200001; n++) printf ")"
}' > spaces.scm
sed "s/ /$(printf '\357\273\277')/g" spaces.scm > marks.scm
sed 's/(x)/()/' spaces.scm > no_test.scm

for options in '' '--for f'; do
  expect_exit 1 "$PROGRAM" groups $options spaces.scm marks.scm no_test.scm
  expect_line out '2 submissions in 1 group'
  expect_match err '^shapes: left out no_test\.scm:2:7: '
done

echo './marks.scm:2:6: Just a test?' > remarks.txt
cat > expected <<END
spaces.scm:2:7-2:9: Just a test?
    (x)
marks.scm:2:6-2:8: Just a test?
    (x)
END
expect_exit 0 "$PROGRAM" remarks remarks.txt spaces.scm marks.scm
expect_same out expected
