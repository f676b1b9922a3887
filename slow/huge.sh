#!/bin/sh
# Groups three files that are each within the limit, and together have over 4 GiB of distinct text.
# It needs about 12 GB of memory, so the gate doesn't run it: PROGRAM=$PWD/tmp/main slow/huge.sh
set -eu

folder=$(mktemp -d)
trap 'rm -r "$folder"' EXIT
cd "$folder"

for name in a b c; do
  printf '"%s' $name > $name
  truncate -s 1500000000 $name
  printf '"' >> $name
done
echo '(lambda (x) (car x))' > ann
echo '(lambda (y) (car y))' > bo

"$PROGRAM" groups a b c ann bo > out
grep -qx '5 submissions in 4 groups' out
