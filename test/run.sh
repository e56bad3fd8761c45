#!/bin/sh
# Tries the built program, $PROGRAM, in an empty folder.
set -eu

"$PROGRAM" --help | grep -q usage

"$PROGRAM" class/monday --seed 7 > saved
test -s saved
while read -r file; do test -s "$file"; done < saved
test "$(grep -c '<- answer' class/monday/mixed-7-currents.txt)" = 3

# A second run gives the same bytes.
"$PROGRAM" again --seed 7 > /dev/null
diff -r class/monday again

# Enough for a school, from seeds that no other test uses.
for level in mixed easy medium hard; do
  test "$("$PROGRAM" school --level $level --seed 4294967000 --sheets 150 | wc -l)" -eq 450
done

# A sheet is marked from its number alone, so the numbers have to keep their puzzles.
sum=$(for level in mixed easy medium hard; do cat school/$level-*-currents.txt; done | cksum)
test "$sum" = "956220601 2710590"
