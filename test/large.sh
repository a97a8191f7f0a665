#!/bin/sh
# Lays out 10,000 words in the largest shape of each kind, and checks that the guide has them all.
set -e
words=$(seq 10000 | tr '\n' ' ')
for outline in oval arch diamond; do
  cat > large.json <<JSON
{
  "wording": "$words",
  "shape": {"outline": "$outline", "width": 5000, "height": 5000},
  "hand": {"borrows_sample": true}
}
JSON
  "$PROGRAM" large.json --print > guide.txt
  ruled=$(awk 'is_table { for (i = 8; i <= NF; i++) printf "%s ", $i } /^Line  / { is_table = 1 }' guide.txt)
  [ "$ruled" = "$words" ]
done
