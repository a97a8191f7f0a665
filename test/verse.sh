#!/bin/sh
# Lays out 700 forced lines of 14 words in the largest oval, within a minute. That takes about
# 9 seconds in the build that `stet test` makes.
set -e
wording=$(seq 9800 | awk '{ printf "%s%s", $1, NR % 14 ? " " : "\\n" }')
cat > verse.json <<JSON
{
  "wording": "$wording",
  "shape": {"outline": "oval", "width": 5000, "height": 5000},
  "hand": {"borrows_sample": true}
}
JSON
timeout 60 "$PROGRAM" verse.json --print > guide.txt
