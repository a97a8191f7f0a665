#!/bin/sh
# Lays out 10,000 words in the largest shape of each kind, and checks that the guide has them all.
set -e
. "$(dirname "$0")/cards.sh"

words=$(seq 10000 | tr '\n' ' ')
for outline in oval arch diamond; do
  write_tall_card "$words" $outline 5000
  "$PROGRAM" card.json --print > guide.txt
  check_ruled "$words"
done
