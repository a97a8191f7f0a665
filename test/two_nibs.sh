#!/bin/sh
# Lays out paragraphs that are ordinary and large by turns, in the tallest shape of each kind, and
# checks that the guide has every word. Each should take under a second for 100 words, and a few
# seconds for 10,000. The limits allow for a busy machine and the build that `stet test` makes.
set -e
. "$(dirname "$0")/cards.sh"

# Takes the number of words, how many are in a paragraph, the last word, the width and the seconds.
check() {
  words="$(seq $(($1 - 1))) $3"
  wording=$(printf '%s\n' $words | awk -v n=$2 '{
    printf "%s%s%s", (NR - 1) % (2 * n) == n ? "^" : "", $1, NR % n ? " " : "\\n"
  }')
  for outline in oval arch diamond; do
    write_tall_card "$wording" $outline $4
    timeout $5 "$PROGRAM" card.json --print > guide.txt
    check_ruled "$words"
  done
}

# A very long last word makes most blocks about as uneven, so that few can be given up early.
for per_paragraph in 1 4 25 34; do
  check 100 $per_paragraph "$(printf '%0300d' 0)" 1000 5
done

check 10000 1000 end 5000 60
