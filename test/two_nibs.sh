#!/bin/sh
# Lays out paragraphs that are ordinary and large by turns, in the tallest shape of each kind, and
# checks that the guide has every word. Each should take under a second for 100 words, and a few
# seconds for 10,000. The limits allow for a busy machine and the build that `stet test` makes.
set -e

# Takes the number of words, how many are in a paragraph, the last word, the width and the seconds.
check() {
  words="$(seq $(($1 - 1))) $3"
  wording=$(printf '%s\n' $words | awk -v n=$2 '{
    printf "%s%s%s", (NR - 1) % (2 * n) == n ? "^" : "", $1, NR % n ? " " : "\\n"
  }')
  for outline in oval arch diamond; do
    cat > card.json <<JSON
{
  "wording": "$wording",
  "shape": {"outline": "$outline", "width": $4, "height": 5000},
  "hand": {"borrows_sample": true}
}
JSON
    timeout $5 "$PROGRAM" card.json --print > guide.txt
    ruled=$(awk 'is_table { for (i = 9; i <= NF; i++) printf "%s ", $i } /^Line  / { is_table = 1 }' guide.txt)
    [ "$ruled" = "$(printf '%s ' $words)" ]
  done
}

# A very long last word makes most blocks about as uneven, so that few can be given up early.
for per_paragraph in 1 4 25 34; do
  check 100 $per_paragraph "$(printf '%0300d' 0)" 1000 5
done

check 10000 1000 end 5000 60
