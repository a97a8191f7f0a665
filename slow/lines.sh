#!/bin/sh
# Lays out 10,000 words in the largest shape of each kind, and checks that the guide has them all.
# They're written as verse, as paragraphs and as one run, and each should take only seconds.
#
# After `stet build`, run it from the project's top.
set -e
program=$PWD/tmp/main
folder=$(mktemp -d)
trap 'rm -r "$folder"' EXIT
cd "$folder"
words=$(seq 10000 | tr '\n' ' ')
for per_line in 16 100 10000; do
  wording=$(seq 10000 | awk -v n=$per_line '{ printf "%s%s", $1, NR % n ? " " : "\\n" }')
  for outline in oval arch diamond; do
    echo "$outline, with a new line after every $per_line words"
    cat > large.json <<JSON
{
  "wording": "$wording",
  "shape": {"outline": "$outline", "width": 5000, "height": 5000},
  "hand": {"borrows_sample": true}
}
JSON
    timeout 40 "$program" large.json --print > guide.txt
    ruled=$(awk 'is_table { for (i = 8; i <= NF; i++) printf "%s ", $i } /^Line  / { is_table = 1 }' guide.txt)
    [ "$ruled" = "$words" ]
  done
done
