#!/bin/sh
# Lays out 10,000 words in the largest shape of each kind, and checks that the guide has them all.
# They're written as verse, as paragraphs and as one run, and each should take only seconds.
#
# After `stet build`, run it from the project's top.
set -e
. test/cards.sh

program=$PWD/tmp/main
folder=$(mktemp -d)
trap 'rm -r "$folder"' EXIT
cd "$folder"
for per_line in 16 100 10000; do
  wording=$(numbers_in_paragraphs 10000 $per_line)
  for outline in oval arch diamond; do
    echo "$outline, with a new line after every $per_line words"
    write_tall_card "$wording" $outline 5000
    timeout 40 "$program" card.json --print > guide.txt
    check_ruled "$(seq 10000)"
  done
done
