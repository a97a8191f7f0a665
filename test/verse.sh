#!/bin/sh
# Lays out 700 forced lines of 14 words in the largest oval, within a minute. That takes about
# 9 seconds in the build that `stet test` makes.
set -e
. "$(dirname "$0")/cards.sh"

write_tall_card "$(numbers_in_paragraphs 9800 14)" oval 5000
timeout 60 "$PROGRAM" card.json --print > guide.txt
check_ruled "$(seq 9800)"
