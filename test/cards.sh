# Helpers for the scripts that lay out long wordings. It has no #! line, so it isn't run itself.

# Writes card.json, with sample widths. Takes the wording, the outline and the width.
write_tall_card() {
  cat > card.json <<JSON
{
  "wording": "$1",
  "shape": {"outline": "$2", "width": $3, "height": 5000},
  "hand": {"borrows_sample": true}
}
JSON
}

# Prints a wording of numbers. Takes how many there are, and how many are in a paragraph.
numbers_in_paragraphs() {
  seq "$1" | awk -v n="$2" '{ printf "%s%s", $1, NR % n ? " " : "\\n" }'
}

# Fails unless the table in guide.txt has just these words, in order.
check_ruled() {
  ruled=$(awk '
    first { for (i = first; i <= NF; i++) print $i }
    /^Line  / { first = NF }
  ' guide.txt)
  [ "$ruled" = "$(printf '%s\n' $1)" ]
}
