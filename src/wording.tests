// Writes each word, followed by a sign for its joint.
fn signs(wording: Str) -> Text {
  split(wording).map(token => token.text + sign(token.joint)).join("")
}

table sign(joint: Joint) -> Str {
  :space    => "_"
  :new_line => "/"
  :tie      => "~"
}

expect signs("") == "" and signs(" ~\n ") == ""
expect signs("  come   and\tdine ") == "come_and_dine/"
expect signs("of Ann~Lee and") == "of_Ann~Lee_and/"
expect signs("Ann\u{a0}Lee") == "Ann~Lee/"
expect signs("one \r\n\r\n two") == "one/two/"

test "a hyphen is part of its word" { expect signs("twenty-first") == "twenty-first/" }

test "a tie holds through the spaces and new lines beside it" {
  expect signs(each("Ann ~ Lee", "Ann~~Lee", "Ann~\nLee", "Ann\n~Lee", "~Ann~Lee~")) == "Ann~Lee/"
}

fn new_line() -> Str {
  each("\n", "\r", "\r\n", "\x0b", "\u{85}", "\u{2028}", "\u{2029}")
}

fn no_break_space() -> Str { each("\u{a0}", "\u{2007}", "\u{202f}") }

fn blank() -> Str {
  each("", " ", "\t", "\u{a0}", "\u{2007}", "\u{202f}", "\u{feff}", "\u{2060}")
}

test "nothing that she can't see cancels a new line" {
  expect signs("Dear{blank()}{new_line()}{blank()}Ann") == "Dear/Ann/"
}

test "a ~ wins over any new line" {
  (line_break, space) = (new_line(), blank())
  expect signs(each("Dear~{space}{line_break}Ann", "Dear{line_break}{space}~Ann")) == "Dear~Ann/"
}

test "a no-break space ties just the words that have no new line between them" {
  space = no_break_space()
  expect signs("to\n{space}Ann{blank()}{space}Lee{space}\nand Tom") == "to/Ann~Lee/and_Tom/"
}

test "invisible and control characters are left out, and don't split a word" {
  expect signs("\u{feff}cere\u{ad}mony \u{200b} at\x1b noon\u{202e}") == "ceremony_at_noon/"
}

test "an accent is the same however it was typed" { expect split("Zoe\u{308}") == split("Zoë") }

test "the words come back once and in order, with their joints" (joints: List<Joint>) {
  var wording = "", expected = List<Token>()
  for at, joint in joints {
    wording.add("wörd{at}" + sign(joint).replace("_", " ").replace("/", "\n"))
    expected.push(Token { text: "wörd{at}", joint })
  }

  expect split(wording + "end") == expected + [Token { text: "end", joint: :new_line }]
}

test "any text splits into its runs of letters" (wording: Text) {
  visible = wording.char_list().filter(char => not is_invisible(char))
  spaced = unicode.nfc(visible.map(char => "{char}").join("")).replace("~", " ")
  expect runs_of_ink(wording).map(token => token.text)
    == unicode.words(spaced).map(word => "{word}")
}

// Writes the large words in capitals.
fn scales(wording: Str) -> Text {
  split(wording)
    .map(token => if token.scale is :large { token.text.upper_ascii() } else { token.text })
    .join(" ")
}

test "a leading ^ makes its whole paragraph large, and no more" {
  expect scales("^ann lee\nand\n  ^tom~okafor\n^x\nat noon") == "ANN LEE and TOM OKAFOR X at noon"
  expect scales(each(" ^ann", "~^ann", "\u{feff}^ann", "^\u{200b}ann")) == "ANN"
}

test "a tie joins two paragraphs" {
  expect scales("^ann~\nlee\nand") == "ANN LEE and"
  expect scales("to~\n^ann") == "to ^ann"
}

test "any other ^ is a letter" {
  expect scales("to ^ann\n^ ann\n^~ann\na^\n^") == "to ^ann ^ ann ^ ann a^ ^"
  expect scales("^^ann ^lee\n^^") == "^ANN ^LEE ^"
}
