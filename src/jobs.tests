// Drawn jobs, as a calligrapher would enter them, and a check of the guide that's printed for one.
// Like the model, this calls none of the program's functions.
import random
import ./hand { Word }
import ./keyboard { delete, enter, tab }
import ./model { Case }
import ./wording { Joint }

// The last letter is two characters, and has no single one.
const alphabet: [Str] = ["a", "e", "i", "m", "W", "-", ",", ".", ";", ":", "é", "n\u{308}"]

table spellings(joint: Joint) -> List<Text> {
  :space    => [" ", "  "]
  :tie      => ["~", "\u{a0}", " ~ ", "~\n"]
  :new_line => ["\n", " \n\n", "\u{a0}\n", "\n\u{202f}\n"]
}

// The sizes are in hundredths. The card's words are what the wording should come to.
pub data Job { card: Case, wording: Text, widths: List<Int>, letter_gap: Int, nibs: List<Int> }

pub fn Job.draw(seed: u64) -> Job {
  var rng = random.stream(seed, 2), card = Case.draw_large(seed), wording = ""
  widths = List.filled_by(alphabet.size, _ => rng.between(1, 700))
  letter_gap = if rng.below(8) == 0 { 0 } else { rng.between(1, 200) }
  for edit word in card.words {
    letters = List.filled_by(rng.between(1, 9), _ => rng.below(alphabet.size))
    word.text = letters.map(at => "{alphabet[at]}").join("")
    word.width = letters.sum(at => widths[at]) + letter_gap * (letters.size - 1)

    var run = 0
    for at in reverse letters {
      if not ",.;:".contains(alphabet[at]) {
        word.punctuation_width = run
        break
      }

      run += widths[at] + letter_gap
    }

    separators = spellings(word.joint)
    wording.add(word.text + separators[rng.below(separators.size)])
  }

  // The last word has nothing to be tied to.
  if edit card.words.last() is some(last) { last.joint = :new_line }
  nibs = List.filled_by(rng.between(1, 4), _ => rng.between(20, 200))
  if rng.below(4) > 0 { card.hang_percent = rng.between(1, 100) }
  Job { card, wording, widths, letter_gap, nibs }
}

fn tenths(number: Int) -> Text { "{number / 10}.{number % 10}" }
fn hundredths(number: Int) -> Text { "{number / 100}.{(number % 100).zero_pad(2)}" }
fn nib_name(nib: Int) -> Text { "{hundredths(nib).without_trailing_zeros()} mm" }

// Returns the design's file.
pub fn Job.json(self) -> Text {
  card = @card
  widths = List.filled_by(alphabet.size, at => "\"{alphabet[at]}\": {hundredths(@widths[at])}")
  """
    \{
      "wording": "{@wording.replace("\n", "\\n")}",
      "shape": \{
        "outline": "{card.outline.name}",
        "width": {tenths(card.width)},
        "height": {tenths(card.height)}
      },
      "nibs": [{@nibs.map(hundredths).join(", ")}],
      "hand": \{
        "widths": \{{widths.join(", ")}},
        "spacing": \{
          "ascender": {hundredths(card.ascender)},
          "x_height": {hundredths(card.x_height)},
          "descender": {hundredths(card.descender)},
          "line_gap": {hundredths(card.line_gap)},
          "letter_gap": {hundredths(@letter_gap)},
          "word_gap": {hundredths(card.word_gap)}
        },
        "hang_percent": {card.hang_percent}
      }
    }
    """
}

// Returns the keys that enter the whole job into a new design, a page at a time.
pub fn Job.keys(self) -> Text {
  card = @card
  shape = "{card.outline.name[..1]}{tenths(card.width)}{enter}{tenths(card.height)}{enter}"

  // Enter visits the letters that the wording needs, in the order of the Letters page.
  widths = ["a", "e", "i", "m", "W", ".", ",", ":", ";", "-", "n\u{308}", "é"]
    .filter(letter => @wording.contains(letter))
    .map(letter => @widths[alphabet.find(letter) else panic("it's one of the alphabet")])
  spacing = [
    card.ascender,
    card.x_height,
    card.descender,
    card.line_gap,
    @letter_gap,
    card.word_gap,
    150,  // No line is large, so this stays as it starts.
    card.hang_percent * 100,
  ]
  nibs = delete.repeat(6) + entered(@nibs)
  [@wording.replace("\n", enter), shape, entered(widths), entered(spacing), nibs].join(tab)
}

fn entered(numbers: [Int]) -> Text { numbers.map(number => hundredths(number) + enter).join("") }

fn text_of(words: [Word]) -> Text { words.map(word => word.text).join(" ") }

// Checks each fact in the guide against the model. Returns whether any nib takes all of the words.
pub fn Job.check_guide(self, guide: Str) -> Bool {
  words = @card.words
  largest = @nibs.filter(nib => Case { ..@card, nib }.most_words_by_table() == words.size).max()
  card = Case { ..@card, nib: largest else @nibs.sorted()[0] }
  ruled = if largest is none { card.most_words_by_table() } else { words.size }

  (nib, x_height) = (nib_name(card.nib), tenths(card.tenths(card.x_height)))
  var summary: List<Text> = [
    "Ruling guide for the {nib} nib",
    "Shape: {card.outline.name}, {tenths(card.width)} mm wide and {tenths(card.height)} mm high",
    "Line height: {tenths(card.line_height())} mm, with an x-height of {x_height} mm",
  ]

  if largest is none {
    count = (words.size - ruled).with_noun("word", "words")
    summary.push("None of your nibs takes all of the words.")
    summary.push("OVERFLOW of {count} with the {nib} nib: {text_of(words[ruled..])}")
  } else {
    summary.push("Your largest nib that works is {nib}.")
  }

  [heading, _, table] = guide.split_text("\n\n").list() else panic("a guide has three parts")
  if off_center(card, table) is some(warning) { summary.push(warning) }
  expect heading == summary.join("\n")
  check_table(card, words[..ruled], table)
  largest is not none
}

// Returns the warning that the table's own numbers call for, if any.
fn off_center(card: Case, table: Str) -> Text? {
  rows = table.lines()[1..].map(line => line.words().list())
  above = read_tenths((try rows.first())[1])
  below = card.height - read_tenths((try rows.last())[4])
  distance = (max(above, below) - min(above, below)) / 2
  if distance < 10 { return none }
  "To fit, the words are {tenths(distance)} mm {if above > below { "below" } else { "above" }} center."
}

fn check_table(card: Case, words: [Word], table: Str) {
  rows = table.lines().map(line => line.words().list())
  expect rows[0] == ["Line", "Top", "Waist", "Base", "Bottom", "Start", "Length", "Words"]

  var next_word = 0, next_top: Int? = none
  for at, cells in rows[1..] {
    [top, waist, base, bottom, start, length] =
      cells[1..7].map(read_tenths) else panic("a row has six lengths")
    line = words[next_word..next_word + cells.size - 7]

    expect cells[0] == "{at + 1}"
    expect cells[7..].join(" ") == text_of(line) and model.is_whole_line(line)
    expect waist - top == card.tenths(card.ascender)
    expect base - waist == card.tenths(card.x_height)
    expect bottom - base == card.tenths(card.descender)
    expect length == card.length(line)
    expect card.has_box(top, start, length) and start == card.start(top, line)
    expect next_top is none or next_top == top
    (next_word, next_top) = (next_word + line.size, top + card.pitch())
  }

  expect next_word == words.size
}

fn read_tenths(cell: Str) -> Int {
  number = cell.replace(".", "").to_int() else panic("{cell} isn't a number")
  expect tenths(number) == cell
  number
}
