// The calligrapher's hand: her letters and their spacing, measured in nib widths.
import json { Json }
import unicode
import ./wording { Joint, Scale, Token }

pub type NibWidths = Decimal(2)
pub type Extent = NibWidths where 0.01 <= it <= 100
pub type Gap = NibWidths where 0 <= it <= 100
pub type Ratio = Decimal(2)
pub type Enlargement = Ratio where 1 <= it <= 10
pub type Percent = Decimal(0)
pub type Share = Percent where 0 <= it <= 100

// The defaults are the usual proportions of italic.
pub data Spacing {
  ascender: Gap = 3,
  x_height: Extent = 5,
  descender: Gap = 3,
  line_gap: Gap = 1,
  letter_gap: Gap = 0.5,
  word_gap: Extent = 3,
  // The nib for large lines is at least this many times as wide as the ordinary one.
  large_times: Enlargement = 1.5,
}

pub data Hand {
  spacing: Spacing = Spacing {},
  // How much of the punctuation at the end of a line may hang. It's kept out of `spacing` so that
  // the search for breaks can't depend on it.
  hang_percent: Share = 0,
  // Each key is one letter, along with any accents on it.
  widths: Map<Text, Extent> = Map(),
  // Whether a letter that she hasn't measured is given the width of a sample italic's.
  borrows_sample: Bool = false,
}

pub Hand is Json

// The widths are in hundredths of a nib width.
pub data Word {
  text: Text,
  joint: Joint,
  scale: Scale = :ordinary,
  width: Size,
  // The part of that width which is punctuation that may hang, if the word ends a line.
  punctuation_width: Size = 0,
}

// Whether each paragraph is all of one scale.
pub spec fn are_paragraphs(words: [Word]) -> Bool {
  every at in 1..words.size {
    words[at].scale == words[at - 1].scale or words[at - 1].joint is :new_line
  }
}

// No width is known for these letters.
pub data Unmeasured { letters: List<Text> }

const sample_italic: [(Extent, Str)] = [
  (1, ".,:;'’!"),
  (1.5, "ijlI-()1"),
  (2.5, "cefrstJ?\"“”/"),
  (3, "abdghknopquvxyz023456789"),
  (4, "BEFLPS–"),
  (5, "mwACDGHKNOQRTUVXYZ&"),
  (6.5, "MW"),
]

// The sample gives an accented letter the width of the plain one.
fn sample_width(letter: Str) -> Extent? {
  plain = try unicode.nfd(letter).char_list().first()
  (try sample_italic.first_where(((_, letters)) => letters.contains("{plain}"))).0
}

pub fn Hand.width(self, letter: Str) -> Extent? {
  // Her own width always wins, and no other is used unless she asks for the sample.
  claim if @widths.has(letter) or not @borrows_sample { result == @widths.get(letter) }

  if @widths.get(letter) is some(measured) { return measured }
  if @borrows_sample { sample_width(letter) } else { none }
}

// A letter is what a person sees as one, along with any accents on it.
pub fn letters_of(text: Str) -> List<Str> {
  claim result.flat_map(letter => letter.bytes) == text.bytes

  var letters = List<Str>(), unread = unicode.graphemes(text)
  while not unread.rest.is_empty() {
    invariant letters.flat_map(letter => letter.bytes) + unread.rest.bytes == text.bytes

    letter = unread.next() else panic("any text begins with a letter")
    letters.push(letter)
  }

  letters
}

pub spec fn uses_letter(tokens: [Token], letter: Str) -> Bool {
  any token in tokens { letters_of(token.text).has(letter) }
}

// Returns each different letter, in the order that they first appear.
pub fn letters_in(tokens: [Token]) -> List<Text> {
  claim every letter: Text { result.has(letter) == uses_letter(tokens, letter) }

  var letters = Set<Text>()
  for at, token in tokens {
    invariant every letter: Text { letters.has(letter) == uses_letter(tokens[..at], letter) }

    spec before = letters
    found = letters_of(token.text)
    for done, letter in found {
      invariant every other: Text {
        letters.has(other) == (before.has(other) or found[..done].has(other))
      }

      letters.add(letter)
    }
  }

  letters.keys()
}

// Returns the letters whose widths come from the sample.
pub fn Hand.borrowed(self, tokens: [Token]) -> List<Text> {
  claim every letter: Text {
    result.has(letter)
      == (uses_letter(tokens, letter) and not @widths.has(letter) and @width(letter) is not none)
  }

  letters_in(tokens).filter(letter => not @widths.has(letter) and @width(letter) is not none)
}

pub spec fn are_same_words(words: [Word], tokens: [Token]) -> Bool {
  words.size == tokens.size and every at, word in words {
    word.text == tokens[at].text
      and word.joint == tokens[at].joint
      and word.scale == tokens[at].scale
  }
}

// The width of these letters side by side, with her gap between each two.
pub spec fn width_of(letters: [Str], writer: Hand) -> Int {
  gaps = max(letters.size - 1, 0) * writer.spacing.letter_gap.units
  letters.sum(letter => writer.width(letter)?.units else 0) + gaps
}

spec fn is_punctuation(letters: [Str]) -> Bool {
  every letter in letters {
    letter == "," or letter == "." or letter == ";" or letter == ":"
  }
}

// Whether this is the width of the punctuation that ends a word, with her gap before each piece.
pub spec fn is_punctuation_width(width: Int, letters: [Str], writer: Hand) -> Bool {
  if is_punctuation(letters) { return width == 0 }
  every at in 0..letters.size {
    if is_punctuation(letters[at + 1..]) and not is_punctuation(letters[at..]) {
      run = letters[at + 1..]
      gaps = run.size * writer.spacing.letter_gap.units
      width == run.sum(letter => writer.width(letter)?.units else 0) + gaps
    }
  }
}

pub fn Hand.measure(self, tokens: [Token]) -> List<Word> {
  claim if succeeds { are_same_words(result, tokens) }
  claim if succeeds {
    every word in result { word.width == width_of(letters_of(word.text), self) }
  }

  claim if succeeds {
    every word in result {
      is_punctuation_width(word.punctuation_width, letters_of(word.text), self)
    }
  }

  claim succeeds == every token in tokens {
    every letter in letters_of(token.text) { @width(letter) is not none }
  }

  unmeasured = letters_in(tokens).filter(letter => @width(letter) is none)
  if not unmeasured.is_empty() { fail Unmeasured { letters: unmeasured } }
  tokens.map(token => {
    letters = letters_of(token.text)
    Word {
      text: token.text,
      joint: token.joint,
      scale: token.scale,
      width: @word_width(letters),
      punctuation_width: @punctuation_width(letters),
    }
  })
}

// Returns what the punctuation at the end of a word adds to its width, or 0 if it has nothing else.
fn Hand.punctuation_width(self, letters: [Str]) -> Size {
  claim is_punctuation_width(result, letters, self)

  last = letters.find_last_where(letter => letter is not "," | "." | ";" | ":") else return 0
  run = letters[last + 1..]
  if run.is_empty() { 0 } else { @spacing.letter_gap.units + @word_width(run) }
}

fn Hand.word_width(self, letters: [Str]) -> Size {
  claim result == width_of(letters, self)

  var total: Size = 0
  for at, letter in letters {
    invariant total == width_of(letters[..at], self)

    if at > 0 { total += @spacing.letter_gap.units }
    total += (@width(letter) else panic("every letter was found to have a width")).units
  }

  total
}
