// Splits what the calligrapher typed into words.
import unicode

// What comes after a word. A line may end at a space, has to end at a new line, and never ends at a
// tie.
pub type Joint = space | new_line | tie

// Which nib a paragraph is written with: the ordinary one, or its partner.
pub type Scale = ordinary | large

pub data Token { text: Text, joint: Joint, scale: Scale = :ordinary }

// What can stand between two words, from the weakest to the strongest. A no-break space can't be
// seen, and pasted text has them around its new lines.
table Separator  | joint: Joint {
  space          | :space
  no_break_space | :tie
  new_line       | :new_line
  tilde          | :tie
}

fn stronger(one: Separator, other: Separator) -> Separator {
  if Int(one) > Int(other) { one } else { other }
}

// Returns none for a character that's part of a word.
table separator_of(char: Char) -> Separator? {
  '~'                                  => :tilde
  '\n' or '\r' or '\x0b'               => :new_line
  '\u{85}' or '\u{2028}' or '\u{2029}' => :new_line
  '\u{a0}' or '\u{2007}' or '\u{202f}' => :no_break_space
  else                                 => if char.is_space() { :space } else { none }
}

// These come along in pasted text, and take no ink. A soft hyphen isn't a place to break.
fn is_invisible(char: Char) -> Bool {
  is_zero_width = char is '\u{ad}' | '\u{200b}'..='\u{200f}' | '\u{2060}' | '\u{feff}'
  is_zero_width or (char.is_unsafe_to_print() and not char.is_space())
}

// The invisible ones go first, or one could keep an accent from being joined to its letter.
fn visible_chars(wording: Str) -> List<Char> {
  var visible = ""
  for char in wording.chars {
    if not is_invisible(char) { visible.push_char(char) }
  }

  unicode.nfc(visible).char_list()
}

spec fn is_ink(chars: [Char], at: Int) -> Bool {
  0 <= at < chars.size and separator_of(chars[at]) is none
}

// How many words begin before `end`. A word is a run of ink with no separator in it.
spec fn words_before(chars: [Char], end: Int) -> Int {
  claim result >= 0

  if end <= 0 { return 0 }
  words_before(chars, end - 1)
    + if is_ink(chars, end - 1) and not is_ink(chars, end - 2) { 1 } else { 0 }
}

// The ink of a word, as far as `end`. The first word is number 1.
spec fn spelling(chars: [Char], end: Int, number: Int) -> [Char] {
  claim if number > words_before(chars, end) { result.size == 0 }

  if end <= 0 { return [] }
  is_part = is_ink(chars, end - 1) and words_before(chars, end) == number
  spelling(chars, end - 1, number) + if is_part { [chars[end - 1]] } else { [] }
}

// Whether this separator stands between a word and the next, as far as `end`.
spec fn has_separator(chars: [Char], end: Int, number: Int, separator: Separator) -> Bool {
  claim if number > words_before(chars, end) { not result }

  if not 0 < end <= chars.size { return false }
  has_separator(chars, end - 1, number, separator)
    or (separator_of(chars[end - 1]) == separator and words_before(chars, end) == number)
}

spec fn is_spelled(token: Token, chars: [Char], end: Int, number: Int) -> Bool {
  token.text.bytes == spelling(chars, end, number).flat_map(char => "{char}".bytes)
}

// Nothing but a ~ cancels a new line. Where there's no new line, a no-break space ties too.
spec fn is_joined(token: Token, chars: [Char], end: Int, number: Int) -> Bool {
  has_tilde = has_separator(chars, end, number, :tilde)
  has_new_line = has_separator(chars, end, number, :new_line)
  has_no_break_space = has_separator(chars, end, number, :no_break_space)
  (token.joint is :new_line) == (has_new_line and not has_tilde)
    and (token.joint is :tie) == (has_tilde or (has_no_break_space and not has_new_line))
}

// Where several separators stand between two words, the strongest counts. Nothing follows the last
// word, so its joint is always a new line.
pub fn runs_of_ink(wording: Str) -> List<Token> {
  spec typed = visible_chars(wording)
  claim result.size == words_before(typed, typed.size)
  claim every at, token in result { is_spelled(token, typed, typed.size, at + 1) }
  claim every at in 0..result.size - 1 { is_joined(result[at], typed, typed.size, at + 1) }
  claim if result.last() is some(last) { last.joint is :new_line }

  chars = visible_chars(wording)
  var tokens = List<Token>(), is_in_word = false, strongest = Separator.space
  for done, char in chars {
    invariant tokens.size == words_before(chars, done) and is_in_word == is_ink(chars, done - 1)
    invariant every at, token in tokens { is_spelled(token, chars, done, at + 1) }
    invariant every at, token in tokens { is_joined(token, chars, done, at + 1) }
    invariant if is_in_word { strongest is :space }
    invariant (strongest is :tilde) == has_separator(chars, done, tokens.size, :tilde)
    invariant if tokens.last() is some(last) { last.joint == strongest.joint }

    separator = separator_of(char)
    if separator is none and not is_in_word { tokens.push(Token { text: "", joint: :space }) }
    is_in_word = separator is none
    strongest = if separator is some(found) { stronger(strongest, found) } else { :space }

    edit last = tokens.last() else continue
    if is_in_word { last.text.push_char(char) } else { last.joint = strongest.joint }
  }

  if edit tokens.last() is some(last) { last.joint = :new_line }
  tokens
}

spec fn starts_paragraph(runs: [Token], at: Int) -> Bool {
  not (runs.get(at - 1) is some(before) and before.joint is not :new_line)
}

spec fn has_leading_caret(runs: [Token], at: Int) -> Bool {
  starts_paragraph(runs, at)
    and runs.get(at) is some(run)
    and run.text.size > 1
    and run.text[0] == '^'
}

// Whether this word is its run of ink without any leading ^, at the scale of its paragraph.
spec fn is_read(tokens: [Token], runs: [Token], at: Int) -> Bool {
  token = tokens.get(at) else return false
  run = runs.get(at) else return false
  token.joint == run.joint
    and token.text.bytes == run.text.bytes[if has_leading_caret(runs, at) { 1 } else { 0 }..]
    and if starts_paragraph(runs, at) {
      (token.scale is :large) == has_leading_caret(runs, at)
    } else {
      token.scale == tokens[at - 1].scale
    }
}

// A paragraph is large if its first word begins with ^ and has more after it. That ^ is dropped.
pub fn split(wording: Str) -> List<Token> {
  spec typed = runs_of_ink(wording)
  claim result.size == typed.size
  claim every at in 0..result.size { is_read(result, typed, at) }

  runs = runs_of_ink(wording)
  var tokens = List<Token>()
  for run in runs {
    token = if tokens.last() is some(before) and before.joint is not :new_line {
      Token { ..run, scale: before.scale }
    } else if run.text.strip_prefix("^") is some(rest) and not rest.is_empty() {
      Token { text: rest, joint: run.joint, scale: :large }
    } else {
      Token { ..run, scale: :ordinary }
    }

    tokens.push(token)
  }

  tokens
}
