// Splits what the calligrapher typed into words.
import unicode

// What comes after a word, from the weakest mark to the strongest. A line may end at a space, has
// to end at a new line, and never ends at a tie.
pub type Joint = space | new_line | tie

pub data Token { text: Text, joint: Joint }

// Returns none for a character that's part of a word.
table joint_of(char: Char) -> Joint? {
  '~' or '\u{a0}' or '\u{2007}' or '\u{202f}' => :tie
  '\n' or '\r' or '\u{2028}' or '\u{2029}'    => :new_line
  else                                        => if char.is_space() { :space } else { none }
}

// These come along in pasted text, and take no ink. A soft hyphen isn't a place to break.
fn is_invisible(char: Char) -> Bool {
  is_mark = char is '\u{ad}' | '\u{200b}' | '\u{200e}' | '\u{200f}' | '\u{2060}' | '\u{feff}'
  is_mark or (char.is_unsafe_to_print() and not char.is_space())
}

// Where several marks stand between two words, the strongest counts. Nothing follows the last word,
// so its joint is always a new line.
pub fn split(wording: Str) -> List<Token> {
  var tokens = List<Token>(), is_in_word = false
  for char in unicode.nfc(wording).chars {
    if is_invisible(char) { continue }

    mark = joint_of(char)
    if mark is none and not is_in_word { tokens.push(Token { text: "", joint: :space }) }
    is_in_word = mark is none

    edit last = tokens.last() else continue
    match mark {
      none => last.text.push_char(char)
      some(joint) => if Int(joint) > Int(last.joint) { last.joint = joint }
    }
  }

  if edit tokens.last() is some(last) { last.joint = :new_line }
  tokens
}
