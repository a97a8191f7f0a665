// All that the calligrapher enters for one card.
import json { Json }
import ./hand { Hand }
import ./pen { Nib }
import ./shape { Shape }
import ./wording

const usual_letters = "abcdefghijklmnopqrstuvwxyzABCDEFGHIJKLMNOPQRSTUVWXYZ0123456789.,:;'&-!?"

pub data Design {
  wording: Text = "",
  shape: Shape = Shape { outline: :oval, width: 140, height: 100 },
  nibs: List<Nib> = [0.5, 0.75, 1, 1.5, 2, 2.5],
  // A nib to lay the words out for, in place of the largest that works.
  chosen_nib: Nib? = none,
  hand: Hand = Hand {},
}

pub Design is Json { is_saved = true }

pub fn Design.used_letters(self) -> List<Text> { hand.letters_in(wording.split(@wording)) }

pub fn Design.has_large_paragraph(self) -> Bool {
  wording.split(@wording).any(token => token.scale is :large)
}

// Returns the usual letters, and then any others that she has used or measured.
pub fn Design.alphabet(self) -> List<Text> {
  var letters = Set.of(usual_letters.char_list().map(char => "{char}"))
  letters.extend((@used_letters() + @hand.widths.keys()).sorted())
  letters.keys()
}

// Keeps the nibs in order of size, with no two alike.
pub fn Design.add_nib(edit self, nib: Nib) {
  @nibs.push_unique(nib)
  @nibs.sort()
}

pub fn Design.remove_nib(edit self, nib: Nib) {
  @nibs.retain(other => other != nib)
  if @chosen_nib == nib { @chosen_nib = none }
}
