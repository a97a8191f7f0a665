// Lays the words out in the shape, and says where each line goes.
import ./even
import ./hand { Word }
import ./pen { Pen }
import ./pour
import ./shape { Shape }
import ./sheet { Block, Sheet }

// Lengths are tenths of a millimeter, from the top left corner of the shape's box.
pub data Line { words: List<Word>, top: Int, start: Int, length: Int }

pub data Layout { shape: Shape, pen: Pen, lines: List<Line>, overflow: List<Word> }

pub fn lay_out(shape: Shape, pen: Pen, words: [Word]) -> Layout {
  sheet = Sheet(shape, pen, words)
  block = even.centered(sheet, pour.most_words(sheet))
    else even.in_place(sheet, pour.fullest_block(sheet))
  Layout { shape, pen, lines: lines_of(sheet, block), overflow: words[block.word_count()..] }
}

fn lines_of(sheet: Sheet, block: Block) -> List<Line> {
  var lines = List<Line>()
  for row in 0..block.line_count() {
    (first, end) = (block.breaks[row], block.breaks[row + 1])
    length = sheet.length(first, end)
    lines.push(Line {
      words: sheet.words[first..end],
      top: block.top + row * sheet.pen.pitch(),
      start: (sheet.shape.width.units - length) / 2,
      length,
    })
  }

  lines
}

pub fn text_of(words: [Word]) -> Text { words.map(word => word.text).join(" ") }
