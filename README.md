# Words Fitted to a Shape

A calligrapher's editor for the terminal. It flows wording into an oval, an arch or a diamond using your own letter widths, finds the largest of your nibs that works, and gives a ruling guide with every line's height, start and length.

    stet build                    # writes tmp/main
    tmp/main card.json            # opens the editor, and saves your design there as you go
    tmp/main card.json --print    # prints its ruling guide

For a first try, type `Together with their families Ann~Lee and Tom~Okafor invite you to their wedding`, and press Ctrl-T to borrow sample widths. The guide then ends:

    Line   Top  Waist  Base  Bottom  Start  Length  Words
       1  14.7   19.2  26.7    31.2   37.0    66.0  Together with
       2  32.7   37.2  44.7    49.2    8.8   122.3  their families Ann Lee and
       3  50.7   55.2  62.7    67.2   16.7   106.5  Tom Okafor invite you
       4  68.7   73.2  80.7    85.2   32.5    75.0  to their wedding

These are millimeters from the top left corner of the box around the shape. Top and Bottom are the ascender and descender lines.

## Keys
Tab and Shift-Tab turn the pages. Ctrl-G saves the guide in ruling-guide.txt, or where `--guide FILE` says. Ctrl-T turns sample widths on or off, and Ctrl-Q quits.

| Page | What you do there |
|-|-|
| Wording | Type or paste it. `~` ties two words together, and Enter forces a new line. |
| Shape | `o`, `a` or `d` chooses the shape. Its width and height are in millimeters. |
| Letters | Enter each letter's width in nib widths. Enter goes to the next one that the wording needs. A letter's own key goes to it, or use the arrows, as you must for digits and `.` `+` `-`. Delete forgets a width. |
| Spacing | The x-height, ascenders, descenders and gaps, in nib widths. They start as italic's. |
| Nibs | See how each fares. Type a width in millimeters to add one, and Delete removes one. Space lays the words out for that nib, in place of the largest that works. |
| Guide | The ruling guide, with any overflow in full. |

To change a number, type it and press Enter, or nudge it with `+` and `-`. Escape drops what you've typed. To use the same hand on another card, copy the file.

## What's proved
For every layout that the program makes:
- Both ends of every line are inside the shape, at the top of its ascenders and the bottom of its descenders, and no two lines overlap.
- Each line's length is its words' widths and the spaces between them, rounded up to 0.1 mm.
- No line ends at a tie or runs past a forced new line, and lines hold only whole words.
- The lines, followed by the overflow, are exactly the words that the wording was split into, once and in order.
- The recommended nib is the largest of yours for which the layout has no overflow.
- A letter that you've measured has your width, and no other letter has one unless you turn on the sample.

## What's only tested
- That words overflow only when there's no way to fit them, and that the breaks are the most even. Both are compared with a search of every arrangement on small cards.
- Splitting the typed text into words and ties, and adding up the letters of a word.
- The printed guide and its warnings, the preview and the keys.
- Saving, including on a failing disk and with two editors on one file.

The range of each number is checked as it's typed or read from the file.
