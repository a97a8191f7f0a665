# Words Fitted to a Shape

A calligrapher's editor for the terminal. It flows wording into an oval, an arch or a diamond using your own letter widths, finds the largest of your nibs that works, and gives a ruling guide with every line's height, start and length.

    stet build                    # writes tmp/main
    tmp/main card.json            # opens the editor, and saves your design there as you go
    tmp/main card.json --print    # prints its ruling guide

For a first try, type `Together with their families Ann~Lee and Tom~Okafor invite you to their wedding`, and press Ctrl-T to borrow sample widths. The guide then ends:

    Line   Top  Waist  Base  Bottom  Start  Length  Words
       1  14.7   19.2  26.7    31.2   37.0    66.0  Together with
       2  32.7   37.2  44.7    49.2    8.8   122.3  their families Ann Lee and
       3  50.7   55.2  62.7    67.2   16.7   106.5  Tom Okafor invite you
       4  68.7   73.2  80.7    85.2   32.5    75.0  to their wedding

These are millimeters from the top left corner of the box around the shape. Top and Bottom are the ascender and descender lines. If the words had to move 1 mm or more up or down to fit, the guide and the screen say how far.

## Keys
Tab and Shift-Tab turn the pages. Ctrl-G saves the guide in ruling-guide.txt, or where `--guide FILE` says, and replaces only an empty file or an older guide. Ctrl-T turns sample widths on or off, and Ctrl-Q quits.

| Page | What you do there |
|-|-|
| Wording | Type or paste it. `~` ties two words together, and Enter forces a new line. |
| Shape | `o`, `a` or `d` chooses the shape. Its width and height are in millimeters. |
| Letters | Enter each letter's width in nib widths. Enter goes to the next one that the wording needs. A letter's own key goes to it, and adds it if it isn't listed. Or use the arrows, as you must for digits and `.` `+` `-`. Delete forgets a width. |
| Spacing | The x-height, ascenders, descenders and gaps, in nib widths. They start as italic's. |
| Nibs | See how each fares. Type a width in millimeters to add one, and Delete removes one. Space lays the words out for that nib, in place of the largest that works. |
| Guide | The ruling guide, with any overflow in full. |

To change a number, type it and press Enter, or nudge it with `+` and `-`. A number straight after one of those has a sign, and is refused. A refusal stays on the screen until its field takes a number. Escape drops what you've typed, or else dismisses the refusals. To use the same hand on another card, copy the file.

## What's proved
From the design to the plan, for any wording, shape, hand and nibs:
- The words are just the runs of ink in the wording, in order. Two are tied just where there's a tie between them.
- A word is as wide as its letters and your gap between each two. A letter that you've measured has your width. Any other has none unless you turn on the sample, and then it's on the list of borrowed letters.
- There's a layout whenever there are some words, a nib and a width for every letter.
- Both ends of every line are inside the shape, at the top of its ascenders and the bottom of its descenders, and no two lines overlap.
- Each line's length is its words' widths and the spaces between them, rounded up to 0.1 mm.
- No line ends at a tie or runs past a forced new line, and lines hold only whole words.
- The lines, followed by the overflow, are exactly the words, once and in order.
- No other breaks, at any height, would take more of the words. The same is true of each nib's count of words over.
- The recommended nib takes all of the words, and no larger one of yours could. If there's none, no nib of yours could. It's the one that's laid out, unless you choose another.

Of the guide and the files:
- Read as numbers, the cells of each row put the line's four corners inside the shape, and give it its length. Top, Waist, Base and Bottom are apart by your ascender, x-height and descender, each rounded up to 0.1 mm.
- The warnings end with one about the center whenever the lines are 1 mm or more off it, and that distance is rounded down to 0.1 mm.
- The editor's plan is always that of its current design. Ctrl-G writes no guide but that plan's, and only after finding that its file isn't the design's. It replaces a file only after finding it empty, or beginning as a guide does.
- `--print` writes no file. It prints the guide for the design that it read, and exits with 0 only if nothing overflows.
- Nothing is saved until a design has been read or found to be missing, and a file that can't be read counts as neither. A design whose save failed is still counted as unsaved.
- A design that differs from the one you opened counts as changed. However the screen ends, there's a last check, in which a changed design is found in its file, saved there or printed.

### Where the proofs stop
- They're about calls that finish. That the program doesn't crash or hang is only tested: at the extremes of every size with a few words, and on 10,000 words with the usual nibs.
- "No other breaks" means centered lines at your line spacing, placed to 0.1 mm, with each height and length rounded up.
- Which characters are ties, spaces, new lines or invisible is taken as given, as are the sample's widths. So are the Unicode library's joining of accents and its idea of one letter, though it's proved that a word's letters make up all of it.
- They begin at the design, so they can't tell whether it has the numbers that you meant to type.
- They can't see a change that another program makes to a file in the instant before it's replaced.
- They end at the table's measurements, the list of borrowed letters and the list of warnings. Writing out each line's words is only tested, as is the rest of the guide's text.

## What's only tested
- That the breaks are the most even, and the lines centered and evenly spaced. They're compared with every arrangement on small cards, and with a plain search on cards of up to 300 mm and 60 words.
- The guide's columns, its headings and its sentences, including the wording of each warning. Drawn jobs go through the whole program, from a file and from the keys, and their guides are checked against a model. Sample widths only have examples.
- The keys, the preview and the rest of the screen. That includes signed numbers, and how long a refusal stays.
- That the guide's path is known for the design's when that file is missing, however it's spelled or linked.
- That a change still counts on leaving after you've undone it, and that leaving without any writes nothing.
- That the design is saved in time, to the file that it came from, and reads back the same, and that a file which another program has changed is left alone. That includes a failing disk and two editors on one file.

The range of each number is checked as it's typed or read from the file.
