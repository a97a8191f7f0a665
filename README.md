# Words Fitted to a Shape

A calligrapher's editor for the terminal. It flows wording into an oval, an arch or a diamond using your own letter widths, finds the largest of your nibs that works, and gives a ruling guide with every line's height, start and length.

    stet build                    # writes tmp/main
    tmp/main card.json            # opens the editor, and saves your design there as you go
    tmp/main card.json --print    # prints its ruling guide

For a first try, type `Together with their families Ann~Lee and Tom~Okafor invite you to their wedding`, and press Ctrl-T to borrow sample widths. The guide then ends:

    Line   Top  Waist  Base  Bottom  Start  Length  Words
       1  14.7   19.2  26.7    31.2   37.0    66.0  Together with
       2  32.7   37.2  44.7    49.2    8.8   122.3  their families Ann Lee and
       3  50.7   55.2  62.7    67.2   16.7   106.5  Tom Okafor invite you
       4  68.7   73.2  80.7    85.2   32.5    75.0  to their wedding

These are millimeters from the top left corner of the box around the shape. Top and Bottom are the ascender and descender lines. If the words had to move 1 mm or more up or down to fit, the guide and the screen say how far.

## Large lines
Begin a paragraph with `^`, as in `^Ann~Lee`, to write it in a second nib. A paragraph runs to the next forced new line. Each nib's *partner* is the smallest of your nibs that's at least "Large lines, times" as wide, and a nib works if it has a partner and the two take every word. The guide then gives each line's nib, and the preview points at the large lines with `▸` and `◂`. If the nib to lay out has no partner, there's no guide, and you're told what size it needs.

Up to 100 words, the breaks are the most even, and with the usual nibs they come within a second. Beyond 100 words, a card with large lines may be less even. It still takes as many words as it can, and is centered whenever it can be.

## Hanging punctuation
A line that ends with `,` `.` `;` or `:` looks pushed to the left. To center it on its letters, set "Hang punctuation, %" on the Spacing page to 100, or to less to move it part of the way. Only the Starts change, and Length still includes the marks. A line never moves across the outline, so one that nearly fills its row moves less, or not at all.

## Long wordings
Thousands of words take seconds to lay out. You can go on typing, and each change is still saved within a second. The top row says "Still working…" until the preview and messages have caught up, and the Guide page has no guide until then. Ctrl-G saves the guide for all that you typed before it, as soon as that's laid out. Leaving waits for that guide, and for no other layout.

## Keys
Tab and Shift-Tab turn the pages. Ctrl-G saves the guide in ruling-guide.txt, or where `--guide FILE` says, and replaces only an empty file or an older guide. Ctrl-T turns sample widths on or off, and Ctrl-Q quits. A design that can't be saved on leaving is printed instead. There's no second file, so if the terminal has closed by then, those changes are lost.

| Page | What you do there |
|-|-|
| Wording | Type or paste it. `~` ties two words together, Enter forces a new line, and `^` at the start of a paragraph makes it large. |
| Shape | `o`, `a` or `d` chooses the shape. Its width and height are in millimeters. |
| Letters | Enter each letter's width in nib widths. Enter goes to the next one that the wording needs. A letter's own key goes to it, and adds it if it isn't listed. Or use the arrows, as you must for digits and `.` `+` `-`. Delete forgets a width. |
| Spacing | The x-height, ascenders, descenders and gaps, in nib widths. They start as italic's. The last two are how many times as wide the nib for large lines has to be, and how much of a line's last punctuation may hang. |
| Nibs | See how each fares, and its partner if a paragraph is large. Type a width in millimeters to add one, and Delete removes one. Space lays the words out for that nib, in place of the largest that works. |
| Guide | The ruling guide, with any overflow in full. |

To change a number, type it and press Enter, or nudge it with `+` and `-`. A number straight after one of those has a sign, and is refused. A refusal stays on the screen until its field takes a number. Backspace or Ctrl-H corrects what you've typed. Escape drops it, or else dismisses the refusals. A key with no job on the page, such as Left on Spacing, does nothing. To use the same hand on another card, copy the file.

## What's proved
Your *design* is all that you enter. Its *plan* is what the program works out: the lines, any overflow and how each nib fares. For any design:
- The wording is split into words at its spaces, ties and new lines, and nowhere else. Two words are tied if there's a `~` between them, or a no-break space and no new line, and not otherwise.
- A paragraph is large if its first word begins with `^` and has more after it, and not otherwise. That mark is dropped, and no other `^` is.
- A nib's partner is the smallest of yours that's wide enough. Every word of a large paragraph is ruled for the partner, every other word for the ordinary nib, and no line mixes them.
- A word is as wide as its letters and your gap between each two. A letter that you've measured has your width. Any other has none unless you turn on the sample, and then it's on the list of borrowed letters.
- There's a layout whenever there are some words, a nib and a width for every letter, unless a paragraph is large and the nib to lay out has no partner.
- Both ends of every line are inside the shape, at the top of its own ascenders and the bottom of its descenders, and no two lines overlap. The gap between two is yours, in the larger of their nibs, rounded up to 0.1 mm.
- Each line's length is its words' widths and the spaces between them, rounded up to 0.1 mm.
- What may hang is the run of `,` `.` `;` and `:` that ends a line's last word, with your gap for each mark, and nothing if that's the whole word.
- Each line is centered from side to side, and then moved right by half of your share of that run, in its own nib and rounded down to 0.1 mm. It moves less only if the outline stops it, never moves left, and at 0 doesn't move.
- Changing that share changes only the Starts. The breaks, heights, lengths, overflow, borrowed letters and nibs that work stay the same.
- Lines hold only whole words, and none ends at a tie. A forced new line ends its line, unless there's a `~` beside it.
- The lines, followed by the overflow, are exactly the words, once and in order.
- No other breaks, at any height, would take more of the words. The same is true of each nib's count of words over.
- The recommended nib takes all of the words, and no larger one of yours could, each with its partner if a paragraph is large. If there's none, no nib of yours could. It's the one that's laid out, unless you choose another.

Of the guide and the files:
- The numbers in each row of the guide put that line's four corners inside the shape, and give it its length. Top, Waist, Base and Bottom are apart by your ascender, x-height and descender in that line's nib, each rounded up to 0.1 mm.
- There's a warning whenever the lines are 1 mm or more above or below center. The distance and direction that it gives are only tested.
- The Guide page shows no guide but the current design's. Ctrl-G notes the design as it is at that key. No guide is written but that of the earliest design that's noted and still waiting, and only after finding that its file isn't the design's. It replaces a file only after finding it empty, or beginning as a guide does.
- The part of the editor that reads your keys and saves them never works out a plan itself. That it doesn't wait for one either is only tested.
- `--print` writes no file. It prints the guide for the design that it read, and exits with 0 only if nothing overflows.
- Nothing is saved until a design has been read or found to be missing, and a file that can't be read counts as neither. A design whose save failed is still counted as unsaved.
- A design that differs from the one you opened counts as changed. When the editor closes, even on an error, a changed design is found in its file, saved there or printed. That needs time to finish, and leaves out keys that the editor hasn't yet handled. The design is dealt with before the editor waits for any guide.

### Where the proofs stop
- They're about calls that finish. That the program doesn't crash or hang is only tested: at the extremes of every size with a few words, and on 10,000 words with the usual nibs.
- "No other breaks" means centered lines at your line spacing, placed to 0.1 mm, with each height and length rounded up.
- They don't say that the words are as near the center as they could be, even when the guide says that they were moved to fit.
- They take some things as given: which characters are ties, spaces, no-break spaces or new lines, what counts as one letter, and the sample's widths.
- Before the wording is split, its invisible characters are removed and its accents are joined to their letters. That this loses nothing else is only tested.
- They begin at the design, so they can't tell whether it has the numbers that you meant to type.
- They can't see a change that another program makes to a file in the instant before it's replaced.
- They end at the table's measurements, the list of borrowed letters and the list of warnings. Writing out each line's words is only tested, as is the rest of the guide's text.

## What's only tested
- That the breaks are the most even, and the lines centered from top to bottom whenever any breaks allow it. They're compared with every arrangement on small cards, and with a plain search on cards of up to 300 mm and 60 words. With lines of both sizes, they're compared with every arrangement of up to 12 words. The quicker search for long wordings has to center the same heights as those do, and as many as the full search on up to 60 words. Cards of up to 120 words that are made to just fit one centered block have to be centered too.
- How long a layout takes. The slowest of 900 hard cards of 100 words took 0.7 seconds, and a script allows such cards five.
- The guide's columns, including Nib, its headings and its sentences, including the wording of each warning. Drawn jobs go through the whole program, from a file and from the keys, and their guides are checked against a model. Sample widths only have examples, as do large paragraphs outside the layout and the table.
- That the guide's text, with its warnings, is the same apart from the Starts however much hangs.
- The keys, the preview and the rest of the screen. That includes where a line that hangs is shown, the partners on the Nibs page, signed numbers, keys with no job, and how long a refusal stays.
- That with a slow layout each key is saved within a second, the screen says that it's working, and each Ctrl-G gets its guide, however you leave. That's tried with simulated layouts of 20 seconds, and in the built program with 8,600 words.
- That the guide's path is known for the design's when that file is missing, however it's spelled or linked.
- That a change still counts on leaving after you've undone it, and that leaving without any writes nothing.
- That the design is saved in time, to the file that it came from, and reads back the same, and that a file which another program has changed is left alone. That includes a failing disk and two editors on one file.

The range of each number is checked as it's typed or read from the file.
