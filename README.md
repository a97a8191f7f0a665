# Words Fitted to a Shape

This is an editor for calligraphers, which runs in a terminal. Before you ink an invitation, it tells you whether the words will fill an oval, an arch or a diamond in your own hand, and which of your nibs is the largest that works. It then gives you a *ruling guide*, which is a table of where to rule each line, where to start writing it and how long it will be.

## From a wording to a ruling guide
Build the program with the Stet toolchain, and open a new card:

    stet build
    tmp/main card.json

Everything that you enter is your *design*. It's saved as you work, in the file that you name, or in card.json if you name none. The editor has six pages, and opens on the first. Tab turns to the next page, and Shift-Tab turns back. A preview beside the page shows the words in their shape.

The shape and the nibs are measured in millimeters. Your letters are measured in *nib widths*, so that one set of measurements serves for every nib. An `n` that's 6 mm wide when you write it with a 2 mm nib is 3 nib widths wide.

1. On the **Wording** page, type `Come to tea at noon to meet Ann~Lee`, and press Tab. The `~` *ties* two words, which keeps them on one line.
2. On the **Shape** page, type `100` and Enter for the width, and `70` and Enter for the height. Leave it as an oval, and press Tab.
3. On the **Letters** page, each letter that the wording needs has a `?`. Type its width and press Enter, which takes you to the next one. Enter these widths, and then press Tab.

   | Letter | a | e | m | n | o | t | A | C | L |
   |-|-|-|-|-|-|-|-|-|-|
   | Width | 3 | 2.5 | 5 | 3 | 3 | 2.5 | 5 | 4.5 | 4 |

4. The **Spacing** page has the heights of your letters and the gaps between them. They start as those of an italic hand, so just press Tab.
5. The **Nibs** page shows how each nib fares. A nib *works* if all of the words fit when they're written with it, and here the largest that works is 1.5 mm. Press Tab.
6. The **Guide** page shows the ruling guide. Press Ctrl-G to save it in ruling-guide.txt, and Ctrl-Q to leave.

You can print the same guide at any time with `tmp/main card.json --print`:

    Ruling guide for the 1.5 mm nib
    Shape: oval, 100.0 mm wide and 70.0 mm high
    Line height: 16.5 mm, with an x-height of 7.5 mm
    Your largest nib that works is 1.5 mm.

    All in mm. Measure Top, Waist, Base and Bottom down from the top of the box
    around the shape, and Start from its left side.

    Line   Top  Waist  Base  Bottom  Start  Length  Words
       1   8.7   13.2  20.7    25.2   21.8    56.3  Come to tea
       2  26.7   31.2  38.7    43.2   13.6    72.8  at noon to meet
       3  44.7   49.2  56.7    61.2   31.2    37.5  Ann Lee

Top is the line that tall letters such as `b` reach, and Bottom is the one that `p` and `y` reach. Small letters such as `x` stand on Base and reach Waist, and their height is the *x-height*.

Words that don't fit are the *overflow*, and both the screen and the guide list them. The lines are centered from top to bottom if they can be. If they have to move 1 mm or more to fit, you're told how far.

If you haven't measured your letters yet, press Ctrl-T to borrow *sample widths* from an italic hand, and press it again to stop. The guide lists the letters that were borrowed. To use your own widths on another card, copy the design's file.

## The pages and their keys
| Page | What you do there |
|-|-|
| Wording | Type or paste the words. Enter forces a new line, and so starts a *paragraph*. The editor chooses the other line breaks. |
| Shape | Press `o` for an oval, `a` for an arch or `d` for a diamond, and enter its width and height. |
| Letters | Press a letter's own key to go to its width, which adds the letter if it isn't listed. You can also use the arrows, as you must for digits and for `.`, `+` and `-`. Delete forgets a width. |
| Spacing | Enter the x-height, the ascender above it, the descender below it, and the gaps between lines, letters and words, all in nib widths. The last two numbers are explained under "Special features". |
| Nibs | Type a width to add a nib, or press Delete to remove one. Space lays the words out for the highlighted nib in place of the largest that works, and Space again goes back. |
| Guide | Read the guide, which has any overflow in full. |

To change a number, type it and press Enter, or *nudge* it up or down with `+` or `-`. Backspace corrects what you've typed, and Escape drops it. A number that's out of range, or that comes straight after `+` or `-`, is refused. The message stays until that field takes a number, or until you press Escape with no number half typed.

To save the guide in another file, start the editor with `--guide FILE`. Ctrl-G replaces only an empty file or an older guide.

If the design can't be saved when you leave, it's printed instead. If the terminal has closed by then, those changes are lost.

## Special features

### Large lines
Begin a paragraph with `^`, as in `^Ann~Lee`, to write it with a second, wider nib. That `^` takes no room and isn't written, but any other `^` is a letter.

The second nib is the first one's *partner*. It's the smallest of your nibs that's at least "Large lines, times" as wide, and that number on the Spacing page starts at 1.5. A nib then works only if it has a partner and the two take every word. The Nibs page shows the partners, the guide gives each line's nib, and the preview points at the large lines with `▸` and `◂`. If the nib to lay out has no partner, there's no guide, and you're told what size it needs.

Up to 100 words, the line breaks are the ones that follow the outline most evenly, and with the usual nibs they come within a second. Beyond 100 words, a card with large lines may be less even. It still takes as many words as it can, and is centered whenever it can be.

### Hanging punctuation
A line that ends with `,`, `.`, `;` or `:` looks pushed to the left. Letting that punctuation *hang* moves the line right, so that it's centered on its letters. "Hang punctuation, %" on the Spacing page starts at 0. Set it to 100 for the whole move, or to less for that share of it. Only the Starts change, and Length still includes the punctuation. A line never moves across the outline, so one that nearly fills its row moves less, or not at all.

### Long wordings
The words are laid out again at every change, which takes seconds once there are thousands of them. You can go on typing, and each change is still saved within a second. The top row says "Still working…" until the preview and messages have caught up, and the Guide page has no guide until then. Ctrl-G saves the guide for all that you typed before it, as soon as that's laid out. Leaving waits for that guide, and for no other layout.

## Limits
- Ctrl-_ undoes a change to the wording, but turning the page forgets undo.
- Words that have to move off center may go further than they need.
- A `~` can't be written, and one on a line of its own joins two paragraphs.
- Cards in one folder share a guide file unless `--guide` is given, and Ctrl-G erases any notes that you've added to it.
- A design isn't saved if its file was changed elsewhere while the editor was open, even if it was only reformatted.
- On Letters, a number after Space still goes to the current letter, since a space's width is "Between words" on Spacing. Nudging a borrowed width makes it yours.
- A window of 10 rows or fewer hides the wording.
- Wordings near 10,000 words are slow. They can take half a minute or more, and over a gigabyte of memory.

## What's proved
What's *proved* has been shown by Stet's compiler to hold for every input. What's only *tested* has been tried on examples and on random inputs. `stet prove --thorough` checks the proofs, and `stet test --thorough --scripts` runs the tests.

A design's *plan* is what the program works out from it: the lines, any overflow and how each nib fares. These things are proved of every plan:
- The wording is split into words at its spaces, ties and new lines, and nowhere else. Two words are tied if there's a `~` between them, or a no-break space and no new line, and not otherwise.
- A paragraph is large if its first word begins with `^` and has more after it, and not otherwise. That `^` is dropped, and no other `^` is.
- A nib's partner is the smallest of yours that's wide enough. Every word of a large paragraph is ruled for the partner, every other word for the ordinary nib, and no line mixes them.
- A word is as wide as its letters and your gap between each two. A letter that you've measured has your width. Any other has none unless you turn on the sample, and then it's on the list of borrowed letters.
- There's a layout whenever there are some words, a nib and a width for every letter, unless a paragraph is large and the nib to lay out has no partner.
- Both ends of every line are inside the shape, at the top of its own ascenders and the bottom of its descenders, and no two lines overlap. The gap between two is yours, in the larger of their nibs, rounded up to 0.1 mm.
- Each line's length is its words' widths and the spaces between them, rounded up to 0.1 mm.
- What may hang is the run of `,` `.` `;` and `:` that ends a line's last word, with your gap between letters before each, and nothing if that's the whole word.
- Each line is centered from side to side, and then moved right by half of your share of that run, in its own nib and rounded down to 0.1 mm. It moves less only if the outline stops it, never moves left, and at 0 doesn't move.
- Changing that share changes only the Starts. The breaks, heights, lengths, overflow, borrowed letters and nibs that work stay the same.
- Lines hold only whole words, and none ends at a tie. A forced new line ends its line, unless there's a `~` beside it.
- The lines, followed by the overflow, are exactly the words, once and in order.
- No other breaks, at any height, would take more of the words. The same is true of each nib's count of words over.
- The nib that's recommended as the largest that works takes all of the words, and no larger one of yours could, each with its partner if a paragraph is large. If there's none, no nib of yours could. It's the one that's laid out, unless you choose another.

These things are proved of the guide and the files:
- The numbers in each row of the guide put that line's four corners inside the shape, and give it its length. Top, Waist, Base and Bottom are apart by your ascender, x-height and descender in that line's nib, each rounded up to 0.1 mm.
- There's a warning whenever the lines are 1 mm or more above or below center. The distance and direction that it gives are only tested.
- The Guide page shows no guide but the current design's. Ctrl-G notes the design as it is at that key. No guide is written but that of the earliest design that's noted and still waiting, and only after finding that its file isn't the design's. It replaces a file only after finding it empty, or beginning as a guide does.
- The part of the editor that reads your keys and saves them never works out a plan itself. That it doesn't wait for one either is only tested.
- `--print` writes no file. It prints the guide for the design that it read, and exits with 0 only if nothing overflows.
- Nothing is saved until a design has been read or found to be missing, and a file that can't be read counts as neither. A design whose save failed is still counted as unsaved.
- A design that differs from the one you opened counts as changed. When the editor closes, even on an error, a changed design is found in its file, saved there or printed. That needs time to finish, and leaves out keys that the editor hasn't yet handled. The design is dealt with before the editor waits for any guide.

### Where the proofs stop
- They're about calls that finish. That the program doesn't crash or hang is only tested: at the extremes of every size with a few words, and on 10,000 words with the usual nibs.
- "No other breaks" means centered lines at your line spacing, placed to 0.1 mm, with each height and length rounded up.
- They don't say that the words are as near the center as they could be, even when the guide says that they were moved to fit.
- They take some things as given: which characters are ties, spaces, no-break spaces or new lines, what counts as one letter, and the sample's widths.
- Before the wording is split, its invisible characters are removed and its accents are joined to their letters. That this loses nothing else is only tested.
- They begin at the design, so they can't tell whether it has the numbers that you meant to type.
- They can't see a change that another program makes to a file in the instant before it's replaced.
- They end at the table's measurements, the list of borrowed letters and the list of warnings. Writing out each line's words is only tested, as is the rest of the guide's text.

## What's only tested
- The line breaks are the most even, and the lines are centered from top to bottom whenever any breaks allow it. The tests compare them with every arrangement on small cards, and with a plain search on cards of up to 300 mm and 60 words. With lines of both sizes, they compare every arrangement of up to 12 words. The quicker search that's used beyond 100 words has to center blocks of the same heights as those arrangements, and as many as the full search does on up to 60 words. Cards of up to 120 words that are made to just fit one centered block have to be centered too.
- A layout is quick enough. The slowest of 900 hard cards of 100 words took 0.7 seconds, and a script allows such cards five.
- The guide has the right columns, headings and sentences, including the wording of each warning. Random designs go through the whole program, from a file and from the keys, and their guides are checked against a slow, separate calculation. Sample widths only have examples, as do large paragraphs outside the layout and the table.
- The guide's text, with its warnings, is the same apart from the Starts however much hangs.
- The keys, the preview and the rest of the screen behave as described. That includes the example above, where a line that hangs is shown, the partners on the Nibs page, numbers with a sign, keys that a page doesn't use, and how long a refusal stays.
- With a slow layout, each key is saved within a second, the screen says that it's working, and each Ctrl-G gets its guide, however you leave. That's tried with simulated layouts of 20 seconds, and in the built program with 8,600 words.
- A guide never takes the place of a design whose file is missing, however the path is spelled or linked.
- A change still counts on leaving after you've undone it, and leaving without any change writes nothing.
- The design is saved in time, to the file that it came from, and reads back the same. A file that another program has changed is left alone. The tests include a failing disk and two editors on one file.

The range of each number is checked as it's typed or read from the file.
