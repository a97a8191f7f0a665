# Reviews

## 2027-01-08, at 9280942
Two bugs, both seen in the built program. Neither is in a proved rule. The cases use the usual nibs and spacing, with sample widths on.

### Bugs, worst first
**1. In a long wording, typing goes unsaved for over a minute, and is lost if the terminal closes.**
- Input: a 5000 by 5000 mm oval. The wording is the numbers 1 to 8400 with spaces between, and then 200 lines of `Ann`. `--print` lays it out in 1.7 s. In the editor, type ` Zachary and family send their love and best wishes to you both`, at about six keys a second. Wait two seconds, and close the terminal.
- Right answer: the file has the sentence. NOTES.md says that a change is saved within a second, and rules 6 and 7 say that wording isn't lost, nor a change on leaving. It allows a slow layout, but not this.
- What it did: the file had only the first space, though the `Z` was typed 11 s before the close. SIGTERM lost the same text, printed no design, and ended with "stopped: the grace period after a signal ran out". Left open, the editor saved ` Zachary an` after 18 s, and nothing more until 104 s. Ctrl-Q kept it all, but took 95 s to leave.
- A smaller case: 2,000 of `love` and then 40 lines of `Ann`, in a 1000 by 1400 mm oval, take 0.3 s to lay out. The same steps lost the closing `you both`. How much is lost will depend on the machine.

**2. Words that can be centered are sometimes moved several millimeters, with a warning that they had to be.**
- Input: README.md's `Together with their families Ann~Lee and Tom~Okafor invite you to their wedding`, in an oval 84 mm wide and 143 high.
- Right answer: seven lines of the 1.5 mm nib, from Top 9.3 to Bottom 133.8, and no warning about the center. NOTES.md says that the words are centered "whenever they can be". Those margins, 9.3 and 9.2, are as equal as tenths allow, like the 14.7 and 14.8 of README.md's own example. The program gives that very block if you force a new line after `invite`.
- What it did: six lines from 13.6 to 120.1, and "To fit, the words are 4.6 mm above center."
- Likewise `Mr and Mrs Lee invite you to tea`, in a diamond 80 wide and 108 high, is put 6.3 mm above center. Yet "Mr / and / Mrs Lee invite / you to / tea" fits from 9.8 to 98.3 with the same nib.
- It's rare: these came from a search for them, and none of the 6,000 random small cards had it.

### For the owner to decide
Each of these was tried. They may be deliberate, but could hurt.
- **Words that must move can go much further than they need to.** Bug 2's wording in an 84 by 142 oval is put 5.0 mm above center, though it fits 0.5 mm below. NOTES.md allows that. Of 6,000 random small cards, 15 could have been nearer the center.
- **A pasted no-break space cancels a forced new line beside it,** with no warning. `Dear`, a no-break space, a new line and `Ann` are ruled as one line. A vertical tab or U+0085, which some programs use for a line break, counts as a space.
- **Turning the page forgets undo.** After Ctrl-U, Tab and Shift-Tab, neither Ctrl-_ nor Ctrl-Y brings the line back, and the file is saved without it.
- **On Letters, a stray key can change a width with no message.** `n`, Space, `2`, Enter replaces n's width, though you may have meant the space's. `n3,1` makes n 3.1, and doesn't go to the comma. `-` and then `+` on a borrowed letter stores the sample's width as yours, so it leaves the warning.
- **Ctrl-G erases notes** that you've added to the end of a saved guide.
- **A design that can't be saved is lost if the terminal closes,** as README.md says. Merely reformatting its JSON while the editor is open stops it from being saved.
- **Nothing says when the outline cuts a hang short** (the open question in NOTES.md). `Ann,` with a 1 mm nib in an arch 14.5 wide moves 0.5 mm at 100, and not 0.7.

### What else was tried, with no bug found
- 6,000 random cards of up to 10 words, with ties, large lines and hanging, against a model written apart from the program. It checked the nib, overflow, heights, starts, lengths, evenness, warning about the center and exit code.
- 6,000 random cards of 30 to 2,000 words. None crashed, and the slowest took under 3 s.
- 300 runs of 200 random keys while the window was resized, with no crash. In 200 runs, keys sent singly and all at once saved the same design.
- Odd text and numbers: accents, invisible and control characters, stray `^` and `~`, units, signs and exponents. An overflow of 266 words scrolls in full on the Guide page.
- Design files that were empty, cut short, piped, linked or had a key twice, or were replaced by junk, a pipe or a folder while open. Four signals and a closed terminal, straight after a key on an ordinary card.
