# Reviews

## 2027-01-08, at 9280942
Two bugs, both seen in the built program. Neither is in a proved rule. The cases use the usual nibs and spacing, with sample widths on.

### Bugs, worst first
**1. In a long wording, typing goes unsaved for over a minute, and is lost if the terminal closes.**
- Input: a 5000 by 5000 mm oval. The wording is the numbers 1 to 8400 with spaces between, and then 200 lines of `Ann`. `--print` lays it out in 1.7 s. In the editor, type ` Zachary and family send their love and best wishes to you both`, at about six keys a second. Wait two seconds, and close the terminal.
- Right answer: the file has the sentence. NOTES.md says that a change is saved within a second, and rules 6 and 7 say that wording isn't lost, nor a change on leaving. It allows a slow layout, but not this.
- What it did: the file had only the first space, though the `Z` was typed 11 s before the close. SIGTERM lost the same text, printed no design, and ended with "stopped: the grace period after a signal ran out". Left open, the editor saved ` Zachary an` after 18 s, and nothing more until 104 s. Ctrl-Q kept it all, but took 95 s to leave.
- A smaller case: 2,000 of `love` and then 40 lines of `Ann`, in a 1000 by 1400 mm oval, take 0.3 s to lay out. The same steps lost the closing `you both`. How much is lost will depend on the machine.

**2. Words that can be centered are sometimes moved several millimeters, with a warning that they had to be.**
- Input: README.md's `Together with their families Ann~Lee and Tom~Okafor invite you to their wedding`, in an oval 84 mm wide and 143 high.
- Right answer: seven lines of the 1.5 mm nib, from Top 9.3 to Bottom 133.8, and no warning about the center. NOTES.md says that the words are centered "whenever they can be". Those margins, 9.3 and 9.2, are as equal as tenths allow, like the 14.7 and 14.8 of README.md's own example. The program gives that very block if you force a new line after `invite`.
- What it did: six lines from 13.6 to 120.1, and "To fit, the words are 4.6 mm above center."
- Likewise `Mr and Mrs Lee invite you to tea`, in a diamond 80 wide and 108 high, is put 6.3 mm above center. Yet "Mr / and / Mrs Lee invite / you to / tea" fits from 9.8 to 98.3 with the same nib.
- It's rare: these came from a search for them, and none of the 6,000 random small cards had it.

### For the owner to decide
Each of these was tried. They may be deliberate, but could hurt.
- **Words that must move can go much further than they need to.** Bug 2's wording in an 84 by 142 oval is put 5.0 mm above center, though it fits 0.5 mm below. NOTES.md allows that. Of 6,000 random small cards, 15 could have been nearer the center.
- **A pasted no-break space cancels a forced new line beside it,** with no warning. `Dear`, a no-break space, a new line and `Ann` are ruled as one line. A vertical tab or U+0085, which some programs use for a line break, counts as a space.
- **Turning the page forgets undo.** After Ctrl-U, Tab and Shift-Tab, neither Ctrl-_ nor Ctrl-Y brings the line back, and the file is saved without it.
- **On Letters, a stray key can change a width with no message.** `n`, Space, `2`, Enter replaces n's width, though you may have meant the space's. `n3,1` makes n 3.1, and doesn't go to the comma. `-` and then `+` on a borrowed letter stores the sample's width as yours, so it leaves the warning.
- **Ctrl-G erases notes** that you've added to the end of a saved guide.
- **A design that can't be saved is lost if the terminal closes,** as README.md says. Merely reformatting its JSON while the editor is open stops it from being saved.
- **Nothing says when the outline cuts a hang short** (the open question in NOTES.md). `Ann,` with a 1 mm nib in an arch 14.5 wide moves 0.5 mm at 100, and not 0.7.

### What else was tried, with no bug found
- 6,000 random cards of up to 10 words, with ties, large lines and hanging, against a model written apart from the program. It checked the nib, overflow, heights, starts, lengths, evenness, warning about the center and exit code.
- 6,000 random cards of 30 to 2,000 words. None crashed, and the slowest took under 3 s.
- 300 runs of 200 random keys while the window was resized, with no crash. In 200 runs, keys sent singly and all at once saved the same design.
- Odd text and numbers: accents, invisible and control characters, stray `^` and `~`, units, signs and exponents. An overflow of 266 words scrolls in full on the Guide page.
- Design files that were empty, cut short, piped, linked or had a key twice, or were replaced by junk, a pipe or a folder while open. Four signals and a closed terminal, straight after a key on an ordinary card.

## 2027-01-08, second review, at e8e4d7b
Two more bugs, both in typing a number, and both seen in the built program in tmux. Neither is in a proved rule. The code hasn't changed since the review above, so its two bugs are still open.

### Bugs, worst first
**1. Where Backspace sends Ctrl-H, correcting a number stores a wrong one, with no message.** Some terminals send that byte (0x08) for Backspace, and the Wording page takes it as Backspace. The usual byte (0x7f) works everywhere.
- Input: the wording `nun`, with u 3 wide and the rest as usual. On Letters, type `n3.6`, Ctrl-H, `2` and Enter.
- Right answer: n is 3.2 wide, and the line's Length is 26.0. NOTES.md says that Backspace doesn't store a number.
- What it did: it saved n as 2 wide. The guide gives a Length of 20.0 and no warning, so the line is ruled 6 mm shorter than her letters need.
- Likewise on Shape, `160`, Ctrl-H twice, `50` and Enter make the width 50, and not 150. On Nibs, `1.3`, Ctrl-H, `25` and Enter add nibs of 1.3 and 25 mm, and none of 1.25.

**2. A key with no job on the page cuts a number in two, and each half is stored.**
- Input: on Spacing, in x-height, type `.5`. Press Left twice to put in the missing digit, then `4` and Enter.
- Right answer: 4.5 if Left moves a cursor, 0.54 if it does nothing, or else a refusal. NOTES.md says that a number is stored by Enter or by a key "that has a job on that page", and Left has none on Shape, Spacing or Nibs.
- What it did: it saved the x-height as 4, with no message.
- Likewise `45`, Left, `.` and Enter say that the x-height "can't be ." but leave it at 45, and the recommended nib for README.md's wording drops from 1.5 to 0.5 mm. On Nibs, `1.7`, Ctrl-U, `1.2` and Enter add both nibs, so one that she doesn't own can be recommended. On Shape, Right, Ctrl-W, Delete, Insert and F1 cut a number too.

### For the owner to decide
Each of these was tried. They may be deliberate, but could hurt.
- **A `~` that's meant as an ornament vanishes, and joins paragraphs,** with no warning. The paragraphs `Ann and Tom`, `~` and `Dinner at eight` are ruled as "Ann and / Tom Dinner / at eight". If the first is large, all three become large. There's no way to write a `~`.
- **Two cards in one folder share ruling-guide.txt.** Ctrl-G on the second replaces the first's guide, and a guide doesn't name its design.
- **The 101st word can make a card with large lines much less even.** README.md allows that, but the guide doesn't say it. In one card of 101 words, the lines were 56 mm from the ideal (root mean square), where 36 was possible.
- **The screen suggests Ctrl-T when sample widths are already on,** if the sample lacks a letter, as in `with love…`. Pressing it turns them off.
- **In a window of 10 rows or fewer, the wording is hidden behind its hints,** though typing still changes it and is saved.
- **A width such as 10.25 can't be read on Letters** in its first column, where it's shown as `10.…`.

### What else was tried, with no new bug found
- 6,000 random cards of 15 to 140 words, about half ruled in both sizes, against a separate search of every block height, for evenness and centering. Up to 100 words, and at any length in one size, the breaks were the most even, to within 0.3 mm. One card had the earlier review's bug 2, and was put 2.6 mm above center.
- 5,000 random cards of up to 250 words, with extreme spacing, up to 20 nibs and partners up to 10 times as wide. The corners, the words, the overflow, the warning about the center and the exit code were right in the 4,520 that had a guide. The rest lacked a partner. None took over 2 s.
- 216 seating charts and texts that change size by turns, of up to 3,000 words. The slowest took 2.4 s.
- Pasting 30,000 words, and pasting after Ctrl-Z and `fg`. Undoing a paste, and resizing with the cursor in the wording.
- Two editors on one file, a folder renamed while in use, missing folders, file names that are very long or aren't UTF-8, and numbers in the file that are too precise.
- Not tried: a file that's read-only, since the review ran as root.
