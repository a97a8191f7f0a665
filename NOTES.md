# Notes

## Rules that must always hold
1. No line crosses the outline, at the top of its own letters or at the bottom, when I rule it from the guide's numbers, and no two lines overlap.
2. Words that I've tied together, such as a name, stay on one line, and no word is ever split.
3. Every word appears once and in order. Any that don't fit are shown as overflow, and never dropped.
4. A line is never ruled shorter than my letters need, and a width that I haven't measured is never guessed without telling me.
5. The nib that's recommended takes all of the words, and none of my larger nibs does. With a large paragraph, that's each nib together with its partner.
6. Every word of a large paragraph is ruled for the partner nib, every other word for the ordinary nib, and no line mixes them.
7. The words are moved off center only if no breaks can center them. If they sit 1 mm or more above or below center, they never reach the guide without a warning.
8. Hanging changes nothing but Starts. It moves no line left, or further right than its share allows, so at 0 every line is centered.
9. My measurements and wording aren't lost to a slow layout, or silently on leaving, and a file that can't be read is never overwritten.
10. Saving a guide never destroys anything but an older guide, and I'm never given an earlier design's guide as if it were the current one.
11. A number that's refused changes nothing, and I'm told until I put it right or dismiss it.
12. A key with no job, which means a key that isn't a character and that its page doesn't use, changes nothing, wherever I press it among my other keys. Even a half-typed number, a sign and a message stay as they are.

## Other rules

### The wording
- A no-break space (U+00A0, U+2007 or U+202F) ties words as `~` does, unless there's a new line between them. A tie is as wide as a space.
- A vertical tab, U+0085, U+2028 and U+2029 are new lines too, and blank lines count as one. The saved wording keeps these characters.
- A hyphen is part of its word, and never a place to break. Soft hyphens, zero-width spaces, joiners and non-joiners, and control characters are ignored.
- An accented letter has its own width. While any letter of the wording has no width, there's no layout and no guide.

### The layout
- The outline is the limit of the ink, and a line may touch it. For a margin, enter a smaller shape.
- An arch is a half circle on straight sides. One that's lower than half its width is half an oval.
- Every line is given the full height from ascender to descender, whichever letters it has. Capitals and flourishes have to stay within that.
- The overflow is the end of the wording, from the first word or tied group that can't be fitted. If no nib works and none is chosen, the smallest is laid out, with its overflow.
- A block is centered if the spaces above and below it differ by at most 0.1 mm. The most even is chosen from those with equal spaces or the spare tenth below, or if none of them fits, from those with it above.
- "Most evenly" means that the words form a smaller copy of the shape, as tall as their block, with half of the first line's own gap above it and half of the last line's below. The breaks chosen have the least mean square difference between each line's length and that copy's width at the line's middle.
- Words that only fit higher or lower go as near the center as filling each line in turn gets them, and their nib still counts as working. Their breaks are then the most even of any with that first Top and last Bottom, up to 100 words if they're in both sizes.
- How far they're off center is half the difference between the spaces above and below them in the shape's box, rounded down to 0.1 mm. That warning comes after the others.
- Partners only count if the wording has a large paragraph, even one that overflows. Then the guide has its "Large lines" line and its Nib column. A partner's size is compared exactly, so when "Large lines, times" is 1 it's the nib itself, and the size that a missing one needs is rounded up to 0.01 mm. The Nibs page shows how each nib fares even then.
- Punctuation hangs at any break, and its share isn't rounded before the move is. A last word that's all punctuation doesn't hang, even if it's tied to the one before. With an accent on it, punctuation is another letter, and doesn't hang.

### Numbers and keys
- So that the arithmetic is exact, a shape's sides are 1 to 5,000 mm, to one decimal place. Nibs (in mm) and the hand's sizes (in nib widths) go up to 100, to two places. "Large lines, times" is from 1 to 10, to two places, and "Hang punctuation, %" is a whole number from 0 to 100. A more precise number is refused, and not rounded.
- A nudge is 1 mm for a side, 10 for "Hang punctuation, %" and otherwise 0.1.
- A number that's being typed is stored by Enter, or by any other key that has a job on that page, apart from Escape and Backspace. Any other character is part of it, as a space, a slash and a fraction always are, so "2 1/2" and "14 cm" are refused.
- A comma in a number is a decimal point, so "1,500" is 1.5. On the Letters page a number can't begin with one, since that key goes to the comma's own width.
- A number that's typed or pasted straight after `+` or `-`, or pasted with one, is refused whole, and the nudge is taken back as soon as the number begins. If it's also out of range, the message gives the range. A character between them ends the sign, so in Width, `-`, `x`, `5` and Enter store 5. On Nibs, a sign by itself does nothing.
- If a number is refused, the key that would have stored it does nothing more, so you stay on its field, but a letter's key always goes to its letter. A refusal, even of a nudge past the end of a range, is shown on every page, and isn't saved. The latest is shown in full, though what you typed is cut if that alone is wider than the screen. The other fields are named in one row, and those that don't fit are counted.
- Among the pages with numbers, Left and Right have a job only on Letters, and Delete only on Letters and Nibs. Ctrl-U, Ctrl-W, Insert, the function keys, and an arrow or Enter with Shift, Ctrl or Alt have none. On every page, Ctrl-H is Backspace and Ctrl-L only redraws.

### The screen
- The preview is to scale, but its letters aren't. A line's highlight has its true place and length, and its words may be cut short with an ellipsis. In a small window, lines are drawn as strokes. A large line's words are bold, or its stroke twice as thick.
- If a layout crashes, the editor says so and has no guide, but still takes and saves your changes.
- While a Ctrl-G waits for its layout, the screen says that the guide isn't saved. If you press a key meanwhile, what became of the guide stays on the screen until Escape or the next Ctrl-G, and says whether you've changed the design since.

### Files and leaving
- The design is saved within a second of a change, and before Ctrl-G saves a guide or Ctrl-Z suspends the editor. A number that its file lacks has its starting value.
- Ctrl-G writes only where there's no file, an empty one, or one that begins "Ruling guide for the ", and never at the design's path, by any name or link, even if that file is gone. Otherwise, or if the file can't be read or is a folder, a pipe or a device, it says why the guide wasn't saved.
- Every way of leaving deals with the design first, and then with the guides. Ctrl-Z isn't leaving, and only puts off a guide until the editor is resumed.
  - If you've changed the design since opening it, even if you changed it back, its file has to hold it, however the JSON is laid out. A missing file is written again. Any other is left alone, and the design is printed. A refused number isn't a change.
  - The editor then waits for any guide that Ctrl-G still owes you, and says on standard error what became of it. Ctrl-C, SIGTERM and closing the terminal don't end that wait, and it doesn't change the exit code.
- The exit code is 1 for a failure, 2 for a wrong command line, 3 if `--print` gave a guide with an overflow, and 130 after Ctrl-C. After a signal it's that signal's, even if the design had to be printed.
