# Notes

## Open questions
- **Should a stray character between a sign and its number count as a key with no job?** Rule 13 is taken to be about keys that aren't characters, since a stray character inside a number is part of it. So in Width, `-`, `x`, `5` and Enter nudge it and then store 5, and aren't refused as "-5".

## Rules that must always hold
1. No line crosses the outline, at the top of its own letters or at the bottom, when I rule it from the guide's numbers, and no two lines overlap.
2. Words that I've tied together, such as a name, stay on one line, and no word is ever split.
3. Every word appears once and in order. Any that don't fit are shown as overflow, and never dropped.
4. A line is never ruled shorter than my letters need, and a width that I haven't measured is never guessed without telling me.
5. The nib that's recommended takes all of the words, and none of my larger nibs does. With a large paragraph, that's each nib together with its partner.
6. My measurements and wording aren't lost, and a file that can't be read is never overwritten.
7. Saving a guide never destroys anything but an older guide, and leaving never silently loses a design that I've changed.
8. A number that's refused changes nothing, and I'm told until I put it right or dismiss it.
9. Words that sit 1 mm or more above or below center never reach the guide without a warning.
10. Every word of a large paragraph is ruled for the partner nib, every other word for the ordinary nib, and no line mixes them.
11. Hanging changes only Starts. The breaks, heights, lengths, overflow, warnings, exit code and which nibs work are the same at every setting.
12. Hanging moves no line left, or further right than its share allows. At 0, every line is centered.
13. A key with no job on its page changes nothing, wherever I press it among my other keys.
14. The words are moved off center only if no breaks can center them.
15. A slow layout never costs me typing, and I'm never given an earlier design's guide as if it were the current one.

## Other rules
- The outline is the limit of the ink, and a line may touch it. For a margin, enter a smaller shape.
- An arch is a half circle on straight sides. One that's lower than half its width is half an oval.
- Every line is given the full height from ascender to descender, whichever letters it has. Capitals and flourishes have to stay within that.
- Lines are centered from side to side, and then moved for any punctuation that hangs. The gap between two is "Between lines" in the larger of their nibs. Each height, gap and length is rounded up to 0.1 mm before it's fitted.
- What hangs is the run of `,` `.` `;` and `:` that ends a line's last word, at any break. If that word has nothing else, nothing hangs, even if it's tied to the one before. A mark with an accent on it is another letter, and doesn't hang.
- The run's width is each mark's width plus "Between letters" for each, in the line's own nib. "Hang punctuation, %" is the share of that which may hang. It's a whole number from 0 to 100, is nudged by 10, and starts at 0, also in older designs.
- A line moves right by half of what hangs, rounded down to 0.1 mm with nothing rounded before that, or as far as the outline if that's nearer. Its Length still includes the marks.
- A paragraph runs from the start of the wording, or a forced new line, to the next. It's large if its first word begins with `^` and has more after it. That mark takes no width and is never shown in a layout. Any other `^` is a letter.
- A nib's partner is the smallest of your nibs that's at least "Large lines, times" as wide, compared exactly, so at 1 it's the nib itself. That field is from 1 to 10, to two places, is nudged by 0.1, and starts at 1.5, also in older designs.
- Partners only count if the wording has a large paragraph, even one that overflows. Then the guide has its "Large lines" line and its Nib column, and a nib with no partner doesn't work.
- If the nib to lay out has no partner, there's no layout and no guide. You're told the size that it needs, rounded up to 0.01 mm, and the Nibs page still shows how each nib fares.
- A block is centered if the spaces above and below it differ by at most 0.1 mm. The most even is chosen from those with equal spaces or the spare tenth below, or if none of them fits, from those with it above. If the words only fit higher or lower, they're moved, and the nib still counts as working.
- How far they're off center is half the difference between the space above the first line's Top and the space below the last line's Bottom, in the shape's box, rounded down to 0.1 mm. From 1.0 mm up, the guide and the screen say so on a line after the other warnings. The exit code is the same.
- "Most evenly" means that the words form a smaller copy of the shape, as tall as their block, with half of the first line's own gap above it and half of the last line's below. The breaks chosen have the least mean square difference between each line's length and that copy's width at the line's middle. Where more than 100 words are ruled, in both sizes, they may be less even.
- Words that have to be moved go as near the center as filling each line in turn gets them. Their breaks are then the most even of any with that first Top and last Bottom, again up to 100 words if they're in both sizes.
- A no-break space (U+00A0, U+2007 or U+202F) ties words as `~` does, unless there's a new line between them. Then it's an ordinary space. A `~` wins over a new line beside it, and a tie is as wide as a space.
- A vertical tab, U+0085, U+2028 and U+2029 are new lines too, and blank lines count as one. Older designs are read the same way, and the saved wording keeps these characters.
- A hyphen is part of its word, and never a place to break. Soft hyphens, zero-width spaces, joiners and non-joiners, and control characters are ignored.
- An accented letter has its own width. While any letter of the wording has no width, there's no layout and no guide.
- The overflow is the end of the wording, from the first word or tied group that can't be fitted.
- If no nib works and none is chosen, the smallest is laid out, with its overflow.
- So that the arithmetic is exact, a shape's sides are 1 to 5,000 mm, to one decimal place. Nibs (in mm) and the hand's sizes (in nib widths) go up to 100, to two places. A more precise number is refused, and not rounded.
- A number that's being typed is stored by Enter, or by any other key that has a job on that page, apart from Escape and Backspace. Any other character is part of it, as a space, a slash and a fraction always are, so "2 1/2" and "14 cm" are refused.
- A key that isn't a character, and has no job on the page, leaves a half-typed number, a sign and any message as they are. Among the pages with numbers, Left and Right have a job only on Letters, and Delete only on Letters and Nibs. Ctrl-U, Ctrl-W, Insert, the function keys, and an arrow or Enter with Shift, Ctrl or Alt have none. Ctrl-L only redraws.
- Ctrl-H is Backspace, on every page.
- A comma in a number is a decimal point, so "1,500" is 1.5. On the Letters page a number can't begin with one, since that key goes to the comma's own width.
- On Shape, Letters, Spacing and Nibs, a number that's typed or pasted straight after `+` or `-`, or pasted with one, is a signed number. It's refused whole, and the field goes back to what it was before that last sign as soon as the number begins. On Nibs it adds no nib, and a sign by itself does nothing.
- A number that's refused changes nothing, and you stay on its field to try again. But a letter's key always goes to its letter.
- A refusal, even of a nudge past the end of a range, stays on every page until its own field takes a number, typed or nudged. Escape dismisses them all if no number is half typed. They aren't saved.
- The latest refusal is shown in full, though what you typed is cut if that alone is wider than the screen. The other fields are named in one row, and those that don't fit are counted.
- The words are laid out again at every change. That takes seconds once there are thousands of them, and can take half a minute or more near 10,000 words in a shape of several meters. No key, save or way of leaving waits for that. Meanwhile the top row says "Still working…", the preview and messages are an earlier design's, and the Guide page has no guide.
- If a layout crashes, the editor says so and has no guide, but still takes and saves your changes.
- Each Ctrl-G saves the guide for the design as it was at that key, once that's laid out. Until then the screen says that it isn't saved, and you can go on typing. If you do press a key, what became of the guide stays on the screen until Escape or the next Ctrl-G, and says whether you've changed the design since.
- Every way of leaving saves the design, and then waits for any guide that Ctrl-G still owes you, and says on standard error what became of it. Ctrl-C, SIGTERM and closing the terminal don't end that wait, and it doesn't change the exit code. Ctrl-Z only puts it off until the editor is resumed.
- The preview is to scale, but its letters aren't. A line's highlight has its true place and length, and its words may be cut short with an ellipsis. In a small window, lines are drawn as strokes. A large line's row has `▸` and `◂` at the preview's edges, and its words are bold, or its stroke twice as thick.
- With no file named, the design is kept in card.json. It's saved within a second of a change, on leaving, and before Ctrl-Z suspends the editor. If another program has changed the file, it's left alone. A design that can't be saved on leaving is printed instead.
- If you've changed the design since opening it, even if you changed it back, every way of leaving checks that the file still holds it, however its JSON is laid out. A missing file is written again. Any other is left alone, and the design is printed, as after a failed save. Ctrl-Z isn't leaving, and a refused number isn't a change.
- Ctrl-G saves any changes to the design first. It writes only where there's no file, an empty one, or one that begins "Ruling guide for the ", and never at the design's path, by any name or link, even if that file is gone. Otherwise, or if the file can't be read or is a pipe or a device, it says why the guide wasn't saved.
- The exit code is 1 for a failure, 2 for a wrong command line, 3 if `--print` gave a guide with an overflow, and 130 after Ctrl-C. After a signal it's that signal's, even if the design had to be printed.
