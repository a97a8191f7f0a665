# Notes

## Open questions
- **Should the words be centered from top to bottom?** The spec doesn't say. They're centered whenever they can be. If they only fit higher or lower, they're moved and the nib still counts as working, so that an overflow always means that there's no way to fit them.
- **What does "most evenly" measure?** Here the words should form a smaller copy of the shape, as tall as their lines. The breaks chosen have the least mean square difference between each line's length and that copy's width. Aiming for the same margin all around was tried, and made lumpy diamonds.

## Rules that must always hold
1. No line crosses the outline, at the top of its letters or at the bottom, when I rule it from the guide's numbers.
2. Words that I've tied together, such as a name, stay on one line, and no word is ever split.
3. Every word appears once and in order. Any that don't fit are shown as overflow, and never dropped.
4. A line is never ruled shorter than my letters need, and a width that I haven't measured is never guessed without telling me.
5. The nib that's recommended takes all of the words, and none of my larger nibs does.
6. My measurements and wording aren't lost, and a file that can't be read is never overwritten.
