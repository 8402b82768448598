# Notes

## Open questions about the spec
There are none.

## Rules that must always hold
They hold for layouts and for lists of seams, with or without `--per-sitting`.

1. Every seam is completed exactly once. A partial seam has one start and, in a later sitting, one finish.
2. I never have to unpick, however large the rest of my quilt is: a seam is completed only when each of its sides is one whole unit, and never across the open end of a partial seam.
3. I'm asked to start a partial seam only in a sitting that begins with no whole seam ready. If my list, or my layout's, fits together in two ways, a seam is ready only once it's ready in both, since never unpicking comes first.
4. I get no partial seam if my layout can be taken apart by one straight cut after another, or my list by one listed seam after another, or the stretches of them between crossings. In a quilt of up to 150 patches, I can't spare one by dividing the other seam at any one crossing. No quilt gets more of them for the sake of a shorter wait.
5. Every partial seam is clearly marked, even on a black-and-white printer.
6. The seams of one sitting can be sewn in any order, because no two of them touch the same unit.
7. With `--per-sitting`, no sitting has more steps than I asked for, in the order or on any page. I sew the same seams as without it, and no more of them are partial.
8. A unit that's continued on another page keeps its letter. No two units share a letter, and no strip or block is called what one of my patches is called.
9. Nothing is called a strip in which one patch is sewn to three others.
10. A correct quilt of rectangles and triangles, with no set-in seams and its stars listed as README.md says, always gets a plan, however many blocks it has, and in whatever order its seams are listed.
11. The map, the seams and the order all show the layout that I typed: two patches are sewn together just where they share an edge. A layout gets exactly the order that its `--seams` list gets.

## Other rules

### What I type
- Names that differ only in capitals, the amount of space between words, or straight or curly apostrophes and quotes are the same patch, which keeps its first spelling.
- The soft hyphen (U+00AD), the zero-width space, non-joiner and joiner (U+200B to U+200D), the word joiner (U+2060), the variation selectors (U+FE00 to U+FE0F) and U+FEFF are ignored when names are compared. A name with nothing but those and spaces is a missing name. In a row, they don't hide a `/` or `\` that stands by itself or a `#` that begins a name, and don't count as a word beside a tab.
- A word processor's line break or page break ends a line.
- A note that might be a seam is refused, and never skipped. That's one with a `|`, whose first name is a patch in the list or begins like `#1`.
- Every line after `layout:` that isn't blank is a row, even one that looks like a title or a note.
- N in `--per-sitting N` is typed in digits alone, and has no upper limit.

### What's refused
- A list that doesn't join up into one quilt top is refused. So is one whose seams are found not to fit together, as when two names are swapped. The message gives a line at or near the slip.
- A layout is refused, with its line and any patch, for seams before `layout:`, no rows, only one patch, a row of another length, a missing name, two cuts in a square, a `|`, a name that begins with `#`, a set-in seam, or numbering that would give two patches one name. A set-in corner is between two rows, so both lines are given.
- A row that was pasted with tabs or semicolons is told to put commas between its squares, whatever else is wrong with its names or its length.

### The order
- A list's seams are numbered in the order that they're listed. A layout's level seams come first, top to bottom and then left to right. Upright ones follow, left to right and then top to bottom. Slanting ones are last, in the reading order of their upper ends, with `/` before `\`. A level seam is listed from the left, upper side first, and any other from the top, left side first.
- When two ready seams need the same unit, a finish goes first, and otherwise the one listed first.
- Of two seams that cross, the one listed first runs through, unless the other is further out in the quilt's assembly, which can spare a partial seam. For rule 4, the crossings are then tried the other way one at a time, in the order of the list, and a change is kept only if it gives fewer partial seams.
- Where another seam runs through a layout's star to spare a partial seam, upright is preferred to `/`, and `/` to `\`. Past 150 patches, that's only done where it lets a whole piece of the quilt be sewn with no partial seam.
- Separate pinwheels are started in the same sitting, and a pinwheel inside another is sewn first. Pinwheels that share seams get one start per sitting.
- A START that `--per-sitting` puts off waits as rule 3 says, even if that takes more sittings. Meanwhile, whatever is ready is sewn in the order that it has without the limit, and a sitting only has steps that shared one without the limit.
- Every step makes a newly lettered unit, including a start and a finish. Letters run A to Z and then AA, and skip I and O. A letter that's skipped for a patch's name is compared as names are, and is skipped for every kind of unit.
- A layout of 100 by 100 squares takes a few seconds at most. One of up to 150 patches may take eight, since each of its stars is tried every way.

### The pages
- A unit is only ever continued on a later page, and both pages name the other.
- In the branches, a name of more than eight lines loses its middle. A title is cut to one line. The steps always give names in full, and so does the key.
- A full stop or comma stays on the line of the word before it, even after a closing quote or a space. A word is broken only if it's too long for a line, and then after the last hyphen that fits, if there is one. That goes for the cards, the steps and the key, and for where a title is cut.
- A name on the map is broken only at its spaces. If it gets a mark instead, that's the same on every page.
- A page of the map has at most four rows and six columns. A quilt of thousands of patches may get fewer, to make room for its longer numbers.
- Saving never replaces or removes a file that isn't a page from this program. If such a file has a new page's name, nothing is saved.
