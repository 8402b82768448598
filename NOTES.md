# Notes

## Open questions about the spec
There are none.

## Rules that must always hold
1. Every seam is completed exactly once.
2. A partial seam has one start and, in a later sitting, one finish.
3. I'm asked to start a partial seam only when no whole seam is ready. If my list fits together in two ways, a seam is ready only once it's ready in both, since never unpicking comes first.
4. I never have to unpick, however large the rest of my quilt is: a seam is completed only when each of its sides is one whole unit, and never across the open end of a partial seam.
5. The seams of one sitting can be sewn in any order, because no two of them touch the same unit.
6. A unit that's continued on another page keeps its letter, and no two units share a letter.
7. Every partial seam is clearly marked, even on a black-and-white printer.
8. A correct list of rectangles and triangles, with no set-in seams and its stars listed as README.md says, always gets a plan, however many blocks it has, and in whatever order its lines are.
9. If my quilt can be taken apart by one straight listed seam after another, or by the stretches of them between crossings, I'm never given a partial seam.
10. Nothing is called a strip in which one patch is sewn to three others.
11. In a quilt of up to 150 patches, I can't spare a partial seam by dividing the other seam at any one crossing.
12. No strip or block is ever called what one of my patches is called.
13. The map, the seams and the order all show the layout that I typed: two patches are sewn together just where they share an edge.
14. A layout gets exactly the order that its `--seams` list gets.
15. Rules 1 to 12 hold for layouts too. So one that can be taken apart by one straight cut after another never gets a partial seam.
16. No sitting has more steps than I asked for with `--per-sitting`, in the order or on any page.
17. With that limit I sew the same seams as without it, and no more of them are partial.
18. No quilt gets more partial seams for the sake of a shorter wait.

## Other rules
- Whether a whole seam is ready is judged as a sitting begins, so separate pinwheels are started in the same sitting, as far as `--per-sitting` allows. The owner has settled this, and the next two.
- One of two seams that cross is sewn as shorter seams (3.1, 3.2, …), each of which is completed exactly once.
- A quilt that needs a set-in (Y) seam is refused.
- Names that differ only in capitals, the amount of space between words, or straight or curly apostrophes and quotes are the same patch, which keeps its first spelling. A name can't contain a comma or a `|`.
- When names are compared, the soft hyphen (U+00AD), the zero-width space, non-joiner and joiner (U+200B to U+200D), the word joiner (U+2060), the variation selectors (U+FE00 to U+FE0F) and U+FEFF are ignored. A name with nothing but those and spaces is a missing name.
- A note that might be a seam is refused, and never skipped. That's one with a `|`, whose first name is a patch in the list or begins like `#1`.
- A word processor's line break or page break ends a line.
- Seams are numbered in the order that they're listed. When two ready seams need the same unit, a finish goes first, and otherwise the one listed first.
- Of two seams that cross, the one listed first runs through, unless the other is further out in the quilt's assembly, which can spare a partial seam. In a quilt of up to 150 patches, the crossings are then tried the other way one at a time, in the order of the list, and a change is kept only if it gives fewer partial seams.
- A pinwheel inside another is sewn first. Pinwheels that share seams get one start per sitting.
- Every step makes a newly lettered unit, including a start and a finish. Letters run A to Z and then AA, and skip I, O and any that's a patch's whole name, by itself or after "block" or "strip". That's compared as names are, and goes for every kind of unit.
- A unit is only ever continued on a later page, and both pages name the other.
- In the branches, a name of more than eight lines loses its middle. A title is cut to one line. The steps always give names in full.
- On the pages, a full stop or comma stays on the line of the word before it, even after a closing quote or a space. A word is broken only if it's too long for a line, and then after the last hyphen that fits, if there is one. That goes for the cards, the steps and the key, and for where a title is cut.
- Saving replaces the pages of an earlier run, and removes any that are left over. It never replaces or removes another file: if one has a new page's name, nothing is saved.
- A list that doesn't join up into one quilt top is refused, with no order and no pages. So is one whose seams are found not to fit together, as when two names are swapped. The message gives a line at or near the slip. A slip that describes some other quilt can't be noticed, and a few others aren't.

## Other rules for layouts
- Only the title and notes come before `layout:`. Every later line that isn't blank is a row, even one that looks like a title or a note.
- Characters that are ignored in names don't hide a `/` or `\` that stands by itself, or a `#` that begins a name.
- A row with a tab between two words of one name, or with a semicolon and no comma, is told to put commas between its squares, whatever else is wrong with its names or its length. Characters that are ignored in names don't count as a word beside a tab.
- Seams are numbered level ones first, top to bottom and then left to right. Upright ones follow, left to right and then top to bottom. Slanting ones are last, in the reading order of their upper ends, with `/` before `\`. A level seam is listed from the left, upper side first, and any other from the top, left side first.
- Where three or more seams cross, the level one runs through, or else the upright one. Another does only if that spares a partial seam, and upright is then preferred to `/`, and `/` to `\`.
- In a layout of up to 150 patches, each such point is tried every way. The owner has settled that this is worth a wait of eight seconds. In a larger one, another seam runs through only where that lets a whole piece of the quilt be sewn with no partial seam.
- A layout's order is worked out from its list alone. So if that list fits together in two ways, a seam waits as rule 3 says.
- A layout is refused, with its line and any patch, for seams before `layout:`, no rows, only one patch, a row of another length, a missing name, two cuts in a square, a `|`, a name that begins with `#`, a set-in seam, or numbering that would give two patches one name. A set-in corner is between two rows, so both lines are given.
- `--seams` exits with 2 for anything that has no `layout:` line, and with `--pages`.
- A page of the map has at most four rows and six columns, and says which. A quilt of thousands of patches may get fewer, to make room for its longer numbers. A patch is named on every page that shows part of it.
- A name on the map is broken only at its spaces. One that won't fit gets a mark such as `#1`, which is the same on every page. The key follows the map, and gives those names in full.
- A partial seam is a heavy line on the map. It has its number on every page that shows some of it, and a dot and "Start" at the end where I start.
- A layout of 100 by 100 squares takes a few seconds at most, apart from that wait.

## Other rules for `--per-sitting`
- N is typed in digits alone, and has no upper limit.
- A START that was put off waits until no whole seam is ready, even if that takes more sittings. The owner has settled this.
- While a START is put off, whatever is ready is sewn, in the order that it has without the limit. Even then, a sitting only has steps that shared one without the limit.
