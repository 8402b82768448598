# Reviews

## 2027-01-09, after `--per-sitting`
Two bugs were found, both in quilts with a long column of pinwheels and sashing. The shell lines below use this, after `stet build`:

    runner() { echo layout:; for i in $(seq $1); do [ $i = 1 ] || echo 'sash, sash, sash'
      printf 'red, red, blue\ntan, gold, blue\ntan, green, green\n'; done; }

### Bug 1: an order that needs unpicking, with no warning (91 patches)
The first seven lines are those of the test "a list that fits two quilts gets a plan that suits both". Here that block is sewn to the foot of 14 pinwheels.

    { printf 'c | d, e\nf, c, e | a\nb | d, g\nhem | a, b\ng | a, f\nc, d | f, g\ne | b, d\n'
      runner 14 | tmp/main --seams; echo 'tan 14, green 14 | hem'; } | tmp/main

**Right answer:** seam 4 comes after seams 2, 3, 5 and 7, as it does with 13 pinwheels. NOTES.md's rules 3 and 4 say so, and README.md says "a seam waits for the ends of both". The list is correct for this rectangle, from (-2,0) to (14,15), in which seams 2 and 7 stop on seam 4 at (0,0):

| Seam | From | To | Seam | From | To |
|-|-|-|-|-|-|
| 1 | (8,4) | (0,4) | 5 | (-2,15) | (4,6) |
| 2 | (0,12) | (0,0) | 6 | (0,8) | (12,2) |
| 3 | (1,1) | the edge, through (12,2) | 7 | (0,0) | (4,4) |
| 4 | (-2,0) | (14,0) | | | |

**What it did:** it exits with 0, and has seam 4 in sitting 14, seam 7 in sitting 15 and the FINISH of seam 2 in sitting 17. So the hem is sewn across the place where the point of "e" has yet to go. `--per-sitting 10` does the same. So do 15, 16, 20 and 30 pinwheels, and quilts of 2 by 14 and 16 by 16 such blocks. I didn't find a layout that goes wrong in this way.

### Bug 2: a layout of 150 patches takes 80 seconds
It has 14 pinwheels, and then 11 rows of half-square triangles.

    { runner 14; echo 'sash, sash, sash'; for i in 1 2 3 4 5 6; do
      printf 'a \\ b, c / d, a \\ b\nc / d, a \\ b, c / d\n'; done | head -11; } | tmp/main

**Right answer:** the order in about eight seconds at most. That's the wait that the owner agreed to, and the worst that README.md gives.

**What it did:** it printed nothing for 81 seconds, on an idle machine, and `--seams` took 80. The wait spares nothing, since each of the 14 partial seams has a pinwheel of its own. With one more patch (the row `hem, hem, hem`) it takes 0.2 seconds. With 6 rows of triangles (120 patches) it took 28 seconds, on a busy machine.

Larger layouts can be slow too, though NOTES.md allows even 100 by 100 squares only a few seconds. A column of 16 of this block, each with names of its own and with a row of sashing between, took 14 seconds for 239 patches:

    a, a \ b, b, c, d, d, d
    a, a, a \ b, c, d, d, d
    e, e, f, g \ c, h, i, i
    e, e, j, j / k, l \ h, i, i
    m, m, n, n, n, i, i

### For the owner to decide
These look deliberate, and each could hurt.
- **Rows without commas are taken as one long name.** Pasted from a spreadsheet with tabs, `layout:`, `a⇥b⇥c`, `d⇥e⇥f` gives `sew "a b c" to "d e f"`, and exits with 0. Semicolons do the same. A spreadsheet's `"shirt, blue"` becomes two squares, if every row has as many. Should these be refused?
- **A cut needs both of its spaces.** `c /d` is one square of that name, with no warning.
- **Past 150 patches, the partial seams can triple.** The 15 blocks in test/run.sh get 15, and 16 of them get 48. The order doesn't say that the search was skipped.
- **A slip can describe another quilt.** With `apron | tie` and `scarf | shirt`, the side listed backward in `apron, tie | shirt, scarf` gets an order that matches "apron" with "shirt". About half of the backward sides that I generated were accepted. A list has no map to check against.
- **`--pages` replaces another quilt's pages** in the same folder without asking, and README.md doesn't say so.

### What was tried, and held
- About 70,000 generated layouts of rectangles, triangles and pinwheels, and 2,400 of repeated blocks up to 100 by 100. The printed order was sewn in a separate model with coordinates, for all but the largest. There was no unpicking and no early START. About 16,000 were also tried as shuffled lists, and 50,000 were checked to have a partial seam just if they can't be cut apart.
- `--per-sitting` of 1, 2, 3, 5 or 10 on most of those: the limit, the same seams, the plain split, and no filling up. Also odd values of N.
- About 100,000 lists with a slip. None panicked or hung, with or without a limit. A list that lacked a seam between its patches was always refused.
- Herringbone, hopscotch, spirals, stars, bricks and other usual patterns, up to 100 by 100.
- Odd names and titles, and names that look like `title:` or `layout:`. Pipes, links and names that aren't UTF-8. A page cut short, or a link, a folder or a pipe in a page's place.
- Nine pages of the map, the branches and the steps, in Chromium.
- README.md's eight wedges that take minutes weren't reproduced. My own eight took no time.
