# Reviews
The three bugs below have since been fixed, and the owner has answered the questions. README.md and NOTES.md say what holds today.

## 2027-01-09, after `--per-sitting`
Two bugs were found, both in quilts with a long column of pinwheels and sashing. The shell lines below use this, after `stet build`:

    runner() { echo layout:; for i in $(seq $1); do [ $i = 1 ] || echo 'sash, sash, sash'
      printf 'red, red, blue\ntan, gold, blue\ntan, green, green\n'; done; }

### Bug 1: an order that needs unpicking, with no warning (91 patches)
The first seven lines are those of the test "a list that fits two quilts gets a plan that suits both". Here that block is sewn to the foot of 14 pinwheels.

    { printf 'c | d, e\nf, c, e | a\nb | d, g\nhem | a, b\ng | a, f\nc, d | f, g\ne | b, d\n'
      runner 14 | tmp/main --seams; echo 'tan 14, green 14 | hem'; } | tmp/main

**Right answer:** seam 4 comes after seams 2, 3, 5 and 7, as it does with 13 pinwheels. NOTES.md's rules 3 and 4 say so, and README.md says "a seam waits for the ends of both". The list is correct for this rectangle, from (-2,0) to (14,15), in which seams 2 and 7 stop on seam 4 at (0,0):

| Seam | From | To | Seam | From | To |
|-|-|-|-|-|-|
| 1 | (8,4) | (0,4) | 5 | (-2,15) | (4,6) |
| 2 | (0,12) | (0,0) | 6 | (0,8) | (12,2) |
| 3 | (1,1) | the edge, through (12,2) | 7 | (0,0) | (4,4) |
| 4 | (-2,0) | (14,0) | | | |

**What it did:** it exits with 0, and has seam 4 in sitting 14, seam 7 in sitting 15 and the FINISH of seam 2 in sitting 17. So the hem is sewn across the place where the point of "e" has yet to go. `--per-sitting 10` does the same. So do 15, 16, 20 and 30 pinwheels, and quilts of 2 by 14 and 16 by 16 such blocks. I didn't find a layout that goes wrong in this way.

### Bug 2: a layout of 150 patches takes 80 seconds
It has 14 pinwheels, and then 11 rows of half-square triangles.

    { runner 14; echo 'sash, sash, sash'; for i in 1 2 3 4 5 6; do
      printf 'a \\ b, c / d, a \\ b\nc / d, a \\ b, c / d\n'; done | head -11; } | tmp/main

**Right answer:** the order in about eight seconds at most. That's the wait that the owner agreed to, and the worst that README.md gives.

**What it did:** it printed nothing for 81 seconds, on an idle machine, and `--seams` took 80. The wait spares nothing, since each of the 14 partial seams has a pinwheel of its own. With one more patch (the row `hem, hem, hem`) it takes 0.2 seconds. With 6 rows of triangles (120 patches) it took 28 seconds, on a busy machine.

Larger layouts can be slow too, though NOTES.md allows even 100 by 100 squares only a few seconds. A column of 16 of this block, each with names of its own and with a row of sashing between, took 14 seconds for 239 patches:

    a, a \ b, b, c, d, d, d
    a, a, a \ b, c, d, d, d
    e, e, f, g \ c, h, i, i
    e, e, j, j / k, l \ h, i, i
    m, m, n, n, n, i, i

### For the owner to decide
These look deliberate, and each could hurt.
- **Rows without commas are taken as one long name.** Pasted from a spreadsheet with tabs, `layout:`, `a⇥b⇥c`, `d⇥e⇥f` gives `sew "a b c" to "d e f"`, and exits with 0. Semicolons do the same. A spreadsheet's `"shirt, blue"` becomes two squares, if every row has as many. Should these be refused?
- **A cut needs both of its spaces.** `c /d` is one square of that name, with no warning.
- **Past 150 patches, the partial seams can triple.** The 15 blocks in test/run.sh get 15, and 16 of them get 48. The order doesn't say that the search was skipped.
- **A slip can describe another quilt.** With `apron | tie` and `scarf | shirt`, the side listed backward in `apron, tie | shirt, scarf` gets an order that matches "apron" with "shirt". About half of the backward sides that I generated were accepted. A list has no map to check against.
- **`--pages` replaces another quilt's pages** in the same folder without asking, and README.md doesn't say so.

### What was tried, and held
- About 70,000 generated layouts of rectangles, triangles and pinwheels, and 2,400 of repeated blocks up to 100 by 100. The printed order was sewn in a separate model with coordinates, for all but the largest. There was no unpicking and no early START. About 16,000 were also tried as shuffled lists, and 50,000 were checked to have a partial seam just if they can't be cut apart.
- `--per-sitting` of 1, 2, 3, 5 or 10 on most of those: the limit, the same seams, the plain split, and no filling up. Also odd values of N.
- About 100,000 lists with a slip. None panicked or hung, with or without a limit. A list that lacked a seam between its patches was always refused.
- Herringbone, hopscotch, spirals, stars, bricks and other usual patterns, up to 100 by 100.
- Odd names and titles, and names that look like `title:` or `layout:`. Pipes, links and names that aren't UTF-8. A page cut short, or a link, a folder or a pipe in a page's place.
- Nine pages of the map, the branches and the steps, in Chromium.
- README.md's eight wedges that take minutes weren't reproduced. My own eight took no time.

## 2027-01-09, a second look
One more bug was found. The code hasn't changed since the review above, so its two bugs still stand.

### Bug 3: a correct quilt is refused, and gets no order (104 patches)
This layout is a block of eight patches, above 16 pinwheels with sashing.

    block() { printf '%s\n' 'a \ b, b, b, b' 'a, c \ b, b, b' 'a, c, d \ b, b / e' \
      'a, f, c / g, g' 'a, f / g, g, g'; }
    wheels() { for i in $(seq $1); do printf '%s\n' 'sash, sash, sash, sash' \
      'red, red, red, blue' 'tan, gold, gold, blue' 'tan, green, green, green'; done; }
    { echo layout:; block; wheels 16; } | tmp/main

**Right answer:** an order with 103 seams, 16 of them partial. The block alone gets an order, and so do the pinwheels alone, and one straight seam joins the two. The layout has none of the faults for which NOTES.md refuses one.

**What it did:** it exits with 1, and says `in the list that --seams prints, line 1: "d" and "e" are next to each other here, but no seam ends between them. Is one missing, a name misspelled, or a side listed backward?` There's no such slip to mend. With 15 pinwheels it gets an order, and with 17, 20 or 23 it's refused too.

**It also happens with no pinwheel at all.** This lists a quilt of 6 by 8 copies of one block, with sashing. Its 575 patches are all rectangles and triangles, and it comes apart by straight cuts. So by NOTES.md's rules 8 and 9 it gets an order with no partial seam. It exits with 1, and says the same of "b0-0" and "e0-0". So do 7 by 8, 8 by 10 and 20 by 20 blocks, though 5 by 6 get an order. With its lines shuffled, 6 by 8 was refused two times in ten.

    python3 - 6 8 <<'PYTHON' | tmp/main
    import re, sys
    W, H = map(int, sys.argv[1:])
    block = "k | a\ni, a | e\na | h, i\nk, h | b\nb, e | c, f\ni, j | h, c\nc, j | g\nf | j, m\ng | m"
    for y in range(H):
        for x in range(W):
            print(re.sub("[a-m]", rf"\g<0>{x}-{y}", block))
            if x: print(f"e{x-1}-{y}, f{x-1}-{y} | bar{x}-{y}\nbar{x}-{y} | b{x}-{y}, c{x}-{y}, g{x}-{y}")
        for p, row in [("m", y - 1), ("k", y)] if y else []:
            print(f"sash{y} |", ", bar".join(f"{x}-{row}, " * (x > 0) + f"{p}{x}-{row}" for x in range(W)))
    PYTHON

That block is the one in the test "a shortest walk is taken back if it leaves another joint with none", with two patches cut into triangles. It's the rectangle from (-4,-4) to (4,2), with these seams:

| Seam | From | To | Seam | From | To | Seam | From | To |
|-|-|-|-|-|-|-|-|-|
| 1 | (-2,-2) | (4,-4) | 4 | (-4,-4) | (0,0) | 7 | (-4,1) | (2,1) |
| 2 | (0,0) | (4,-4) | 5 | (-4,0) | (4,0) | 8 | (0,0) | (4,2) |
| 3 | (-2,-2) | (2,-2) | 6 | (0,-2) | (0,1) | 9 | (-4,2) | (2,1) |

Such blocks are rare: a screen of 1.2 million small layouts found four, and each was refused beside enough pinwheels. But README.md's "Such a quilt always gets a plan" isn't true of them.

### For the owner to decide
- **The map can name the wrong page of its key.** Every page says "Key to #" with the key's first page. A key page holds 21 names, so #22 and later are on pages after that one.
- **A note at the end of a line becomes part of a name.** `apron | tie # blue` has a patch called "tie # blue". If the tie is in no other seam, the order uses that name with no warning.

### What was tried, and held
The orders in the first four were sewn in a new model with coordinates, with and without `--per-sitting`. None was refused or needed unpicking, and none had an early START, or a partial seam where straight cuts would do.
- About 98,000 lists for quilts with stepped, notched or sawtooth edges.
- About 20,000 lists of up to about 25 patches at any slant, with pinwheels of three to five arms, and many seams ending at one point.
- 1,500 tries at repeating such a block up to 6 by 8 times, among pinwheels, with and without sashing and cornerstones.
- About 11,000 irregular layouts of more than 150 patches, up to 100 by 100, also as shuffled lists.
- 2,600 changes of the seam that runs through a star. None spared a partial seam.
- 18,000 lists with one use of a name misspelled. All were refused.
- 1,100 pages measured in Chromium, with long names, emoji, Hebrew and Arabic. No text left its card or its page, or ran into other text. Slanting tags were only looked at, and this machine has no fonts for Indian or East Asian scripts.
- UTF-16, RTF, marks of direction, U+FFFF, and a file cut short. Odd folders for `--pages`, and options given twice.
