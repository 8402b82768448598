# Quilt Piecing Order

Type your quilt as it lies, and this tells you which patches to join first. It groups the seams into sittings, notices pinwheels that need a seam started early and finished later, and draws large-print pages: a map of the quilt, and your patches merging into strips, blocks and the quilt top.

## Typing a layout
Write `layout:` on a line of its own, and then a line for each row of squares, with commas between them.

    title: Goose                         +-------+-------+
    layout:                              | sky /   \ sky |
    sky / goose, goose \ sky             |   / goose \   |
    bib, tie                             +-------+-------+
                                         |  bib  |  tie  |
                                         +-------+-------+

- The squares are all one size, and every row has as many as the first. For a larger patch, repeat its name: squares and triangles of one name that share an edge are one patch. Touching at a point doesn't join them.
- A `/` or `\` with a space on each side cuts the square along that diagonal. Name the left triangle first. **A cut needs both spaces:** `c /d` is one name, and so is `red/white`.
- Only commas set the squares apart. If you paste rows from a spreadsheet, a tab between two words of a name is refused, and so is a row with a semicolon and no comma. A tab beside a comma or a cut, or at either end of a row, is just space.
- **Quotes don't protect a comma,** here or in a list of seams. `"shirt, blue"` is two names.
- One shirt can give many patches. They're numbered in reading order, so this quilt has "sky 1" and "sky 2".
- The title is optional. It goes before `layout:`, and so does any note, which is a line that begins with `#`. A name can't begin with `#`, or have a `|` in it. **A `#` later in a line doesn't begin a note:** `tie # blue` is one name.
- Set-in (Y) seams can't be planned. So a patch can't have an inward corner, as an L does, and wherever seams meet inside the quilt, one has to run straight through.

If your quilt doesn't fit on squares, list its seams instead, as described below. `--seams` prints a layout as such a list, for you to amend. The layout's order is exactly the one that this list gets, and the seams have their numbers from it.

## The map
A layout's pages begin with a map, so check it against your quilt before you sew.
- The rows and columns are numbered, and the foot of each page says which ones it shows. A quilt of 10 by 12 squares takes six pages. A patch that goes on to another page has no line on that side, and is named on both.
- A name that won't fit gets a mark such as #1, and the key follows the map. **The map names just the first page of its key,** so look on the next pages for a mark that isn't there.
- A partial seam is a heavy line. Start it at the dot, beside the tag that says "Start" and its number. On a page that doesn't show that end, the tag says "No." and its number.

## Running it
Build it with `stet build`, which writes tmp/main. Then:

    tmp/main examples/layout.txt                        # prints the order
    tmp/main examples/layout.txt --pages tmp/pages      # also saves the pages
    tmp/main examples/layout.txt --per-sitting 10       # ten steps at most in a sitting
    tmp/main examples/layout.txt --seams                # prints its list of seams instead
    tmp/main examples/memory-quilt.txt                  # prints the order for a list of seams

With no file, it reads standard input. The pages are page-001.svg, page-002.svg and so on: first a layout's map, then the branches, and then the steps to tick off. Open them in a browser, and print them on Letter paper, sideways. Nothing on them is smaller than 18 points, as long as you leave the browser's scale and margins as they are.

**`--pages` replaces another quilt's pages in that folder,** without asking, and removes any that are left over. So give each quilt a folder of its own.

It exits with 1 for a mistake in the layout or the list, 2 if the command line is wrong or the file can't be read, and 3 if the output can't be saved. `--seams` with a list of seams, or with `--pages` or `--per-sitting`, is a wrong command line.

A layout of 100 by 100 squares usually takes a second or two. The slowest that were generated, with thousands of irregular patches, took about five.

## Shorter sittings
`--per-sitting N` gives you no more than N steps at a sitting, in the order and on the pages. It works with a layout or a list of seams. N is a whole number, 1 or more, and a step is one box to tick: a whole seam, a START or a FINISH.
- A longer sitting keeps its first N steps, and the others follow N at a time. So with a limit of 2, five seams become sittings of 2, 2 and 1. A quilt of 10 by 12 squares takes 17 sittings with a limit of 10.
- A short sitting isn't filled up from the next, so you can press your seams in between.
- A START that's put off may wait longer, because you're never asked to start a partial seam while a whole one is ready. With two separate pinwheels and a limit of 1, you finish the first before you start the second.
- You sew the same seams as without the limit, and no more of them are partial. Sittings are numbered, and letters given out, in the order that the steps are printed.
- If no sitting is too long, the order and the pages don't change.

A small limit slows a huge quilt. With a limit of 1, the 20,000 triangles of a 100 by 100 layout take about five seconds longer.

## Listing the seams
Give each patch a name of its own. Write one line for each straight seam, from end to end: the patches along one side, a `|`, and the patches along the other. Give the names in order, with commas between them, and **list both sides from the same end.** The seams can be in any order.

    +----------+-----------------+
    |          |      apron      |        title: Ada's pinwheel
    | overalls +--------+--------+        apron | gown, tie
    |          |  gown  |        |        overalls | apron, gown
    +----------+--------+  tie   |        overalls, gown | scarf
    |       scarf       |        |        gown, scarf | tie
    +-------------------+--------+

None of those seams can be sewn whole at first, so the order begins:

    Sitting 1
    [ ] START partial seam 1: sew "apron" to "gown", part way, to make block A.
        Line up "apron" with "gown" at the end away from "tie".
        Sew from there, and stop halfway along the shorter patch.

- The title is optional, and a line that begins with `#` is a note. So don't begin a patch's name with `#`. A `#` later in a line doesn't begin a note, and is part of a name.
- Triangles are fine. Leave a patch off a seam that it only touches with its point.
- Two seams may cross, as in a nine-patch, and other seams may end at that point. One of the two is then sewn as shorter seams, such as 3.1 and 3.2. Where three or more cross at one point, as in a star, list one from end to end, and each of the others as two seams that stop there. Let the same direction run through at every such point, such as the rows, or you may get partial seams that you don't need.
- For a sawtooth edge, whose points aren't sewn to each other, list a seam for each point: `hem | point 1`, and then `hem | point 2`. As one seam it's refused, since a forgotten seam would look the same.
- Set-in (Y) seams can't be planned.

## How many partial seams
In a quilt of up to 150 patches, you can't spare a partial seam by dividing the other seam at any one point where two listed seams cross. The program has tried each of them both ways.
- That isn't always the least number possible. Changing several crossings at once may spare more, and so may listing the lines in another order.
- Where three or more seams cross, the one that you list as running through does so.
- In a larger quilt, the crossings aren't tried both ways.
- At 150 patches it usually takes less than a second.

In a layout, where three or more seams cross, the level one runs through, or else the upright one. Another does only to spare a partial seam.
- A layout that can be taken apart by one straight cut after another never gets a partial seam, whatever its size.
- With up to 150 patches, you can't spare one by running another seam through any one such point. Trying them all usually takes a second or less, but has taken eight for a very irregular quilt near that size.
- A larger layout that needs some partial seams may get more than it needs.

## Strips and blocks
A unit is called a strip if each of its seams has one patch on each side, and no patch in it is sewn to more than two others. The last unit is the quilt top, and any other is a block. The list can't show whether a patch's two neighbors are on opposite edges, so a strip may turn a corner.

Each unit gets the next letter. If one of your patches is called "B", "block B" or "strip B", the letter B is skipped.

## What's proved, and what's tested
The plan is the list of steps that the order and the pages are made from. A unit is a patch, or patches that have been sewn together. The proofs have three limits:
- They begin with the seams as they were read. Reading your list, turning a layout into seams, and getting a plan at all are only tested.
- They take as given where one seam runs into another, and where a crossed seam is divided. Finding those places is only tested, and with `--per-sitting` the seams' ends are looked for afresh. **So it isn't proved that you never have to unpick.**
- They stop before the plan is put into words or drawn. The wording, the map, the SVG and the numbers printed on the pages are only tested.

These are proved of every plan, with or without `--per-sitting`. Most are stated in src/rules.stet.
- The plan has just the seams that were read. The parts of a divided seam add up to it, patch for patch on both sides, and no two seams have the same number.
- Every seam is completed exactly once. It's either sewn whole, or started once and finished once, in a later sitting.
- Each step's new unit holds just the patches of the units that it joined, and each patch is in the quilt top exactly once.
- A seam is completed only when it's ready: each of its sides is in one unit, and every end that's taken to run into it has been sewn.
- A partial seam is started only in a sitting that begins with no seam ready. Before the first START, you've run out of seams that join two whole sides, even if the ends were found wrongly.
- No two steps of a sitting pick up the same unit.
- No two units share a letter.
- No strip or block is called what a patch is called, and no unit's letter is a patch's name. How names are compared is only tested.

These are proved of `--per-sitting`. Reading N from the command line, and where a long sitting is split, are only tested.
- No sitting of the plan has more than N steps.
- You sew the same seams as without the limit. A seam is partial only if it was partial without the limit, and it's started at the same end.
- If no sitting was too long, the plan doesn't change.
- When a sitting is split, the program checks that the new plan finishes the quilt. If it didn't, the program would stop with an error and give no order.

These are proved of the searches for fewer partial seams. Finding the crossings, changing one, and running the searches on every quilt of up to 150 patches are only tested.
- Where two seams cross, the search goes on until no change at any one crossing spares a partial seam. It keeps a change only if that spares one.
- Where three or more cross in a layout, the search goes on until no change at any one such point is judged better. The judging, which counts the partial seams, is only tested.

These are proved of the cards on the pages of branches. The names on the patches' cards, and the "to page" notes, are only tested.
- Every strip and block, and the quilt top, has a card with its letter. Its branches come from just the pieces that were joined.
- A unit that's continued on another page keeps its letter, and its "from page" note names the page where it's made.
- The card for a start or a finish says START or FINISH.

And these are proved of refusing and saving:
- A list or a layout that's refused gets no order, list or pages.
- A layout's numbered names are checked on every run, and it's refused if two patches would get the same one.
- A file is replaced or removed only after it has been recognized as a page from this program, which may be another quilt's. Noticing a file and recognizing a page are only tested, and another program could change a file after it's been looked at.
- If the program reports that another file is in the way, it has saved and removed nothing.

The rest is only tested. Plans for generated quilts of rectangles, triangles and other patches with seams at many slants are sewn in a model that has real coordinates. So are quilts of up to 26 sashed blocks, of kinds whose seams are hard to place.
- In that model you never have to unpick, and no partial seam is started while a whole seam is ready. If a list fits together in two ways, a seam waits for the ends of both. The test accepts such a wait only if it can draw the second quilt, though that may bend a divided seam where it was divided.
- Each of those quilts gets a plan, and so does a list of 20 by 20 such blocks. The search for where the seams meet gives up in the end, so that a list with a mistake is refused promptly. Its limit is for each point, and not for the whole quilt, and no correct list is known to reach it.
- Once that search is done, the ends that a second quilt would bring to each point are found with no limit. The search for a reason to rule that quilt out does have one, and the seam then waits.
- It gets a partial seam only if it can't be taken apart by one listed seam after another, or by their stretches between crossings.
- With up to 150 patches, it gets no fewer if the other seam is divided at any one crossing. The test finds the crossings by their coordinates.
- A list is refused if it lacks a seam between its patches, sews two patches together twice, or puts a patch between two that have a seam to themselves. Many other slips are noticed too, but one that describes some other quilt gets that quilt's plan, so check your list. The check on the order of a side has a limit, and may not reach the last seams of a very large quilt.
- A layout's list sews two patches together just where they share an edge, and its order is that list's. Rows are refused as set-in just if they are. The tests draw the seams first, and read the rows off them.
- Rows with tabs or semicolons in place of their commas are refused.
- Columns of up to 24 sashed blocks each get an order within eight seconds. Up to 150 patches, they get just the partial seams that their blocks get alone.
- A layout gets a partial seam only if it can't be cut apart, and an unusual seam runs through a point only if a more usual one would give more partial seams.
- The map has every patch, name, seam and partial seam in its place, and no tag covers a name. The tests read that back from the SVG.
- With `--per-sitting`, the plans are sewn in that model too. Sittings are split as described above, with no gaps in their numbers, and none is filled up from the next. The order, the branches and the steps show the same sittings. The tests read that back from the text and the SVG.
- Only a chain of patches is called a strip.
- The written order has each seam once, and a letter means the same patches there as on every page. The tests read that back from the text and the SVG.
- Partial seams are marked in the order, the branches and the steps, and stand out in black and white. Boxes stay on their page and clear of each other.
- Reading the list, the wording, and saving the pages, with lists of up to 10,000 patches and layouts of 100 by 100 squares.
- Text gets the room that it takes, and Latin, Greek and Cyrillic letters are fitted about as closely as English ones. slow/letters.py measures a card of each letter in Chromium, with Liberation Sans and DejaVu Sans. A letter that Arial lacks may be wider in another computer's fonts, and other scripts are fitted loosely.
- A full stop or comma stays with the word before it, and a word that's too long for a line is broken after a hyphen, if it has one.
- Each page prints on one sheet, at its full size. That's measured in Chromium alone, by slow/print.py.
