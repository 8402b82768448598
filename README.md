# Quilt Piecing Order

This program tells a quilter which patches to join first. You type your quilt as it lies, and it groups the seams into sittings. It notices pinwheels, which need a partial seam: one that's started early and finished later. It can also draw large-print pages, with a map of the quilt, and your patches merging into strips, blocks and the quilt top.

## An example
The file examples/pinwheel-layout.txt describes a quilt of three by three squares. A name that's repeated makes a larger patch.

    title: Ada's pinwheel
    layout:
    overalls, apron, apron
    overalls, gown,  tie
    scarf,    scarf, tie

Build the program, and give it that file:

    stet build
    tmp/main examples/pinwheel-layout.txt

It prints the order of sewing:

    Ada's pinwheel
    5 patches, 4 seams (1 partial), 5 sittings.

    Sitting 1
    [ ] START partial seam 1: sew "apron" to "gown", part way, to make block A.
        Line up "apron" with "gown" at the end away from "tie".
        Sew from there, and stop halfway along the shorter patch.

    Sitting 2
    [ ] Seam 3: sew "overalls" to block A to make block B.
        "overalls" runs from "apron" to "gown".

    Sitting 3
    [ ] Seam 2: sew block B to "scarf" to make block C.
        "scarf" runs from "overalls" to "gown".

    Sitting 4
    [ ] Seam 4: sew block C to "tie" to make block D.
        "tie" runs from "gown" to "scarf".

    Sitting 5
    [ ] FINISH partial seam 1: close it in block D to make the quilt top, E.
        "apron" runs from "gown" to "tie".
        Sew on from where you stopped.

## Running it
The program reads the file that you name, or else standard input. That can be a layout, as above, or a list of seams. There are three options:

    tmp/main examples/layout.txt --pages tmp/pages    # also saves the pages in that folder
    tmp/main examples/layout.txt --per-sitting 10     # gives ten steps at most in a sitting
    tmp/main examples/layout.txt --seams              # prints its list of seams, and no order

It exits with 1 for a mistake in the layout or the list, 2 if the command line is wrong or the file can't be read, and 3 if the output can't be saved. It's a wrong command line to use `--seams` with a list of seams, or with another option.

A layout of 100 by 100 squares usually takes a second or two, and the slowest that were generated took about five. With `--per-sitting 1`, one of 20,000 triangles takes about five seconds longer. A very irregular quilt of nearly 150 patches has taken eight, because it's searched for fewer partial seams.

## Typing a layout
Write `layout:` on a line of its own, and then a line for each row of squares, with commas between them.

    title: Goose                         +-------+-------+
    layout:                              | sky /   \ sky |
    sky / goose, goose \ sky             |   / goose \   |
    bib, tie                             +-------+-------+
                                         |  bib  |  tie  |
                                         +-------+-------+

- The squares are all one size, and every row has as many as the first. Squares and triangles of one name are one patch if they share an edge, but not if they only touch at a point.
- One shirt can give many patches. They're numbered in reading order, so this quilt has "sky 1" and "sky 2".
- A `/` or `\` cuts the square along that diagonal. Name the left triangle first. **A cut needs a space on each side,** so `c /d` is one name, and so is `red/white`.
- The title is optional. It goes before `layout:`, and so does any note, which is a line that begins with `#`.
- Set-in (Y) seams can't be planned, and are refused. So a patch can't have an inward corner, as an L does, and wherever seams meet inside the quilt, one has to run straight through.
- Only commas set the squares apart. If you paste rows from a spreadsheet, a tab between two words of a name is refused, and so is a row with a semicolon and no comma. Any other tab is just space.

In a layout or a list, a name can't have a comma or a `|` in it, and shouldn't begin with `#`. **Quotes don't protect a comma,** so `"shirt, blue"` is two names. **A `#` later in a line doesn't begin a note,** so `tie # blue` is one name.

## Listing the seams
If your quilt doesn't fit on squares, list its seams instead. You can begin from the list that `--seams` prints for a layout, which gets the same order and seam numbers as the layout does.

Give each patch a name of its own. Write one line for each straight seam, from end to end: the patches along one side, a `|`, and the patches along the other. Give the names in order, with commas between them, and **list both sides from the same end.** The seams can be in any order, and a title and notes can go among them. This is the pinwheel again, and examples/memory-quilt.txt is a larger quilt.

    +----------+-----------------+
    |          |      apron      |        title: Ada's pinwheel
    | overalls +--------+--------+        apron | gown, tie
    |          |  gown  |        |        overalls | apron, gown
    +----------+--------+  tie   |        overalls, gown | scarf
    |       scarf       |        |        gown, scarf | tie
    +-------------------+--------+

- Triangles are fine, but set-in seams aren't. Leave a patch off a seam that it only touches with its point.
- Two seams may cross, as in a nine-patch, and other seams may end at that point.
- A star is a point where three or more seams cross. List one of them from end to end, and each of the others as two seams that stop there. Let the same direction run through every star, such as the rows, or you may get partial seams that you don't need.
- For a sawtooth edge, whose points aren't sewn to each other, list a seam for each point: `hem | point 1`, and then `hem | point 2`. As one seam it's refused, since a forgotten seam would look the same.

**Check your list.** Many slips are refused, but one that describes some other quilt gets that quilt's order, and a few others go unnoticed too.

## Reading the order
A unit is a patch, or patches that have been sewn together. Each new one gets the next letter, except that B is skipped if one of your patches is called "B", "block B" or "strip B". A unit is called a strip if each of its seams has one patch on each side, and no patch in it is sewn to more than two others, so a strip may turn a corner. The last unit is the quilt top, and any other is a block.

Where two seams cross, one is sewn as shorter seams, such as 3.1 and 3.2. At a star in a layout, the level seam runs through, or else the upright one. Another does only to spare a partial seam.

A layout that can be taken apart by one straight cut after another gets no partial seam, whatever its size. Nor does a list that comes apart along its listed seams. In any other quilt of up to 150 patches, the program tries each crossing both ways, and each star of a layout every way, until no single change spares one. That isn't always the least number possible, since changing several at once, or listing the seams in another order, may spare more. **A larger quilt isn't searched like that, and may get more partial seams than it needs.**

### Shorter sittings
`--per-sitting N` gives you no more than N steps at a sitting, in the order and on the pages. N is a whole number, 1 or more, and a step is one box to tick: a whole seam, a START or a FINISH.
- A longer sitting keeps its first N steps, and the others follow N at a time. So with a limit of 2, five seams become sittings of 2, 2 and 1. A short sitting isn't filled up from the next, so you can press your seams in between.
- A START that's put off may wait longer, because you're never asked to start a partial seam while a whole one is ready. With two separate pinwheels and a limit of 1, you finish the first before you start the second.
- Sittings are numbered, and letters given out, in the order that the steps are printed. If no sitting is too long, nothing changes.

## The pages
The pages are page-001.svg, page-002.svg and so on. A layout's map comes first, then the branches, and then the steps to tick off. Open them in a browser, and print them on Letter paper, sideways. Nothing on them is smaller than 18 points, as long as you leave the browser's scale and margins as they are.

**`--pages` replaces another quilt's pages in that folder,** without asking, and removes any that are left over. So give each quilt a folder of its own.

Check the map against your quilt before you sew.
- The rows and columns are numbered, and the foot of each page says which ones it shows. A patch that goes on to another page has no line on that side, and is named on both.
- A name that won't fit gets a mark such as #1, and the key follows the map. **The map names just the first page of its key,** so look on the next pages for a mark that isn't there.
- A partial seam is a heavy line. Start it at the dot, beside the tag that says "Start" and its number. On a page that doesn't show that end, the tag says "No." and its number.

## What's proved, and what's only tested
`stet prove` checks the proofs, and `stet test --scripts` runs the tests. The proofs are about the plan, which is the list of steps that the order and the pages are made from. They begin with the seams as they were read, and stop before the plan is put into words or SVG. They take as given where one seam runs into another, and where a crossed seam is divided. **So it isn't proved that you never have to unpick,** or that a correct quilt gets a plan at all.

These things are proved, with or without `--per-sitting`. src/rules.stet states the main ones.
- **Every seam is completed exactly once.** The plan has just the seams that were read, though some may be in numbered parts. Each is sewn whole, or started once and finished once in a later sitting, and each patch is in the quilt top exactly once.
- **Nothing is sewn too soon.** A seam is completed only when it's ready: each side is in one unit, and every end that's taken to run into it has been sewn. A partial seam is started only in a sitting that begins with no seam ready, and the first one comes after every seam with whole sides, even if the ends were found wrongly. No two steps of a sitting pick up the same unit.
- **A letter means one unit.** No two units share one, none is a patch's name, and no strip or block is called what a patch is. In the branches, each lettered unit has a card that comes from just the pieces that were joined, and a partial seam's cards say START and FINISH. A unit that's continued keeps its letter, and names the page where it's made. How names are compared is only tested.
- **A limit is kept.** No sitting has more than N steps, the seams are the same, and none is partial that wasn't. If no sitting was too long, the plan doesn't change. That a split plan finishes the quilt is checked on every run, and reading N and choosing where to split are only tested.
- **The search for fewer partial seams doesn't stop early.** It goes on until no change at any one crossing spares one, or at any one star is judged better. Finding and changing those points, judging a star, and running the search on every quilt of up to 150 patches are only tested.
- **A refusal does no harm.** A list or a layout that's refused gets no order, list or pages, and a layout is checked on every run for two patches with one name. A file is replaced or removed only after it has been recognized as a page from this program, and nothing is if another file is reported to be in the way. Noticing and recognizing a file are only tested, and another program could change one after it's been looked at.

Everything else is only tested.
- **Sewing.** Plans for generated quilts, with seams at many slants or up to 26 sashed blocks, are sewn in a model that has real coordinates. Each gets a plan, with no unpicking, no early START, no partial seam where straight cuts would do, and up to 150 patches, none that one change would spare. If a list fits together in two ways, a seam waits for the ends of both, and the test has to be able to draw the second quilt, though that may bend a divided seam.
- **Reading and refusing.** Generated layouts get just the seams that they were drawn with, and are refused as set-in just if they are. A generated list is refused if it lacks a seam between its patches, sews two patches together twice, or puts a patch between two that have a seam to themselves.
- **Searches that have limits.** The search for where seams meet gives up in the end, so that a slip is refused promptly, but no correct list is known to reach its limit. If the search for a reason to rule out a second quilt gives up, the seam waits. The check on the order of a side may not reach the last seams of a very large quilt.
- **The order and the pages.** The tests read the text and the SVG back, and check the seams, letters, sittings, map and line breaks. They also run lists of up to 10,000 patches and layouts of 100 by 100 squares, and hold columns of up to 24 blocks to a wait of eight seconds.
- **Print.** slow/print.py and slow/letters.py, which are run by hand, measure in Chromium alone that a page prints on one sheet at full size, and that letters fit their cards. A letter that Arial lacks may be wider in another computer's fonts, and scripts other than Latin, Greek and Cyrillic are fitted loosely.
