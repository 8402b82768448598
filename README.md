# Quilt Piecing Order

List a quilt's seams, and this tells you which patches to join first. It groups the seams into sittings, notices pinwheels that need a seam started early and finished later, and draws large-print pages on which your patches merge into strips, blocks and the quilt top.

## Running it
Build it with `stet build`, which writes tmp/main. Then:

    tmp/main examples/pinwheel.txt                            # prints the order
    tmp/main examples/memory-quilt.txt --pages tmp/pages      # also saves the pages

With no file, it reads standard input. The pages are page-001.svg, page-002.svg and so on: first the branches, and then the steps to tick off. Open them in a browser, and print them on Letter paper, sideways. Nothing on them is smaller than 18 points.

It exits with 1 for a mistake in the list, 2 if the command line is wrong or the list can't be read, and 3 if the output can't be saved.

## Listing the seams
Give each patch a name of its own. Write one line for each straight seam, from end to end: the patches along one side, a `|`, and the patches along the other. Separate names with commas, and **list both sides from the same end.** The seams can be in any order.

    +----------+-----------------+
    |          |      apron      |        title: Ada's pinwheel
    | overalls +--------+--------+        apron | gown, tie
    |          |  gown  |        |        overalls | apron, gown
    +----------+--------+  tie   |        overalls, gown | scarf
    |       scarf       |        |        gown, scarf | tie
    +-------------------+--------+

None of those seams can be sewn whole at first, so the order begins:

    Sitting 1
    [ ] START partial seam 1: sew "apron" to "gown", part way, to make block A.
        Line up "apron" with "gown" at the end away from "tie".
        Sew from there, and stop halfway along the shorter patch.

- The title is optional, and a line that begins with `#` is a note.
- Triangles are fine. Leave a patch off a seam that it only touches with its point.
- Two seams may cross, as in a nine-patch, and other seams may end at that point. One of the two is then sewn as shorter seams, such as 3.1 and 3.2. Where three or more cross at one point, as in a star, list one from end to end, and each of the others as two seams that stop there.
- Set-in (Y) seams can't be planned.

## Strips and blocks
A unit is called a strip if each of its seams has one patch on each side, and no patch in it is sewn to more than two others. The last unit is the quilt top, and any other is a block. The list can't show whether a patch's two neighbors are on opposite edges, so a strip may turn a corner.

## What's proved, and what's tested
These are proved of every plan that the program makes:
- Every seam of the plan is completed exactly once. It's either sewn whole, or started once and finished once, in a later sitting.
- A seam is completed only when each of its sides is in one unit, and no unsewn end that was found to run into it is left.
- A partial seam is started only in a sitting that begins with no seam ready in that sense.
- No two steps of a sitting pick up the same unit.

Those proofs take it as given which unit each patch is in, where the seams run into each other, and how crossing seams were divided. Working those out is only tested: plans for generated quilts of rectangles, triangles and other patches with seams at many slants are sewn in a model that has real coordinates, which checks the four rules again. One exception is known, in about one generated quilt of 30,000. If the program can't tell which ends run into a seam, it waits for them all, and may start a partial seam while that one could have been sewn.

These are only tested, too:
- Such a quilt always gets a plan. The search for where its seams meet gives up in the end, so that a list with a mistake is refused promptly, but no correct list has been seen to reach that point.
- It gets a partial seam only if it can't be taken apart by one listed seam after another, or by their stretches between crossings. The number of partial seams isn't promised to be the least possible.
- Only a chain of patches is called a strip.
- A letter means the same patches on every page and in the written order. The tests read that back from the SVG.
- Partial seams are marked, and boxes stay on their page and clear of each other.
- Reading the list, the wording, and saving the pages, with quilts of up to 10,000 patches.
