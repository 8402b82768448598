// The whole orders for lists in which seams cross.
import server/scenarios { CommandResult, run_command }
import ../main { with_tool }
import ../samples { slanted }

test "explains the numbers of a seam that was divided" with scenarios {
  with_tool(() => {
    printed = run_command("", input: "a, b | c, d\na, c | b, d").stdout
    expect printed.contains("one is sewn as shorter seams, such as 2.1 and 2.2.\n")
    expect printed.contains("[ ] Seam 2.2: sew \"c\" to \"d\" to make strip F.\n")
  })
}

test "a slanting seam may end where two seams cross" with scenarios {
  expected = """
    My quilt
    6 patches, 5 seams, 4 sittings.
    Where two seams cross, one is sewn as shorter seams, such as 2.1 and 2.2.

    Sitting 1
    [ ] Seam 2.1: sew "gown" to "scarf" to make strip A.
    [ ] Seam 2.2: sew "bib" to "shirt" to make strip B.

    Sitting 2
    [ ] Seam 3: sew strip B to "tie" to make block C.
        "tie" runs from "bib" to "shirt".

    Sitting 3
    [ ] Seam 4: sew "apron" to block C to make block D.
        "apron" runs from "bib" to "tie".

    Sitting 4
    [ ] Seam 1: sew strip A to block D to make the quilt top, E.
        Match "gown" with "apron", and "scarf" with "shirt".

    """
  with_tool(() => {
    expect run_command("", input: slanted) == CommandResult { stdout: expected }
  })
}

test "the same quilt, with the other seam listed first" with scenarios {
  list = """
    gown, bib | scarf, shirt
    apron | bib, tie
    bib, shirt | tie
    gown, scarf | apron, shirt
    """
  expected = """
    My quilt
    6 patches, 5 seams, 4 sittings.
    Where two seams cross, one is sewn as shorter seams, such as 1.1 and 1.2.

    Sitting 1
    [ ] Seam 1.1: sew "gown" to "scarf" to make strip A.
    [ ] Seam 1.2: sew "bib" to "shirt" to make strip B.

    Sitting 2
    [ ] Seam 3: sew strip B to "tie" to make block C.
        "tie" runs from "bib" to "shirt".

    Sitting 3
    [ ] Seam 2: sew "apron" to block C to make block D.
        "apron" runs from "bib" to "tie".

    Sitting 4
    [ ] Seam 4: sew strip A to block D to make the quilt top, E.
        Match "gown" with "apron", and "scarf" with "shirt".

    """
  with_tool(() => {
    expect run_command("", input: list) == CommandResult { stdout: expected }
  })
}

test "four shaded four-patch blocks get a plan" with scenarios {
  list = """
    z1, z2 | c3, a3, z4
    z1, a3, b3 | a2, c2, b4, a4
    a1 | b1
    a1 | c1
    c1, b1 | z1
    a2 | b2
    a2 | c2
    c2, b2 | z2
    a3, b4 | b3, a4
    c3 | a3
    c3, b3 | z3
    a4 | c4
    z4 | b4, c4
    """
  expected = """
    My quilt
    16 patches, 15 seams, 7 sittings.
    Where two seams cross, one is sewn as shorter seams, such as 2.1 and 2.2.

    Sitting 1
    [ ] Seam 3: sew "a1" to "b1" to make strip A.
    [ ] Seam 6: sew "a2" to "b2" to make strip B.
    [ ] Seam 9.1: sew "a3" to "b3" to make strip C.
    [ ] Seam 9.2: sew "b4" to "a4" to make strip D.

    Sitting 2
    [ ] Seam 2.2: sew strip C to strip D to make block E.
        Match "a3" with "b4", and "b3" with "a4".
    [ ] Seam 4: sew strip A to "c1" to make strip F.
        "a1" meets "c1".
    [ ] Seam 7: sew strip B to "c2" to make strip G.
        "a2" meets "c2".

    Sitting 3
    [ ] Seam 2.1: sew "z1" to strip G to make block H.
        "z1" runs from "a2" to "c2".
    [ ] Seam 10: sew "c3" to block E to make block J.
        "c3" meets "a3".

    Sitting 4
    [ ] Seam 5: sew strip F to block H to make block K.
        "z1" runs from "c1" to "b1".
    [ ] Seam 11: sew block J to "z3" to make block L.
        "z3" runs from "c3" to "b3".

    Sitting 5
    [ ] Seam 8: sew block K to "z2" to make block M.
        "z2" runs from "c2" to "b2".
    [ ] Seam 12: sew block L to "c4" to make block N.
        "a4" meets "c4".

    Sitting 6
    [ ] Seam 13: sew "z4" to block N to make block P.
        "z4" runs from "b4" to "c4".

    Sitting 7
    [ ] Seam 1: sew block M to block P to make the quilt top, Q.
        Match "z1" with "c3", and "z2" with "z4".

    """
  with_tool(() => {
    expect run_command("", input: list) == CommandResult { stdout: expected }
  })
}

test "a seam that runs right across spares a partial seam among triangles" with scenarios {
  list = """
    flannel, scarf | bib, tie
    bib, flannel | gown, scarf, satin
    gown | tie
    tie, scarf | apron
    apron | denim
    satin, lace | denim, plaid
    denim, satin | plaid, lace
    """
  expected = """
    My quilt
    10 patches, 9 seams, 5 sittings.
    Where two seams cross, one is sewn as shorter seams, such as 1.1 and 1.2.

    Sitting 1
    [ ] Seam 1.1: sew "flannel" to "bib" to make strip A.
    [ ] Seam 1.2: sew "scarf" to "tie" to make strip B.
    [ ] Seam 5: sew "apron" to "denim" to make strip C.
    [ ] Seam 7.2: sew "satin" to "lace" to make strip D.

    Sitting 2
    [ ] Seam 3: sew "gown" to strip B to make strip E.
        "gown" meets "tie".
    [ ] Seam 7.1: sew strip C to "plaid" to make strip F.
        "denim" meets "plaid".

    Sitting 3
    [ ] Seam 4: sew strip E to strip F to make block G.
        "apron" runs from "tie" to "scarf".

    Sitting 4
    [ ] Seam 6: sew strip D to block G to make block H.
        Match "satin" with "denim", and "lace" with "plaid".

    Sitting 5
    [ ] Seam 2: sew strip A to block H to make the quilt top, J.
        Match "bib" with "gown", and "flannel" with "satin".

    """
  with_tool(() => {
    expect run_command("", input: list) == CommandResult { stdout: expected }
  })
}

test "the other seam is divided at a crossing, if that spares a partial seam" with scenarios {
  list = """
    apron, bib | gown, tie
    gown | shirt, lace
    lace, tie, denim | scarf
    shirt | lace, scarf
    apron, gown, lace | bib, tie
    bib, tie | denim
    """
  expected = """
    My quilt
    8 patches, 7 seams (1 partial), 7 sittings.
    Where two seams cross, one is sewn as shorter seams, such as 1.1 and 1.2.

    Sitting 1
    [ ] Seam 1.1: sew "apron" to "gown" to make strip A.
    [ ] Seam 1.2: sew "bib" to "tie" to make strip B.

    Sitting 2
    [ ] Seam 6: sew strip B to "denim" to make block C.
        "denim" runs from "bib" to "tie".

    Sitting 3
    [ ] START partial seam 2: sew strip A to "lace", part way, to make block D.
        Line up "gown" with "lace" at the end away from "shirt".
        Sew from there, and stop halfway along the shorter patch.

    Sitting 4
    [ ] Seam 5: sew block D to block C to make block E.
        Match "apron" with "bib", and "lace" with "tie".

    Sitting 5
    [ ] Seam 3: sew block E to "scarf" to make block F.
        "scarf" runs from "lace" to "denim".

    Sitting 6
    [ ] Seam 4: sew "shirt" to block F to make block G.
        "shirt" runs from "lace" to "scarf".

    Sitting 7
    [ ] FINISH partial seam 2: close it in block G to make the quilt top, H.
        "gown" runs from "shirt" to "lace".
        Sew on from where you stopped.

    """
  with_tool(() => {
    expect run_command("", input: list) == CommandResult { stdout: expected }
  })
}

test "the same quilt, with its lines in the opposite order" with scenarios {
  list = """
    bib, tie | denim
    apron, gown, lace | bib, tie
    shirt | lace, scarf
    lace, tie, denim | scarf
    gown | shirt, lace
    apron, bib | gown, tie
    """
  expected = """
    My quilt
    8 patches, 7 seams (1 partial), 7 sittings.
    Where two seams cross, one is sewn as shorter seams, such as 6.1 and 6.2.

    Sitting 1
    [ ] Seam 6.1: sew "apron" to "gown" to make strip A.
    [ ] Seam 6.2: sew "bib" to "tie" to make strip B.

    Sitting 2
    [ ] Seam 1: sew strip B to "denim" to make block C.
        "denim" runs from "bib" to "tie".

    Sitting 3
    [ ] START partial seam 2: sew "lace" to block C, part way, to make block D.
        Line up "lace" with "tie" at the end away from "gown".
        Sew from there, and stop halfway along the shorter patch.

    Sitting 4
    [ ] Seam 4: sew block D to "scarf" to make block E.
        "scarf" runs from "lace" to "denim".

    Sitting 5
    [ ] Seam 3: sew "shirt" to block E to make block F.
        "shirt" runs from "lace" to "scarf".

    Sitting 6
    [ ] Seam 5: sew strip A to block F to make block G.
        "gown" runs from "shirt" to "lace".

    Sitting 7
    [ ] FINISH partial seam 2: close it in block G to make the quilt top, H.
        Match "apron" with "bib", and "lace" with "tie".
        Sew on from where you stopped.

    """
  with_tool(() => {
    expect run_command("", input: list) == CommandResult { stdout: expected }
  })
}

test "dividing the other seam at one crossing may spare two partial seams" with scenarios {
  list = """
    apron | denim, bib, lace
    bib, lace, shirt | gown, plaid
    plaid | satin, tie
    denim, gown, satin | scarf
    denim | bib, gown
    bib | lace
    apron, lace, gown | shirt, plaid, satin
    satin, scarf | tie
    """
  expected = """
    My quilt
    10 patches, 9 seams (1 partial), 9 sittings.
    Where two seams cross, one is sewn as shorter seams, such as 2.1 and 2.2.

    Sitting 1
    [ ] Seam 2.2: sew "shirt" to "plaid" to make strip A.
    [ ] Seam 6: sew "bib" to "lace" to make strip B.

    Sitting 2
    [ ] Seam 2.1: sew strip B to "gown" to make block C.
        "gown" runs from "bib" to "lace".

    Sitting 3
    [ ] Seam 5: sew "denim" to block C to make block D.
        "denim" runs from "bib" to "gown".

    Sitting 4
    [ ] Seam 1: sew "apron" to block D to make block E.
        "apron" runs from "denim" to "lace".

    Sitting 5
    [ ] START partial seam 3: sew strip A to "satin", part way, to make block F.
        Line up "plaid" with "satin" at the end away from "tie".
        Sew from there, and stop halfway along the shorter patch.

    Sitting 6
    [ ] Seam 7: sew block E to block F to make block G.
        Match "apron" with "shirt", and "gown" with "satin".

    Sitting 7
    [ ] Seam 4: sew block G to "scarf" to make block H.
        "scarf" runs from "denim" to "satin".

    Sitting 8
    [ ] Seam 8: sew block H to "tie" to make block J.
        "tie" runs from "satin" to "scarf".

    Sitting 9
    [ ] FINISH partial seam 3: close it in block J to make the quilt top, K.
        "plaid" runs from "satin" to "tie".
        Sew on from where you stopped.

    """
  with_tool(() => {
    expect run_command("", input: list) == CommandResult { stdout: expected }
  })
}
