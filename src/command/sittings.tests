// The orders and pages that --per-sitting gives.
import server/scenarios { CommandResult, read_file, run_command, write_file }
import ../main { with_tool }

test "--per-sitting splits a list's long sittings" with scenarios {
  typed = """
    apron | tie
    scarf | shirt
    apron, tie | scarf, shirt
    """
  expected = """
    My quilt
    4 patches, 3 seams, 3 sittings.

    Sitting 1
    [ ] Seam 1: sew "apron" to "tie" to make strip A.

    Sitting 2
    [ ] Seam 2: sew "scarf" to "shirt" to make strip B.

    Sitting 3
    [ ] Seam 3: sew strip A to strip B to make the quilt top, C.
        Match "apron" with "scarf", and "tie" with "shirt".

    """
  with_tool(() => {
    expect run_command("--per-sitting 1", input: typed) == CommandResult { stdout: expected }
  })
}

test "--per-sitting splits a layout's long sittings" with scenarios {
  typed = """
    title: Nine-patch
    layout:
    apron, bib, denim
    gown, lace, plaid
    satin, scarf, tie
    """
  expected = """
    Nine-patch
    9 patches, 8 seams, 6 sittings.
    Where two seams cross, one is sewn as shorter seams, such as 3.1 and 3.2.

    Sitting 1
    [ ] Seam 3.1: sew "apron" to "bib" to make strip A.
    [ ] Seam 3.2: sew "gown" to "lace" to make strip B.

    Sitting 2
    [ ] Seam 3.3: sew "satin" to "scarf" to make strip C.

    Sitting 3
    [ ] Seam 4.1: sew strip A to "denim" to make strip D.
        "bib" meets "denim".
    [ ] Seam 4.2: sew strip B to "plaid" to make strip E.
        "lace" meets "plaid".

    Sitting 4
    [ ] Seam 4.3: sew strip C to "tie" to make strip F.
        "scarf" meets "tie".

    Sitting 5
    [ ] Seam 1: sew strip D to strip E to make block G.
        Match "apron" with "gown", and "denim" with "plaid".

    Sitting 6
    [ ] Seam 2: sew block G to strip F to make the quilt top, H.
        Match "gown" with "satin", and "plaid" with "tie".

    """
  with_tool(() => {
    expect run_command("--per-sitting 2", input: typed) == CommandResult { stdout: expected }
  })
}

test "five seams become sittings of 2, 2 and 1, and the last isn't filled up" with scenarios {
  typed = """
    layout:
    apron, bib
    denim, gown
    lace, plaid
    satin, scarf
    shirt, tie
    """
  expected = """
    My quilt
    10 patches, 9 seams, 6 sittings.
    Where two seams cross, one is sewn as shorter seams, such as 5.1 and 5.2.

    Sitting 1
    [ ] Seam 5.1: sew "apron" to "bib" to make strip A.
    [ ] Seam 5.2: sew "denim" to "gown" to make strip B.

    Sitting 2
    [ ] Seam 5.3: sew "lace" to "plaid" to make strip C.
    [ ] Seam 5.4: sew "satin" to "scarf" to make strip D.

    Sitting 3
    [ ] Seam 5.5: sew "shirt" to "tie" to make strip E.

    Sitting 4
    [ ] Seam 1: sew strip A to strip B to make block F.
        Match "apron" with "denim", and "bib" with "gown".
    [ ] Seam 3: sew strip C to strip D to make block G.
        Match "lace" with "satin", and "plaid" with "scarf".

    Sitting 5
    [ ] Seam 2: sew block F to block G to make block H.
        Match "denim" with "lace", and "gown" with "plaid".

    Sitting 6
    [ ] Seam 4: sew block H to strip E to make the quilt top, J.
        Match "satin" with "shirt", and "scarf" with "tie".

    """
  with_tool(() => {
    expect run_command("--per-sitting 2", input: typed) == CommandResult { stdout: expected }
  })
}

test "a quilt of 10 by 12 squares takes 17 sittings of ten steps at most" with scenarios {
  typed =
    "layout:\n" + List.filled_by(12, y => List.filled_by(10, x => "p{x}-{y}").join(", ")).join("\n")
  with_tool(() => {
    order = run_command("--per-sitting 10", input: typed).stdout
    expect order.contains("120 patches, 119 seams, 17 sittings.")
    expect order.split_text("\nSitting ").list()[1..].map(sitting => sitting.count("[ ]"))
      == [10, 10, 10, 10, 10, 10, 10, 10, 4, 10, 2, 10, 2, 6, 3, 1, 1]
  })
}

test "a START and a FINISH are a step each, and the pages have the same sittings" with scenarios {
  typed = """
    title: Ada's pinwheel
    layout:
    overalls, apron, apron, bib
    overalls, lace / gown, tie, denim
    scarf, scarf, tie, plaid
    """
  expected = """
    Ada's pinwheel
    9 patches, 8 seams (1 partial), 9 sittings.
    Where two seams cross, one is sewn as shorter seams, such as 1.1 and 1.2.

    Sitting 1
    [ ] Seam 1.2: sew "bib" to "denim" to make strip A.

    Sitting 2
    [ ] Seam 7: sew "lace" to "gown" to make strip B.

    Sitting 3
    [ ] Seam 3: sew strip A to "plaid" to make strip C.
        "denim" meets "plaid".

    Sitting 4
    [ ] START partial seam 1.1: sew "apron" to strip B, part way, to make block D.
        Line up "apron" with "lace" at the end away from "tie".
        Sew from there, and stop halfway along the shorter patch.

    Sitting 5
    [ ] Seam 4: sew "overalls" to block D to make block E.
        "overalls" runs from "apron" to "lace".

    Sitting 6
    [ ] Seam 2: sew block E to "scarf" to make block F.
        "scarf" runs from "overalls" to "gown".

    Sitting 7
    [ ] Seam 5: sew block F to "tie" to make block G.
        "tie" runs from "gown" to "scarf".

    Sitting 8
    [ ] FINISH partial seam 1.1: close it in block G to make block H.
        "apron" runs from "lace" to "tie".
        Sew on from where you stopped.

    Sitting 9
    [ ] Seam 6: sew block H to strip C to make the quilt top, J.
        Match "apron" with "bib", and "tie" with "plaid".

    """
  with_tool(() => {
    write_file("ada.txt", typed)
    result = run_command("ada.txt --per-sitting 1 --pages pages")
    expect result.exit_code == 0 and result.stdout == expected
    svgs = List.filled_by(9, at => read_file("pages/page-00{at + 1}.svg") else "").join("")
    expect svgs.count(">Sitting 9</text>") == 2
  })
}

test "with a limit of 1, one pinwheel is finished before the next is started" with scenarios {
  list = """
    apron | gown, tie
    overalls | apron, gown
    overalls, gown | scarf
    gown, scarf | tie
    bib | lace, plaid
    denim | bib, lace
    denim, lace | satin
    lace, satin | plaid
    apron, tie | denim, satin
    """
  expected = """
    My quilt
    10 patches, 9 seams (2 partial), 11 sittings.

    Sitting 1
    [ ] START partial seam 1: sew "apron" to "gown", part way, to make block A.
        Line up "apron" with "gown" at the end away from "tie".
        Sew from there, and stop halfway along the shorter patch.

    Sitting 2
    [ ] Seam 2: sew "overalls" to block A to make block B.
        "overalls" runs from "apron" to "gown".

    Sitting 3
    [ ] Seam 3: sew block B to "scarf" to make block C.
        "scarf" runs from "overalls" to "gown".

    Sitting 4
    [ ] Seam 4: sew block C to "tie" to make block D.
        "tie" runs from "gown" to "scarf".

    Sitting 5
    [ ] FINISH partial seam 1: close it in block D to make block E.
        "apron" runs from "gown" to "tie".
        Sew on from where you stopped.

    Sitting 6
    [ ] START partial seam 5: sew "bib" to "lace", part way, to make block F.
        Line up "bib" with "lace" at the end away from "plaid".
        Sew from there, and stop halfway along the shorter patch.

    Sitting 7
    [ ] Seam 6: sew "denim" to block F to make block G.
        "denim" runs from "bib" to "lace".

    Sitting 8
    [ ] Seam 7: sew block G to "satin" to make block H.
        "satin" runs from "denim" to "lace".

    Sitting 9
    [ ] Seam 8: sew block H to "plaid" to make block J.
        "plaid" runs from "lace" to "satin".

    Sitting 10
    [ ] FINISH partial seam 5: close it in block J to make block K.
        "bib" runs from "lace" to "plaid".
        Sew on from where you stopped.

    Sitting 11
    [ ] Seam 9: sew block E to block K to make the quilt top, L.
        Match "apron" with "denim", and "tie" with "satin".

    """
  with_tool(() => {
    expect run_command("--per-sitting 1", input: list) == CommandResult { stdout: expected }
  })
}

test "a limit that no sitting is over changes nothing" with scenarios {
  typed = """
    apron | tie
    scarf | shirt
    apron, tie | scarf, shirt
    """
  expected = """
    My quilt
    4 patches, 3 seams, 2 sittings.

    Sitting 1
    [ ] Seam 1: sew "apron" to "tie" to make strip A.
    [ ] Seam 2: sew "scarf" to "shirt" to make strip B.

    Sitting 2
    [ ] Seam 3: sew strip A to strip B to make the quilt top, C.
        Match "apron" with "scarf", and "tie" with "shirt".

    """
  limit = each("2", "03", "99999999999999999999")
  with_tool(() => {
    expect run_command("--per-sitting {limit}", input: typed) == CommandResult { stdout: expected }
    expect run_command("--per-sitting {limit} --pages limited", input: typed)
      == run_command("--pages usual", input: typed)
    for name in ["page-001.svg", "page-002.svg"] {
      expect read_file("limited/{name}") is some(page) and read_file("usual/{name}") == page
    }
  })
}
