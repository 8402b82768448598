// The lists and orders that layouts get.
import server/scenarios { CommandResult, read_file, run_command, write_file }
import ../main { with_tool }
import ../samples { pinwheel_layout }

test "--seams prints a layout's list, with its title" with scenarios {
  typed = """
    title: Goose
    layout:
    sky / goose, goose \\ sky
    bib, tie
    """
  expected = """
    title: Goose
    goose | bib, tie
    bib | tie
    sky 1 | goose
    goose | sky 2

    """
  with_tool(() => {
    expect run_command("--seams", input: typed) == CommandResult { stdout: expected }
  })
}

test "a cut needs both spaces, and quotes don't protect a comma" with scenarios {
  typed = "layout:\nc /d, tie # blue\n\"shirt, blue\"\n"
  expected = """
    c /d, tie # blue | "shirt, blue"
    c /d, "shirt | tie # blue, blue"

    """
  with_tool(() => {
    expect run_command("--seams", input: typed) == CommandResult { stdout: expected }
  })
}

test "a tab beside a comma or a cut is just space, and a name may have a semicolon" with scenarios {
  typed = "layout:\n\tapron,\tbib; faded\t\ngown\t/\tlace,\ttie\n"
  expected = "apron, bib; faded | gown, tie\napron, lace | bib; faded, tie\ngown | lace\n"
  with_tool(() => {
    expect run_command("--seams", input: typed) == CommandResult { stdout: expected }
    expect run_command("", input: "red\tapron | tie; old")
      == run_command("", input: "red apron | tie; old")
  })
}

test "the level seam runs through a star" with scenarios {
  typed = """
    layout:
    lace \\ plaid, lace / plaid
    plaid / lace, plaid \\ lace
    """
  expected = """
    lace 1, plaid 2 | plaid 3, lace 4
    plaid 1 | lace 2
    lace 3 | plaid 4
    lace 1 | plaid 1
    lace 2 | plaid 2
    plaid 3 | lace 3
    plaid 4 | lace 4

    """
  with_tool(() => {
    expect run_command("--seams", input: typed) == CommandResult { stdout: expected }
  })
}

test "the upright seam runs through a star if that spares a partial seam" with scenarios {
  typed = """
    layout:
    apron, bib, scarf, scarf
    apron, lace / satin, gown, tie
    plaid / denim, shirt, shirt, tie
    """
  expected = """
    bib, scarf | lace, gown, tie
    apron | plaid
    satin, gown | shirt
    apron, denim | bib, lace, shirt
    bib, satin | scarf, gown
    gown, shirt | tie
    lace | satin
    plaid | denim

    """
  with_tool(() => {
    expect run_command("--seams", input: typed) == CommandResult { stdout: expected }
  })
}

test "a layout gets the order of its list, whatever its patches are called" with scenarios {
  name = each("title: x", "layout:", "\u{feff}sky", "block A", "a #1", "1/2 yard")
  typed = "\u{feff}layout:\n{name}, b \\ c\nd, {name}"
  with_tool(() => {
    order = run_command("", input: typed)
    expect order.exit_code == 0
    expect run_command("", input: run_command("--seams", input: typed).stdout) == order
  })
}

test "a layout gets an order, with its patches numbered" with scenarios {
  typed = """
    # As it lies on the floor
    Layout:
    Denim, red/white, denim

    red/white, DENIM, gown
    """
  expected = """
    My quilt
    6 patches, 5 seams, 3 sittings.
    Where two seams cross, one is sewn as shorter seams, such as 2.1 and 2.2.

    Sitting 1
    [ ] Seam 2.1: sew "Denim 1" to "red/white 1" to make strip A.
    [ ] Seam 2.2: sew "red/white 2" to "Denim 3" to make strip B.

    Sitting 2
    [ ] Seam 3.1: sew strip A to "Denim 2" to make strip C.
        "red/white 1" meets "Denim 2".
    [ ] Seam 3.2: sew strip B to "gown" to make strip D.
        "Denim 3" meets "gown".

    Sitting 3
    [ ] Seam 1: sew strip C to strip D to make the quilt top, E.
        Match "Denim 1" with "red/white 2", and "Denim 2" with "gown".

    """
  with_tool(() => {
    expect run_command("", input: typed) == CommandResult { stdout: expected }
  })
}

test "a layout's pinwheel gets a partial seam, and its pages begin with a map" with scenarios {
  expected = """
    Ada's pinwheel
    5 patches, 4 seams (1 partial), 5 sittings.

    Sitting 1
    [ ] START partial seam 1: sew "apron" to "gown", part way, to make block A.
        Line up "apron" with "gown" at the end away from "tie".
        Sew from there, and stop halfway along the shorter patch.

    Sitting 2
    [ ] Seam 3: sew "overalls" to block A to make block B.
        "overalls" runs from "apron" to "gown".

    Sitting 3
    [ ] Seam 2: sew block B to "scarf" to make block C.
        "scarf" runs from "overalls" to "gown".

    Sitting 4
    [ ] Seam 4: sew block C to "tie" to make block D.
        "tie" runs from "gown" to "scarf".

    Sitting 5
    [ ] FINISH partial seam 1: close it in block D to make the quilt top, E.
        "apron" runs from "gown" to "tie".
        Sew on from where you stopped.

    """
  with_tool(() => {
    write_file("ada.txt", pinwheel_layout)
    expect run_command("ada.txt --pages pages")
      == CommandResult { stdout: expected, stderr: "Saved 4 pages.\n" }
    expect read_file("pages/page-001.svg") is some(map) and map.contains(">Start 1</text>")
  })
}

const runner_layout: Str = embed "../../test/cases/misleading-block-gets-an-order.txt"
const runner_order: Str = embed "../../test/cases/misleading-block-gets-an-order.order"

test "a block of triangles above 16 pinwheels gets an order" with scenarios {
  with_tool(() => {
    expect run_command("", input: runner_layout) == CommandResult { stdout: runner_order }
  })
}
