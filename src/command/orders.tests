// The whole orders for lists in which no seams cross.
import server/scenarios { CommandResult, run_command }
import ../main { with_tool }

const pinwheel: Str = embed "../../examples/pinwheel.txt"

test "a square in a square is a block" with scenarios {
  list = """
    gown | tie
    gown | apron
    gown | scarf
    gown | shirt
    tie, scarf | flannel
    """
  expected = """
    My quilt
    6 patches, 5 seams, 5 sittings.

    Sitting 1
    [ ] Seam 1: sew "gown" to "tie" to make strip A.

    Sitting 2
    [ ] Seam 2: sew strip A to "apron" to make strip B.
        "gown" meets "apron".

    Sitting 3
    [ ] Seam 3: sew strip B to "scarf" to make block C.
        "gown" meets "scarf".

    Sitting 4
    [ ] Seam 4: sew block C to "shirt" to make block D.
        "gown" meets "shirt".

    Sitting 5
    [ ] Seam 5: sew block D to "flannel" to make the quilt top, E.
        "flannel" runs from "tie" to "scarf".

    """
  with_tool(() => {
    expect run_command("", input: list) == CommandResult { stdout: expected }
  })
}

test "says where to start and stop a partial seam" with scenarios {
  expected = """
    Ada's pinwheel
    5 patches, 4 seams (1 partial), 5 sittings.

    Sitting 1
    [ ] START partial seam 1: sew "apron" to "gown", part way, to make block A.
        Line up "apron" with "gown" at the end away from "tie".
        Sew from there, and stop halfway along the shorter patch.

    Sitting 2
    [ ] Seam 2: sew "overalls" to block A to make block B.
        "overalls" runs from "apron" to "gown".

    Sitting 3
    [ ] Seam 3: sew block B to "scarf" to make block C.
        "scarf" runs from "overalls" to "gown".

    Sitting 4
    [ ] Seam 4: sew block C to "tie" to make block D.
        "tie" runs from "gown" to "scarf".

    Sitting 5
    [ ] FINISH partial seam 1: close it in block D to make the quilt top, E.
        "apron" runs from "gown" to "tie".
        Sew on from where you stopped.

    """
  with_tool(() => {
    expect run_command("", input: pinwheel) == CommandResult { stdout: expected }

    // It's the same end of the seam if the seam is listed the other way.
    backward = pinwheel.replace("apron | gown, tie", "tie, gown | apron")
    expect run_command("", input: backward).stdout
      .contains("Line up \"gown\" with \"apron\" at the end away from \"tie\".")
  })
}

const hem_list: Str = embed "../../test/cases/hem-waits-for-its-points.txt"
const hem_order: Str = embed "../../test/cases/hem-waits-for-its-points.order"

test "a hem waits for the points that stop on it, beside 14 pinwheels" with scenarios {
  with_tool(() => {
    expect run_command("", input: hem_list) == CommandResult { stdout: hem_order }
    paced = run_command("--per-sitting {each(1, 10)}", input: hem_list).stdout
    expect paced.cut_text("[ ] Seam 4: ").1?.contains("[ ]") == false
  })
}
