// These tests run the real main on a simulated machine.
import server/scenarios { CommandResult, read_file, run_command, write_file }

const four_patch: Str = embed "../examples/four-patch.txt"
const pinwheel: Str = embed "../examples/pinwheel.txt"

fn with_tool(scene: fn()) {
  scenarios.run(main, autostart: false, files: [("four-patch", four_patch)], scene)
}

test "prints the order for a file or for standard input" with scenarios {
  expected = """
    Four-patch
    5 patches, 4 seams, 3 sittings.

    Sitting 1
    [ ] Seam 1: sew "apron" to "tie" to make strip A.
    [ ] Seam 2: sew "scarf" to "shirt" to make strip B.

    Sitting 2
    [ ] Seam 3: sew strip A to strip B to make block C.
        Match "apron" with "scarf", and "tie" with "shirt".

    Sitting 3
    [ ] Seam 4: sew block C to "hem" to make the quilt top, D.
        "hem" runs from "scarf" to "shirt".

    """
  with_tool(() => {
    expect run_command("four-patch") == CommandResult { stdout: expected }
    expect run_command("", input: four_patch) == CommandResult { stdout: expected }
    expect run_command("-", input: "\u{feff}{four_patch}") == CommandResult { stdout: expected }
  })
}

test "says where to start and stop a partial seam" with scenarios {
  expected = """
    Ada's pinwheel
    5 patches, 4 seams (1 partial), 5 sittings.

    Sitting 1
    [ ] START partial seam 1: sew "apron" to "gown", part way, to make block A.
        Line up "apron" with "gown" at the end away from "tie".
        Sew from there, and stop halfway along the shorter patch.

    Sitting 2
    [ ] Seam 2: sew "overalls" to block A to make block B.
        "overalls" runs from "apron" to "gown".

    Sitting 3
    [ ] Seam 3: sew block B to "scarf" to make block C.
        "scarf" runs from "overalls" to "gown".

    Sitting 4
    [ ] Seam 4: sew block C to "tie" to make block D.
        "tie" runs from "gown" to "scarf".

    Sitting 5
    [ ] FINISH partial seam 1: close it in block D to make the quilt top, E.
        "apron" runs from "gown" to "tie".
        Sew on from where you stopped.

    """
  with_tool(() => {
    expect run_command("", input: pinwheel) == CommandResult { stdout: expected }

    // It's the same end of the seam if the seam is listed the other way.
    backward = pinwheel.replace("apron | gown, tie", "tie, gown | apron")
    expect run_command("", input: backward).stdout
      .contains("Line up \"gown\" with \"apron\" at the end away from \"tie\".")
  })
}

test "explains the numbers of a seam that was divided" with scenarios {
  with_tool(() => {
    printed = run_command("", input: "a, b | c, d\na, c | b, d").stdout
    expect printed.contains("one is sewn as shorter seams, such as 2.1 and 2.2.\n")
    expect printed.contains("[ ] Seam 2.2: sew \"c\" to \"d\" to make strip F.\n")
  })
}

fn refusal(exit_code: Int, message: Str) -> CommandResult {
  CommandResult { exit_code, stderr: "quilt-order: {message}\n" }
}

test "a list that can't be read or sewn prints only the reason" with scenarios {
  with_tool(() => {
    expect run_command("lost") == refusal(2, "\"lost\": no such file or folder")
    expect run_command("", input: [0xff])
      == refusal(2, "the list has to be saved as plain text, in UTF-8")
    expect run_command("", input: "a |")
      == refusal(1, "line 1: a patch's name is missing beside a comma or the |")
    expect run_command("", input: "a | b\nc | d")
      == refusal(1, "no seams connect \"a\" with \"c\". Is a seam missing, or a name misspelled?")
  })
}

test "saves pages, and still prints the order" with scenarios {
  with_tool(() => {
    expect run_command("four-patch --pages out/ada")
      == CommandResult { stdout: run_command("four-patch").stdout, stderr: "Saved 2 pages.\n" }
    expect read_file("out/ada/page-001.svg") is some(page) and page.contains(">Four-patch</text>")
  })
}

test "a shorter plan leaves no page of a longer one, and keeps other files" with scenarios {
  long_strip = List.filled_by(60, at => "patch {at} | patch {at + 1}").join("\n")
  with_tool(() => {
    expect run_command("--pages out", input: long_strip).exit_code == 0
    expect read_file("out/page-005.svg") is not none
    write_file("out/page-006.svg", "my own drawing")
    write_file("out/page-4.svg", read_file("out/page-004.svg") else "")

    expect run_command("four-patch --pages out").exit_code == 0
    expect read_file("out/page-005.svg") is none
    expect read_file("out/page-006.svg") == "my own drawing"
    expect read_file("out/page-4.svg") is not none
  })
}

test "someone else's file is never replaced" with scenarios {
  with_tool(() => {
    write_file("out/page-001.svg", "my own drawing")
    result = run_command("four-patch --pages out")
    expect result.exit_code == 3
      and result.stderr.contains("page-001.svg is already in that folder")
    expect read_file("out/page-001.svg") == "my own drawing"

    result_in_file = run_command("four-patch --pages four-patch")
    expect result_in_file.exit_code == 3 and result_in_file.stderr.contains("weren't all saved")
    expect read_file("four-patch") == four_patch
  })
}
