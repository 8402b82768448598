// How the names that were typed come out in the order, and the letters that they rule out.
import server/scenarios { CommandResult, run_command }
import ../main { refusal, with_tool }

test "a word processor's list may have a # in a name, and its title last" with scenarios {
  list =
    "\u{feff}Tom's  shirt | tie # blue\r\n# a note\r\ntom’s\tSHIRT | hem\r\nTitle: Sunday best\r\n"
  expected = """
    Sunday best
    3 patches, 2 seams, 2 sittings.

    Sitting 1
    [ ] Seam 1: sew "Tom's shirt" to "tie # blue" to make strip A.

    Sitting 2
    [ ] Seam 2: sew strip A to "hem" to make the quilt top, B.
        "Tom's shirt" meets "hem".

    """
  with_tool(() => {
    expect run_command("", input: list) == CommandResult { stdout: expected }
  })
}

test "a character that can't be seen doesn't make a correct list wrong" with scenarios {
  list = "apron | tie\nscarf | shirt\napron\u{200b}, t\u{2060}ie | \u{feff}scarf, sh\u{ad}irt\n"
  expected = """
    My quilt
    4 patches, 3 seams, 2 sittings.

    Sitting 1
    [ ] Seam 1: sew "apron" to "tie" to make strip A.
    [ ] Seam 2: sew "scarf" to "shirt" to make strip B.

    Sitting 2
    [ ] Seam 3: sew strip A to strip B to make the quilt top, C.
        Match "apron" with "scarf", and "tie" with "shirt".

    """
  with_tool(() => {
    expect run_command("", input: list) == CommandResult { stdout: expected }
  })
}

test "a zero-width space doesn't make a second tie, and is no name by itself" with scenarios {
  expected = """
    My quilt
    3 patches, 2 seams, 2 sittings.

    Sitting 1
    [ ] Seam 1: sew "apron" to "tie" to make strip A.

    Sitting 2
    [ ] Seam 2: sew strip A to "scarf" to make the quilt top, B.
        "tie" meets "scarf".

    """
  with_tool(() => {
    expect run_command("", input: "apron | tie\ntie\u{200b} | scarf\n")
      == CommandResult { stdout: expected }
    expect run_command("", input: "apron | tie\ntie | \u{200b}\n")
      == refusal(1, "line 2: a patch's name is missing beside a comma or the |")
  })
}

test "a name with a hyphen is whole in the order, however its card breaks it" with scenarios {
  expected = """
    My quilt
    2 patches, 1 seam, 1 sitting.

    Sitting 1
    [ ] Seam 1: sew "great-grandmother's apron" to "tie" to make the quilt top, A.

    """
  with_tool(() => {
    result = run_command("--pages pages", input: "great-grandmother's apron | tie\n")
    expect result.exit_code == 0 and result.stdout == expected
  })
}

test "the units of a sampler skip the letters of its blocks" with scenarios {
  list = "block A | block B\nblock C | block D\nblock A, block B | block C, block D\n"
  expected = """
    My quilt
    4 patches, 3 seams, 2 sittings.

    Sitting 1
    [ ] Seam 1: sew "block A" to "block B" to make strip E.
    [ ] Seam 2: sew "block C" to "block D" to make strip F.

    Sitting 2
    [ ] Seam 3: sew strip E to strip F to make the quilt top, G.
        Match "block A" with "block C", and "block B" with "block D".

    """
  with_tool(() => {
    expect run_command("", input: list) == CommandResult { stdout: expected }
  })
}

test "a letter is only skipped for a whole name, however that's typed" with scenarios {
  list = "STRIP  a | shirt B\nshirt B | c\nc | block D border\n"
  expected = """
    My quilt
    4 patches, 3 seams, 2 sittings.

    Sitting 1
    [ ] Seam 1: sew "STRIP a" to "shirt B" to make strip B.
    [ ] Seam 3: sew "c" to "block D border" to make strip D.

    Sitting 2
    [ ] Seam 2: sew strip B to strip D to make the quilt top, E.
        "shirt B" meets "c".

    """
  with_tool(() => {
    expect run_command("", input: list) == CommandResult { stdout: expected }
  })
}
