// These tests run the real main on a simulated machine.
import server/scenarios { CommandResult, run_command }

const four_patch: Str = embed "../examples/four-patch.txt"

fn with_tool(scene: fn()) {
  scenarios.run(main, autostart: false, files: [("four-patch", four_patch)], scene)
}

test "prints the order for a file or for standard input" with scenarios {
  expected = """
    Four-patch
    5 patches, 4 seams, 3 sittings.

    Sitting 1
    [ ] Seam 1: sew "apron" to "tie" to make strip A.
    [ ] Seam 2: sew "scarf" to "shirt" to make strip B.

    Sitting 2
    [ ] Seam 3: sew strip A to strip B to make block C.
        Match "apron" with "scarf", and "tie" with "shirt".

    Sitting 3
    [ ] Seam 4: sew block C to "hem" to make the quilt top, D.
        "hem" runs from "scarf" to "shirt".

    """
  with_tool(() => {
    expect run_command("four-patch") == CommandResult { stdout: expected }
    expect run_command("", input: four_patch) == CommandResult { stdout: expected }
    expect run_command("-", input: "\u{feff}{four_patch}") == CommandResult { stdout: expected }
  })
}

fn refusal(exit_code: Int, message: Str) -> CommandResult {
  CommandResult { exit_code, stderr: "quilt-order: {message}\n" }
}

test "a list that can't be read or sewn prints only the reason" with scenarios {
  with_tool(() => {
    expect run_command("lost") == refusal(2, "\"lost\": no such file or folder")
    expect run_command("", input: [0xff])
      == refusal(2, "the list has to be saved as plain text, in UTF-8")
    expect run_command("", input: "a |")
      == refusal(1, "line 1: a patch's name is missing beside a comma or the |")
    expect run_command("", input: "a | b\nc | d")
      == refusal(1, "no seams connect \"a\" with \"c\". Is a seam missing, or a name misspelled?")
  })
}
