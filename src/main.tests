// These tests run the real main on a simulated machine. The ones here are about the command line,
// and the others are in command/, by subject.
import server/scenarios { CommandResult, read_file, run_command, write_file }
import ./samples { pinwheel_layout }

pub const four_patch: Str = embed "../examples/four-patch.txt"

pub fn with_tool(scene: fn()) {
  scenarios.run(main, autostart: false, files: [("four-patch", four_patch)], scene)
}

pub fn refusal(exit_code: Int, message: Str) -> CommandResult {
  CommandResult { exit_code, stderr: "quilt-order: {message}\n" }
}

test "prints the order for a file or for standard input" with scenarios {
  expected = """
    Four-patch
    5 patches, 4 seams, 3 sittings.

    Sitting 1
    [ ] Seam 1: sew "apron" to "tie" to make strip A.
    [ ] Seam 2: sew "scarf" to "shirt" to make strip B.

    Sitting 2
    [ ] Seam 3: sew strip A to strip B to make block C.
        Match "apron" with "scarf", and "tie" with "shirt".

    Sitting 3
    [ ] Seam 4: sew block C to "hem" to make the quilt top, D.
        "hem" runs from "scarf" to "shirt".

    """
  with_tool(() => {
    expect run_command("four-patch") == CommandResult { stdout: expected }
    expect run_command("", input: four_patch) == CommandResult { stdout: expected }
    expect run_command("-", input: "\u{feff}{four_patch}") == CommandResult { stdout: expected }
  })
}

const readme: Str = embed "../README.md"

fn indented(text: Str) -> Text {
  text.lines().map(line => if line.is_empty() { "" } else { "    {line}" }).join("\n")
}

test "README.md's example runs as it's shown" with scenarios {
  with_tool(() => {
    write_file("examples/pinwheel-layout.txt", pinwheel_layout)
    order = run_command("examples/pinwheel-layout.txt").stdout
    expect readme.contains("\n\n{indented(pinwheel_layout)}\n\n")
    expect readme.contains("\n\n{indented(order)}\n\n## ")
  })
}

test "a wrong command line exits with 2" with scenarios {
  with_tool(() => {
    result = run_command(each("four-patch --pages", "four-patch --color", "four-patch another"))
    expect result.exit_code == 2 and result.stdout == ""
  })
}

test "--seams isn't for a list of seams, or for pages" with scenarios {
  with_tool(() => {
    expect run_command("--seams", input: each("apron | tie\n", "a | b", "a |", ""))
      == refusal(2, "--seams is for a layout, which has a line layout:")
    result = run_command("--seams --pages out", input: "layout:\na, b")
    expect result.exit_code == 2 and result.stdout == "" and read_file("out/page-001.svg") is none
  })
}

test "--per-sitting needs a whole number from 1, and isn't for --seams" with scenarios {
  typed = "layout:\napron, tie\nscarf, shirt\n"
  number = each(" 0", " 2.5", " -1", " 00", " ten", " 1e3", " -99999999999999999999", "=", "")
  with_tool(() => {
    for arguments in ["--pages out --per-sitting{number}", "--seams --per-sitting 2"] {
      result = run_command(arguments, input: typed)
      expect result.exit_code == 2
        and result.stdout == ""
        and result.stderr.contains("--per-sitting")
    }

    expect read_file("out/page-001.svg") is none
  })
}
