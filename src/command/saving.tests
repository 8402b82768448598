// What --pages saves, and what it leaves alone.
import server/scenarios { CommandResult, read_file, run_command, write_file }
import ../main { four_patch, with_tool }

const long_strip: Text = List.filled_by(60, at => "patch {at} | patch {at + 1}").join("\n")

test "saves pages, and still prints the order" with scenarios {
  with_tool(() => {
    expect run_command("four-patch --pages out/ada")
      == CommandResult { stdout: run_command("four-patch").stdout, stderr: "Saved 2 pages.\n" }
    expect read_file("out/ada/page-001.svg") is some(page) and page.contains(">Four-patch</text>")
  })
}

test "a shorter plan leaves no page of a longer one, and keeps other files" with scenarios {
  with_tool(() => {
    expect run_command("--pages out", input: long_strip).exit_code == 0
    expect read_file("out/page-005.svg") is not none
    write_file("out/page-006.svg", "my own drawing")
    write_file("out/page-4.svg", read_file("out/page-004.svg") else "")

    expect run_command("four-patch --pages out").exit_code == 0
    expect read_file("out/page-005.svg") is none
    expect read_file("out/page-006.svg") == "my own drawing"
    expect read_file("out/page-4.svg") is not none
  })
}

test "someone else's file is never replaced" with scenarios {
  with_tool(() => {
    write_file("out/page-001.svg", "my own drawing")
    result = run_command("four-patch --pages out")
    expect result.exit_code == 3
      and result.stderr.contains("page-001.svg is already in that folder")
    expect read_file("out/page-001.svg") == "my own drawing"

    result_in_file = run_command("four-patch --pages four-patch")
    expect result_in_file.exit_code == 3 and result_in_file.stderr.contains("weren't all saved")
    expect read_file("four-patch") == four_patch
  })
}

test "no order is printed and no page saved if the first is in the way" with scenarios {
  with_tool(() => {
    write_file("pages/page-001.svg", "my own drawing\n")
    result = run_command("--pages pages", input: "apron | tie\n")
    expect result.exit_code == 3 and result.stdout == "" and result.stderr.contains("page-001.svg")
    expect read_file("pages/page-001.svg") == "my own drawing\n"
    expect read_file("pages/page-002.svg") is none
  })
}

test "no page is saved or removed if a later one is in the way" with scenarios {
  with_tool(() => {
    expect run_command("--pages out", input: long_strip).exit_code == 0
    first_page = read_file("out/page-001.svg")
    write_file("out/page-002.svg", "my own drawing")

    expect run_command("four-patch --pages out").exit_code == 3
    expect read_file("out/page-001.svg") == first_page
    expect read_file("out/page-005.svg") is not none
  })
}
