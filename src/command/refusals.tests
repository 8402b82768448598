// What the program says of a list or a layout that it gives no order for.
import server/scenarios { read_file, run_command }
import ../main { refusal, with_tool }

test "a list that can't be read or sewn prints only the reason" with scenarios {
  with_tool(() => {
    expect run_command("lost") == refusal(2, "\"lost\": no such file or folder")
    expect run_command("", input: [0xff])
      == refusal(2, "the list has to be saved as plain text, in UTF-8")
    expect run_command("", input: "a |")
      == refusal(1, "line 1: a patch's name is missing beside a comma or the |")
    expect run_command("", input: "a | b\nc | d")
      == refusal(1, "no seams connect \"a\" with \"c\". Is a seam missing, or a name misspelled?")
  })
}

test "a slip in a list is reported with its line" with scenarios {
  backward = "apron | tie\nscarf | shirt\napron, tie | shirt, scarf\napron, scarf | hem\n"
  misnamed = "apron | bib\nbib | gown\ncuff | hem\napron, bib, cuff | hem\n"
  with_tool(() => {
    expect run_command("", input: backward)
      == refusal(1, "line 3: list both sides of this seam from the same end")
    expect run_command("", input: misnamed) == refusal(
      1,
      "line 4: this seam doesn't fit with the others. Is a name wrong or out of order, here or on "
        + "a seam nearby?",
    )
  })
}

test "a layout that's refused gets no order, list or pages" with scenarios {
  (typed, words) = each(
    ("layout:\ndenim, bib\ndenim, denim\n", "line 2: \"denim\" has an inward corner"),
    ("layout:\napron, apron / tie\nbib, tie\n", "set-in"),
    ("layout:\ntie, bib, tie\napron, tie 2, gown\n", "\"tie 2\" would be the name of two"),
    ("a | b\nlayout:\na, b\n", "line 1: only the title and notes"),
  )
  with_tool(() => {
    for arguments in ["", "--seams", "--pages out"] {
      result = run_command(arguments, input: typed)
      expect result.exit_code == 1 and result.stdout == "" and result.stderr.contains(words)
    }

    expect read_file("out/page-001.svg") is none
  })
}

test "a layout can't have two titles" with scenarios {
  with_tool(() => {
    expect run_command("", input: "title: Goose\n# a note\ntitle: Gander\nlayout:\napron, tie\n")
      == refusal(1, "line 3: the quilt already has a title")
  })
}

test "rows that were pasted from a spreadsheet get no order, list or pages" with scenarios {
  typed = "layout:\napron bib denim\ngown lace plaid\n".replace(" ", each("\t", ";"))
  with_tool(() => {
    for arguments in ["", "--seams", "--pages out"] {
      result = run_command(arguments, input: typed)
      expect result.exit_code == 1 and result.stdout == ""
      expect result.stderr.contains("line 2: ")
        and result.stderr.contains("commas between the squares")
    }

    expect read_file("out/page-001.svg") is none
  })
}
