// These tests run the real main on a simulated machine.
import server/scenarios { CommandResult, check_all_or_nothing, read_file, run_command, write_file }
import ./samples { five_ideas }

const header = "test,idea,subject,recipients,clicks\n"
const one_test = header + "May,control,News,1000,30\nMay,Question,Ready?,1000,60\n"

fn with_tool(scene: fn()) {
  scenarios.run(main, autostart: false, files: [("in.csv", one_test)], scene)
}

fn refused(exit_code: u8, message: Str) -> CommandResult {
  CommandResult { exit_code, stderr: "subject-lines: {message}\n" }
}

test "the chart is the same from a file or a pipe, printed or saved" with scenarios {
  with_tool(() => {
    printed = run_command("in.csv")
    expect printed.exit_code == 0 and printed.stderr == ""
    expect printed.stdout.starts_with("<svg ") and printed.stdout.ends_with("</svg>\n")
    expect run_command("-", input: one_test) == printed
    expect run_command("in.csv -o chart.svg") == CommandResult {}
    expect read_file("chart.svg") == printed.stdout
  })
}

test "the options reach the chart" with scenarios {
  with_tool(() => {
    expect run_command("in.csv").stdout.contains(">Winner<")
    expect not run_command("in.csv --confidence 99.9").stdout.contains(">Winner<")
    expect run_command("in.csv --title Spring").stdout.contains(">Spring</text>")
  })
}

test "the confidence is 95% unless another is chosen, from 50 to 99.99" with scenarios {
  with_tool(() => {
    expect run_command("in.csv") == run_command("in.csv --confidence 95")
    for confidence in ["50", "95", "99.99"] {
      expect run_command("in.csv --confidence {confidence}").stdout.contains(" {confidence}% ")
    }
  })
}

test "a confidence that's a fraction or a certainty is refused" with scenarios {
  with_tool(() => {
    for confidence in ["0.95", "49.99", "100"] {
      result = run_command("in.csv --confidence {confidence}")
      expect result.exit_code == 2 and result.stdout == ""
      expect result.stderr.contains("must be at least 50 and below 100")
    }
  })
}

test "bad input is explained, and leaves the old chart alone" with scenarios {
  with_tool(() => {
    write_file("chart.svg", "old")
    expect run_command("- -o chart.svg", input: one_test + "May,Emoji,Hi,0,0")
      == refused(1, "line 4: a group needs at least one recipient")
    write_file("latin.csv", [u8(0xe9)])
    expect run_command("latin.csv -o chart.svg")
      == refused(1, `the file isn't UTF-8; export it as "CSV UTF-8"`)
    expect run_command("gone.csv -o chart.svg") == refused(2, "gone.csv: no such file or folder")
    expect read_file("chart.svg") == "old"
  })
}

test "the chart never overwrites its input" with scenarios {
  with_tool(() => {
    expect run_command("in.csv -o ./in.csv")
      == refused(1, "the chart would overwrite the file that it's made from")
    expect read_file("in.csv") == one_test
  })
}

test "the chart is saved whole or not at all" with scenarios {
  with_tool(() => {
    write_file("chart.svg", "old")
    check_all_or_nothing("in.csv -o chart.svg")
  })
}

const one_send_as_two_tests = """
  Apr7-A,control,Slug guide,1000,30
  Apr7-A,Question,Got slugs?,1000,46
  Apr7-B,control,Slug guide,1000,30
  Apr7-B,Question,Who ate it?,1000,46
  """

// The chart of a file that has to be accepted.
fn saved_chart(text: Str) -> Text {
  write_file("tests.csv", text)
  expect run_command("tests.csv -o chart.svg") == CommandResult {}
  read_file("chart.svg") else panic("the chart should have been saved")
}

fn has_texts(chart: Str, texts: [Str]) -> Bool { texts.all(text => chart.contains(">{text}<")) }

test "a control that's copied under two tests of one idea is refused" with scenarios {
  with_tool(() => {
    write_file("tests.csv", header + one_send_as_two_tests)
    expect run_command("tests.csv") == refused(
      1,
      `line 4: tests "Apr7-A" and "Apr7-B" have an idea in common, and controls with the same`
        + " subject, recipients and clicks; if that was one send, use one test name and one control"
        + " row, or else give the controls different subjects, such as by adding the date",
    )
  })
}

test "one send under one test name counts its control once" with scenarios {
  with_tool(() => {
    chart = saved_chart(
      header + """
        Apr7,control,Slug guide,1000,30
        Apr7,Question,Got slugs?,1000,46
        Apr7,Question,Who ate it?,1000,46
        """
    )
    expect has_texts(chart, ["92 / 2,000", "30 / 1,000", "−0.28 to +3.29"])
    expect chart.count(">Unclear<") == 3 and not has_texts(chart, ["60 / 2,000"])
  })
}

test "matching controls are charted if their tests have no idea in common" with scenarios {
  with_tool(() => {
    rows = one_send_as_two_tests.replace("Question,Who ate it?", "Number,5 slug traps")
    expect saved_chart(header + rows).count(">1 variant in 1 test<") == 2
  })
}

test "controls with different subjects are different groups" with scenarios {
  with_tool(() => {
    chart = saved_chart(
      header + """
        Apr 7,control,Your digest (Apr 7),1000,30
        Apr 7,Question,Got slugs?,1000,46
        Apr 14,control,Your digest (Apr 14),1000,30
        Apr 14,Question,Who ate it?,1000,46
        """
    )
    expect has_texts(chart, ["60 / 2,000", "+0.12 to +3.11", "Helps"])
  })
}

test "two stray quotes are refused, and don't make three variants into one" with scenarios {
  with_tool(() => {
    rows = """
      Apr 7,control,Slug guide,1000,30
      Apr 7,Praise,"Best guide yet,1000,46
      Apr 7,Question,Got slugs?,1000,41
      Apr 7,Number,Pots up to 12",1000,70
      """

    write_file("tests.csv", header + rows)
    expect run_command("tests.csv")
      == refused(1, "line 3: the subject cell has a line break inside it; look for a stray quote")
  })
}

test "a line break may end a cell, or be anywhere in another column" with scenarios {
  with_tool(() => {
    with_breaks = """
      test,idea,subject,recipients,clicks,remarks
      Apr 7,control,"Slug guide
      ",1000,30,"Sent late.
      It rained."
      Apr 7,Question,Got slugs?,1000,46,
      """

    plain = header + "Apr 7,control,Slug guide,1000,30\nApr 7,Question,Got slugs?,1000,46\n"
    expect saved_chart(with_breaks) == saved_chart(plain)
  })
}

// The rows that are printed under the table's header.
fn table_rows(text: Str, options: Str) -> List<Text> {
  write_file("tests.csv", text)
  result = run_command("tests.csv {options}")
  expect result.exit_code == 0 and result.stderr == ""
  rows = result.stdout.strip_prefix("idea,advantage,low,high,verdict,advice,tests,group\n")
      ?.strip_suffix("\n")
    else panic("the table has a header, and ends with LF")
  rows.split('\n').map(row => "{row}")
}

test "the table has a row for each idea, with the chart's numbers" with scenarios {
  with_tool(() => {
    expect table_rows(five_ideas, "--csv") == [
      "Question,2.56,0.96,4.19,Helps,,,",
      "Number,0.30,-1.28,1.87,Unclear,,,",
      "Urgency,-0.90,-2.60,0.78,Unclear,,,",
      "Emoji,0.04,-1.71,1.78,Unclear on average,,,",
      "Name,1.17,-2.40,4.79,Unclear,,,",
    ]
  })
}

test "the table is saved whole or not at all, and never over its input" with scenarios {
  with_tool(() => {
    expect run_command("in.csv --csv -o ideas.csv") == CommandResult {}
    expect read_file("ideas.csv") == run_command("in.csv --csv").stdout
    expect run_command("in.csv --csv -o ./in.csv")
      == refused(1, "the table would overwrite the file that it's made from")
    expect read_file("in.csv") == one_test

    write_file("ideas.csv", "old")
    check_all_or_nothing("in.csv --csv -o ideas.csv")
  })
}
