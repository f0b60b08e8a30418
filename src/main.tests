// These tests run the real main on a simulated machine.
import server/scenarios { CommandResult, check_all_or_nothing, read_file, run_command, write_file }
import ./chart_reading { has_texts, paragraphs }
import ./samples { five_ideas, header }

// Each test finds this in in.csv.
const one_winner = header + "May,control,News,1000,30\nMay,Question,Ready?,1000,60\n"

const one_send_as_two_tests = """
  Apr7-A,control,Slug guide,1000,30
  Apr7-A,Question,Got slugs?,1000,46
  Apr7-B,control,Slug guide,1000,30
  Apr7-B,Question,Who ate it?,1000,46
  """

const drifted_tags = header + """
  Jan 6,control,January checklist,1200,44
  Jan 6,Questions,Is your garden ready?,1200,62
  Jan 6,Number,7 jobs for January,1200,49
  Feb 3,control,Pruning fruit trees,1500,57
  Feb 3,Ask a question,Which branch goes first?,1500,79
  Mar 17,control,Spring bulbs,1400,52
  Mar 17,Emoji,Spring bulbs 🌷,1400,88
  Apr 7,control,Slug guide,2000,74
  Apr 7,Q,What's eating your lettuce?,2000,101
  Apr 21,control,Frost warning,1300,79
  Apr 21,Emojis,Frost warning 🥶,1300,44
  """

const readme: [u8] = embed "../README.md"
const newsletter: [u8] = embed "../examples/newsletter.csv"
const small_chart: [u8] = embed "../test/small_chart.svg"

// A test of one idea for each pair of the control's and the variant's clicks, out of 1,000.
fn weekly_tests(clicks: [(Int, Int)]) -> Text {
  var text = copy header
  for at, (control, variant) in clicks {
    week = at + 1
    text.add("Week {week},control,News {week},1000,{control}\n")
    text.add("Week {week},Question,Ready {week}?,1000,{variant}\n")
  }

  text
}

fn with_tool(scene: fn()) {
  scenarios.run(main, autostart: false, files: [("in.csv", one_winner)], scene)
}

fn refused(exit_code: u8, message: Str) -> CommandResult {
  CommandResult { exit_code, stderr: "subject-lines: {message}\n" }
}

// The chart of a file that has to be accepted.
fn saved_chart(text: Str, options: Str = "") -> Text {
  write_file("tests.csv", text)
  expect run_command("tests.csv {options} -o chart.svg") == CommandResult {}
  read_file("chart.svg") else panic("the chart should have been saved")
}

// The rows that are printed under the table's header.
fn table_rows(text: Str, options: Str) -> List<Text> {
  write_file("tests.csv", text)
  result = run_command("tests.csv {options}")
  expect result.exit_code == 0 and result.stderr == ""
  rows = result.stdout.strip_prefix("idea,advantage,low,high,verdict,advice,tests,group\n")
      ?.strip_suffix("\n")
    else panic("the table has a header, and ends with LF")
  rows.split('\n').map(row => "{row}")
}

// The chart, the table and their options.

test "the chart is the same from a file or a pipe, printed or saved" with scenarios {
  with_tool(() => {
    printed = run_command("in.csv")
    expect printed.exit_code == 0 and printed.stderr == ""
    expect printed.stdout.starts_with("<svg ") and printed.stdout.ends_with("</svg>\n")
    expect run_command("-", input: one_winner) == printed
    expect run_command("in.csv -o chart.svg") == CommandResult {}
    expect read_file("chart.svg") == printed.stdout
  })
}

test "a small chart with a title, a note and advice is right to the byte" with scenarios {
  with_tool(() => {
    rows = """
      Apr 7,control,Slugs & snails,2000,100
      Apr 7,Question,Got slugs?,2000,160
      Apr 7,Question,Who ate it?,2000,50
      """

    expect small_chart.utf8() == saved_chart(header + rows, "--title 'Q&A <spring>' --worth 1")
  })
}

test "the example in README.md gives what it shows" with scenarios {
  with_tool(() => {
    page = readme.utf8_lossy()
    write_file("newsletter.csv", newsletter)
    printed = run_command("newsletter.csv --worth 1 --csv").stdout
    expect page.contains("It prints:\n\n    {printed.lines().join("\n    ")}\n\n")

    [summary] =
      paragraphs(run_command("newsletter.csv").stdout, "summary") else panic("there's one summary")
    expect page.contains("summary:\n\n> {summary.replace(". ", ".\n> ")}\n\n")
  })
}

test "the options reach the chart" with scenarios {
  with_tool(() => {
    expect run_command("in.csv").stdout.contains(">Winner<")
    expect not run_command("in.csv --confidence 99.9").stdout.contains(">Winner<")
    expect run_command("in.csv --title Spring").stdout.contains(">Spring</text>")
  })
}

test "the confidence is 95% unless another is chosen, from 50 to 99.99" with scenarios {
  with_tool(() => {
    expect run_command("in.csv") == run_command("in.csv --confidence 95")
    for confidence in ["50", "95", "99.99"] {
      expect run_command("in.csv --confidence {confidence}").stdout.contains(" {confidence}% ")
    }
  })
}

test "a confidence that's a fraction or a certainty is refused" with scenarios {
  with_tool(() => {
    for confidence in ["0.95", "49.99", "100"] {
      result = run_command("in.csv --confidence {confidence}")
      expect result.exit_code == 2 and result.stdout == ""
      expect result.stderr.contains("must be at least 50 and below 100")
    }
  })
}

test "the table has a row for each idea, with the chart's numbers" with scenarios {
  with_tool(() => {
    expect table_rows(five_ideas, "--csv") == [
      "Question,2.56,0.96,4.19,Helps,,,",
      "Number,0.30,-1.28,1.87,Unclear,,,",
      "Urgency,-0.90,-2.60,0.78,Unclear,,,",
      "Emoji,0.04,-1.71,1.78,Unclear on average,,,",
      "Name,1.17,-2.40,4.79,Unclear,,,",
    ]
  })
}

test "an advantage that ends in half a hundredth rounds away from zero" with scenarios {
  with_tool(() => {
    rows = """
      A,control,News,800,20
      A,Question,Ready?,800,21
      B,control,More,800,24
      B,Number,3 jobs,800,25
      C,control,Soil,800,21
      C,Urgency,Act now,800,20
      D,control,May,2000,70
      D,Emoji,May 🌷,2000,73
      E,control,June,2000,70
      E,Emoji,June 🍓,2000,72
      """

    expect table_rows(header + rows, "--csv") == [
      "Question,0.13,-2.22,2.48,Unclear,,,",
      "Number,0.13,-2.41,2.67,Unclear,,,",
      "Urgency,-0.13,-2.48,2.22,Unclear,,,",
      "Emoji,0.13,-1.05,1.30,Unclear,,,",
    ]

    chart = saved_chart(header + rows)
    expect chart.count(">+0.13<") == 5 and chart.count(">−0.13<") == 2
  })
}

// Saving.

test "bad input is explained, and leaves the old chart alone" with scenarios {
  with_tool(() => {
    write_file("chart.svg", "old")
    expect run_command("- -o chart.svg", input: one_winner + "May,Emoji,Hi,0,0")
      == refused(1, "line 4: a group needs at least one recipient")
    write_file("latin.csv", [u8(0xe9)])
    expect run_command("latin.csv -o chart.svg")
      == refused(1, `the file isn't UTF-8; export it as "CSV UTF-8"`)
    expect run_command("gone.csv -o chart.svg") == refused(2, "gone.csv: no such file or folder")
    expect read_file("chart.svg") == "old"
  })
}

test "the chart never overwrites its input" with scenarios {
  with_tool(() => {
    expect run_command("in.csv -o ./in.csv")
      == refused(1, "the chart would overwrite the file that it's made from")
    expect read_file("in.csv") == one_winner
  })
}

test "the chart is saved whole or not at all" with scenarios {
  with_tool(() => {
    write_file("chart.svg", "old")
    check_all_or_nothing("in.csv -o chart.svg")
  })
}

test "the table is saved whole or not at all, and never over its input" with scenarios {
  with_tool(() => {
    expect run_command("in.csv --csv -o ideas.csv") == CommandResult {}
    expect read_file("ideas.csv") == run_command("in.csv --csv").stdout
    expect run_command("in.csv --csv -o ./in.csv")
      == refused(1, "the table would overwrite the file that it's made from")
    expect read_file("in.csv") == one_winner

    write_file("ideas.csv", "old")
    check_all_or_nothing("in.csv --csv -o ideas.csv")
  })
}

// Reading the file.

test "a spreadsheet's export gives its table, however untidy it is" with scenarios {
  with_tool(() => {
    exported = """
      \u{feff};;;;;
      Clicks;Sent on; Recipients ;Subject;IDEA;Test
      58;1 May;1100;Ready?;Question;May
      31;1 June;900;June news;control;June
      ;;;;;
       41 ;1 May;1200;May news;Control;may
      52;1 June;950;Hot, isn't it?;QUESTION;JUNE
      0;1 June;300;Coffee?;Cafe\u{301}\u{a0} talk;June

      """

    expect table_rows(exported.replace("\n", "\r\n"), "--csv")
      == ["Question,1.93,0.26,3.64,Helps,,,", "Café talk,-3.44,-5.33,-1.22,Hurts,,,"]
  })
}

test "a row that was pasted twice is refused" with scenarios {
  with_tool(() => {
    write_file("tests.csv", (one_winner + "May,Question,Ready?,1000,60\n").replace(",", "|"))
    expect run_command("tests.csv --csv")
      == refused(1, `line 4: test "May" already has the subject "Ready?"`)
  })
}

test "a file with more than a trillion recipients is refused" with scenarios {
  with_tool(() => {
    rows = """
      May,control,A,400000000000,0
      May,Q,B,400000000000,0
      June,control,C,1,0
      June,Q,D,200000000000,0
      """

    write_file("tests.csv", header + rows)
    expect run_command("tests.csv --csv")
      == refused(1, "line 5: the file has more than 1,000,000,000,000 recipients")
  })
}

test "two stray quotes are refused, and don't make three variants into one" with scenarios {
  with_tool(() => {
    rows = """
      Apr 7,control,Slug guide,1000,30
      Apr 7,Praise,"Best guide yet,1000,46
      Apr 7,Question,Got slugs?,1000,41
      Apr 7,Number,Pots up to 12",1000,70
      """

    write_file("tests.csv", header + rows)
    expect run_command("tests.csv")
      == refused(1, "line 3: the subject cell has a line break inside it; look for a stray quote")
  })
}

test "a line break may end a cell, or be anywhere in another column" with scenarios {
  with_tool(() => {
    with_breaks = """
      test,idea,subject,recipients,clicks,remarks
      Apr 7,control,"Slug guide
      ",1000,30,"Sent late.
      It rained."
      Apr 7,Question,Got slugs?,1000,46,
      """

    plain = header + "Apr 7,control,Slug guide,1000,30\nApr 7,Question,Got slugs?,1000,46\n"
    expect saved_chart(with_breaks) == saved_chart(plain)
  })
}

test "a remark of several lines isn't taken for rows with another separator" with scenarios {
  with_tool(() => {
    with_semicolons = """
      test;idea;subject;recipients;clicks;rate, %;remarks
      A;control;News;1000;30;3,0;"Sent late.
      It rained, too."
      A;Question;Ready?;1000;60;6,0;
      """

    with_commas = """
      test,idea,subject,recipients,clicks,remarks
      A,control,News,1000,30,"Sent late; noon.
      Rain; wind.
      Short; plain.
      Done; filed"
      A,Question,Ready?,1000,60,
      """

    for text in [with_semicolons, with_commas] {
      expect table_rows(text, "--csv") == ["Question,3.00,0.86,5.19,Helps,,,"]
    }
  })
}

// Invisible characters.

test "what's left of a deleted emoji doesn't hide a copied control" with scenarios {
  with_tool(() => {
    rows = """
      A,control,Big news!,1000,30
      A,Question,Ready?,1000,46
      B,control,Big news!\u{fe0f},1000,30
      B,Question,Set?,1000,46
      """

    result = run_command("- --csv", input: header + rows)
    expect result.exit_code == 1 and result.stdout == "" and result.stderr.contains("in common")
  })
}

test "invisible characters don't split an idea, or spoil a count or a merge" with scenarios {
  with_tool(() => {
    rows = """
      A,control,News,1000,30
      A,Question?\u{fe0f},Ready,1000,46\u{fe0f}
      B,control\u{200d},More,1000,30
      B,Que\u{34f}stion\u{200c}?,Set,1000,46
      """

    expect table_rows(header + rows, "--csv") == ["Question?,1.60,0.12,3.11,Helps,,,"]
    expect table_rows(drifted_tags, "--merge Q\u{fe0f}=Num\u{200d}ber --csv")
      == table_rows(drifted_tags, "--merge Q=Number --csv")
  })
}

test "emoji, flags and Persian keep their invisible characters" with scenarios {
  with_tool(() => {
    england = "🏴\u{e0067}\u{e0062}\u{e0065}\u{e006e}\u{e0067}\u{e007f}"
    scotland = "🏴\u{e0067}\u{e0062}\u{e0073}\u{e0063}\u{e0074}\u{e007f}"
    rows = """
      A,control,Match day,1000,30
      A,Flag,Match day {england},1000,41
      A,Flag,Match day {scotland},1000,37
      A,Keycap 1\u{fe0f}\u{20e3},One,1000,33
      A,Loud ‼\u{fe0f},Two,1000,28
      A,Farmer 👩\u{200d}🌾,Three,1000,35
      A,می\u{200c}روم,Four,1000,31
      """

    expect table_rows(header + rows, "--csv") == [
      "Flag,0.90,-1.28,2.82,Unclear,,,",
      "Keycap 1\u{fe0f}\u{20e3},0.30,-2.03,2.64,Unclear,,,",
      "Loud ‼\u{fe0f},-0.20,-2.46,2.05,Unclear,,,",
      "Farmer 👩\u{200d}🌾,0.50,-1.86,2.88,Unclear,,,",
      "می\u{200c}روم,0.10,-2.20,2.41,Unclear,,,",
    ]
  })
}

// Copied controls.

test "a control that's copied under two tests of one idea is refused" with scenarios {
  with_tool(() => {
    write_file("tests.csv", header + one_send_as_two_tests)
    expect run_command("tests.csv") == refused(
      1,
      `line 4: tests "Apr7-A" and "Apr7-B" have an idea in common, and controls with the same`
        + " subject, recipients and clicks; if that was one send, use one test name and one control"
        + " row, or else give the controls different subjects, such as by adding the date",
    )
  })
}

test "one send under one test name counts its control once" with scenarios {
  with_tool(() => {
    chart = saved_chart(
      header + """
        Apr7,control,Slug guide,1000,30
        Apr7,Question,Got slugs?,1000,46
        Apr7,Question,Who ate it?,1000,46
        """
    )
    expect has_texts(chart, ["92 / 2,000", "30 / 1,000", "−0.28 to +3.29"])
    expect chart.count(">Unclear<") == 3 and not has_texts(chart, ["60 / 2,000"])
  })
}

test "matching controls are charted if their tests have no idea in common" with scenarios {
  with_tool(() => {
    rows = one_send_as_two_tests.replace("Question,Who ate it?", "Number,5 slug traps")
    expect saved_chart(header + rows).count(">1 variant in 1 test<") == 2
  })
}

test "controls with different subjects are different groups" with scenarios {
  with_tool(() => {
    chart = saved_chart(
      header + """
        Apr 7,control,Your digest (Apr 7),1000,30
        Apr 7,Question,Got slugs?,1000,46
        Apr 14,control,Your digest (Apr 14),1000,30
        Apr 14,Question,Who ate it?,1000,46
        """
    )
    expect has_texts(chart, ["60 / 2,000", "+0.12 to +3.11", "Helps"])
  })
}

// Advice and plans.

test "each idea gets advice, with plans for groups like the median control" with scenarios {
  with_tool(() => {
    expect table_rows(five_ideas, "--worth 1 --csv") == [
      "Question,2.56,0.96,4.19,Helps,Adopt,,",
      "Number,0.30,-1.28,1.87,Unclear,Test more,23,1300",
      "Urgency,-0.90,-2.60,0.78,Unclear,Drop,,",
      "Emoji,0.04,-1.71,1.78,Unclear on average,Look closer,,",
      "Name,1.17,-2.40,4.79,Unclear,Test more,28,1300",
    ]
  })
}

test "the saved chart has the advice, and a dashed line in each section" with scenarios {
  with_tool(() => {
    chart = saved_chart(five_ideas, "--worth 2")
    labels = paragraphs(chart, "advice").map(advice => advice.cut(':').0)
    expect labels.join(", ") == "Adopt, Drop, Drop, Look closer, Test more"
    expect chart.contains(" 6 more tests of 1,300 a group ")
    expect chart.count("stroke-dasharray") == 5
  })
}

test "a small help is dropped, and an upper end right at the gain isn't" with scenarios {
  with_tool(() => {
    rows = """
      T1,control,Digest 1,200000,8000
      T1,Emoji,Digest 1 🌷,200000,8600
      T2,control,Digest 2,3000,120
      T2,Number,5 traps,3000,117
      """

    expect table_rows(header + rows, "--worth 1.19 --csv")
      == ["Emoji,0.30,0.14,0.46,Helps,Drop,,", "Number,-0.10,-1.39,1.19,Unclear,Test more,5,3000"]
  })
}

test "an idea with a note keeps its advice only if every variant bears it out" with scenarios {
  with_tool(() => {
    rows = """
      T1,control,Digest 1,40000,1600
      T1,Question,Got slugs?,40000,2000
      T1,Urgency,Act now,40000,1400
      T1,Emoji,Digest 1 🌷,40000,2800
      T1,Number,5 traps,40000,2000
      T1,Name,"Hello, \{name}",40000,2000
      T2,control,Digest 2,40000,1600
      T2,Question,Who ate it?,40000,2800
      T2,Urgency,Last chance,40000,920
      T2,Emoji,Digest 2 🥶,40000,1600
      T2,Number,9 weeds,40000,1000
      T2,Name,"For you, \{name}",40000,1992
      """

    expect table_rows(header + rows, "--worth 1 --csv") == [
      "Question,2.00,1.67,2.33,Helps on average,Adopt,,",
      "Urgency,-1.10,-1.37,-0.83,Hurts on average,Drop,,",
      "Emoji,1.50,1.18,1.82,Helps on average,Look closer,,",
      "Number,-0.25,-0.54,0.04,Unclear on average,Look closer,,",
      "Name,0.99,0.68,1.30,Helps,Adopt,,",
    ]
  })
}

test "an idea with no note isn't dropped over a Winner, or adopted over a Worse" with scenarios {
  with_tool(() => {
    with_winner = weekly_tests(List.filled(8, (40, 40)) + [(30, 66)])
    expect table_rows(with_winner, "--worth 2 --csv")
      == ["Question,0.40,-0.44,1.24,Unclear,Look closer,,"]

    with_worse = weekly_tests(List.filled(20, (40, 49)) + [(60, 25)])
    expect table_rows(with_worse, "--worth 1 --csv")
      == ["Question,0.69,0.07,1.31,Helps,Look closer,,"]

    for chart in [saved_chart(with_winner, "--worth 2"), saved_chart(with_worse, "--worth 1")] {
      expect paragraphs(chart, "advice")
        == ["Look closer: a variant's clear result goes against the average."]
      expect paragraphs(chart, "disagreement").is_empty()
      expect not chart.contains("on average") and not chart.contains("disagree")
    }
  })
}

test "plans follow the group size and the confidence" with scenarios {
  with_tool(() => {
    expect table_rows(five_ideas, "--worth 1.5 --group 4000 --confidence 90 --csv") == [
      "Question,2.56,1.08,4.06,Helps,Adopt,,",
      "Number,0.30,-1.16,1.75,Unclear,Test more,2,4000",
      "Urgency,-0.90,-2.47,0.65,Unclear,Drop,,",
      "Emoji,0.04,-1.58,1.65,Unclear on average,Look closer,,",
      "Name,1.17,-2.13,4.51,Unclear,Test more,3,4000",
    ]
  })
}

test "lopsided tests get a plan, and variants that disagree get none" with scenarios {
  with_tool(() => {
    rows = """
      Good week,control,Spring sale,100,10
      Good week,Number,5 bargains,900,90
      Bad week,control,Rain again,900,9
      Bad week,Number,3 wet jobs,100,1
      Apr 7,control,Slug guide,2000,100
      Apr 7,Question,Got slugs?,2000,175
      Apr 7,Question,Who ate it?,2000,45
      """

    with_tabs = (header + rows).replace(",", "\t")
    expect table_rows(with_tabs, "--confidence 99.5 --worth 2.5 --group 500 --csv") == [
      "Number,0.00,-7.63,6.40,Unclear,Test more,19,500",
      "Question,0.50,-1.66,2.48,Unclear on average,Look closer,,",
    ]
  })
}

test "an idea with no clicks gets a plan, and a very unclear one is out of reach" with scenarios {
  with_tool(() => {
    rows = """
      Lapsed 1,control,We saved you a seat,150,0
      Lapsed 1,"Say ""sorry"", briefly",Sorry we missed you,150,0
      New 1,control,Welcome,40,12
      New 1,Name,"Welcome, \{name}",40,15
      """

    expect table_rows(header + rows, "--worth 1 --csv") == [
      `"Say ""sorry"", briefly",0.00,-3.33,3.33,Unclear,Test more,34,40`,
      "Name,7.50,-20.01,33.92,Unclear,Out of reach,,",
    ]
  })
}

test "the default group may be larger than --group allows" with scenarios {
  with_tool(() => {
    rows = "May,control,News,2000000000,500000000\nMay,Q,Ready?,1000,250\n"
    expect table_rows(header + rows, "--worth 1 --csv")[0].ends_with(",Test more,1,2000000000")
  })
}

test "the gain is from 0.01 to 100, and the group from 1 to a billion" with scenarios {
  with_tool(() => {
    for options in ["0.01", "100", "1 --group 1", "1 --group 1000000000"] {
      expect table_rows(five_ideas, "--csv --worth {options}").size == 5
    }

    for worth in ["0", "-1", "0.005", "1.234", "100.01", "1%", "lots"] {
      result = run_command("in.csv --worth {worth} --group 1000")
      expect result.exit_code == 2 and result.stdout == ""
      expect result.stderr.contains("--worth") and not result.stderr.contains("--group")
    }

    for group in ["0", "-1", "1.5", "1,000", "1000000001", "99999999999999999999"] {
      result = run_command("in.csv --worth 1 --group {group}")
      expect result.exit_code == 2 and result.stdout == ""
      expect result.stderr.contains("--group") and not result.stderr.contains("--worth")
    }
  })
}

test "a group without a gain is refused" with scenarios {
  with_tool(() => {
    rows = """
      T1,control,Digest 1,200000,8000
      T1,Emoji,Digest 1 🌷,200000,8600
      T2,control,Digest 2,3000,120
      T2,Number,5 traps,3000,117
      """

    write_file("tests.csv", header + rows)
    for options in ["--group 1000 --csv", "--group 1000"] {
      expect run_command("tests.csv {options}") == refused(2, "--group needs --worth (see --help)")
    }
  })
}

// Merges.

test "a merged idea has one row, and is one comparison" with scenarios {
  with_tool(() => {
    expect table_rows(drifted_tags, "--merge 'Questions=Ask a question' --csv") == [
      "Ask a question,1.48,-0.15,3.13,Unclear,,,",
      "Number,0.42,-1.91,2.75,Unclear,,,",
      "Emoji,2.57,0.19,5.00,Helps,,,",
      "Q,1.35,-0.53,3.25,Unclear,,,",
      "Emojis,-2.69,-5.16,-0.28,Hurts,,,",
    ]
  })
}

test "several ideas may be merged into one, ignoring case and extra spaces" with scenarios {
  with_tool(() => {
    merges = "--merge 'questions = ASK A  QUESTION' --merge 'q=Ask a question'"
    expect table_rows(drifted_tags, "{merges} --worth 1 --csv") == [
      "Ask a question,1.43,0.22,2.64,Helps,Adopt,,",
      "Number,0.42,-1.88,2.73,Unclear,Test more,22,1400",
      "Emoji,2.57,0.21,4.98,Helps,Adopt,,",
      "Emojis,-2.69,-5.13,-0.31,Hurts,Drop,,",
    ]
  })
}

test "a merged idea's note, advice and plan come from all its variants" with scenarios {
  with_tool(() => {
    merges = "--merge Emojis=Emoji --merge 'Ask a question=Q'"
    expect table_rows(drifted_tags, "{merges} --worth 1.5 --group 2000 --csv") == [
      "Questions,1.50,-0.92,3.96,Unclear,Test more,7,2000",
      "Number,0.42,-1.88,2.73,Unclear,Test more,6,2000",
      "Q,1.40,-0.01,2.82,Unclear,Test more,5,2000",
      "Emoji,0.04,-1.65,1.72,Unclear on average,Look closer,,",
    ]
  })
}

test "a merge may name an idea that starts with a dash" with scenarios {
  with_tool(() => {
    expect table_rows(drifted_tags.replace(",Q,", ",-ish,"), "--merge -ish=Number --csv")
      == table_rows(drifted_tags, "--merge Q=Number --csv")
  })
}

test "the chart has a section for each joined idea, and a footnote for each merge" with scenarios {
  with_tool(() => {
    merges = "--merge 'Questions=Ask a question' --merge 'Q=Ask a question' --merge Emojis=Emoji"
    chart = saved_chart(drifted_tags, merges)
    expect chart_reading.rows(chart, "idea").map(row => row.cut_text(" | ").0)
      == ["Ask a question", "Number", "Emoji"]
    expect has_texts(chart, ["242 / 4,700", "175 / 4,700", "3 variants in 3 tests"])
    expect chart.contains(" widened for 9 comparisons ")
    expect paragraphs(chart, "footnote").filter(note => note.contains("tagged")) == [
      "“Ask a question” includes the variants tagged “Questions”.",
      "“Ask a question” includes the variants tagged “Q”.",
      "“Emoji” includes the variants tagged “Emojis”.",
    ]
    expect not saved_chart(drifted_tags).contains("tagged")
  })
}

test "merges' footnotes come last, in the order given, with the file's spellings" with scenarios {
  with_tool(() => {
    merges = "--merge EMOJIS=emoji --merge 'q&a = number' --merge questions=EMOJI"
    chart = saved_chart(drifted_tags.replace(",Q,", ",Q&A,"), "{merges} --worth 1")
    expect paragraphs(chart, "footnote").last_items(3) == [
      "“Emoji” includes the variants tagged “Emojis”.",
      "“Number” includes the variants tagged “Q&amp;A”.",
      "“Emoji” includes the variants tagged “Questions”.",
    ]
  })
}

test "a wrong merge is refused as a wrong option" with scenarios {
  with_tool(() => {
    write_file("tests.csv", drifted_tags)
    expect run_command("tests.csv --merge 'Qestions=Ask a question' --csv")
      == refused(2, `--merge names "Qestions", which isn't an idea in the file`)
    expect run_command("tests.csv --merge Q=Questions --merge 'Questions=Ask a question' --csv")
      == refused(2, `--merge has "Questions" as both an OLD and a NEW`)
    expect run_command("tests.csv --merge Number=Control --csv")
      == refused(2, `--merge can't take "Control", which marks a control group`)
    for file in ["tests.csv", "gone.csv"] {
      expect run_command("{file} --merge Emojis --csv")
        == refused(2, `--merge takes OLD=NEW, not "Emojis"`)
    }
  })
}

test "a merge that would count a copied control twice is refused" with scenarios {
  with_tool(() => {
    _ = saved_chart(header + one_send_as_two_tests.replace("Question,Who", "Q,Who"))
    unmerged = read_file("chart.svg")
    expect run_command("tests.csv --merge Q=Question -o chart.svg") == refused(
      1,
      `--merge gives tests "Apr7-A" and "Apr7-B" an idea in common, and their controls have the`
        + " same subject, recipients and clicks; if that was one send, use one test name and one"
        + " control row, or else give the controls different subjects, such as by adding the date",
    )
    expect read_file("chart.svg") == unmerged
  })
}
