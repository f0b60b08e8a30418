// Writes the CSV table, which has each idea's pooled row from the chart, and any advice.
import csv
import ./advice { advise }
import ./analysis { Analysis, Idea }
import ./planning { Goal }
import ./wording

pub fn write(analysis: Analysis, goal: Goal? = none) -> Text {
  // The writer for people would alter a name such as "+1 emoji", and quote more cells.
  var writer = csv.Writer.for_programs(',', line_ending: :lf)
  writer.write_row(["idea", "advantage", "low", "high", "verdict", "advice", "tests", "group"])
  for idea in analysis.ideas {
    writer.write_row(result_cells(idea) + advice_cells(analysis, idea, goal))
  }

  writer.take_text()
}

fn result_cells(idea: Idea) -> List<Text> {
  interval = idea.interval
  verdict = wording.idea_verdict(interval)
  [
    idea.name,
    "{interval.estimate}",
    "{interval.low}",
    "{interval.high}",
    if wording.idea_caveat(idea) is some(caveat) { "{verdict} {caveat}" } else { verdict },
  ]
}

fn advice_cells(analysis: Analysis, idea: Idea, asked: Goal?) -> List<Text> {
  goal = asked else return ["", "", ""]
  advice = advise(analysis, idea, goal)
  label = wording.advice_label(advice)
  if advice is :test_more(tests) { [label, "{tests}", "{goal.group}"] } else { [label, "", ""] }
}
