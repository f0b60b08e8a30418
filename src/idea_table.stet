// Writes the CSV table, which has each idea's pooled row from the chart.
import csv
import ./analysis { Analysis, Idea }
import ./wording

pub fn write(analysis: Analysis) -> Text {
  // The writer for people would alter a name such as "+1 emoji", and quote more cells.
  var writer = csv.Writer.for_programs(',', line_ending: :lf)
  writer.write_row(["idea", "advantage", "low", "high", "verdict", "advice", "tests", "group"])
  for idea in analysis.ideas { writer.write_row(result_cells(idea) + ["", "", ""]) }
  writer.take_text()
}

fn result_cells(idea: Idea) -> List<Text> {
  interval = idea.interval
  verdict = wording.idea_verdict(interval)
  [
    idea.name,
    "{interval.estimate}",
    "{interval.low}",
    "{interval.high}",
    if wording.idea_caveat(idea) is some(caveat) { "{verdict} {caveat}" } else { verdict },
  ]
}
