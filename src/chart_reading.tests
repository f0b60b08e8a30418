// Reads a chart's SVG back, for the other test files.

// The markup of each group of this class. The chart has a line for each.
pub fn groups(chart: Str, class: Str) -> List<Text> {
  chart.lines().filter(line => line.starts_with("<g class=\"{class}\">")).map(line => "{line}")
}

// The text in each group of this class, with a bar between its cells.
pub fn rows(chart: Str, class: Str) -> List<Text> {
  groups(chart, class).map(group => {
    cells = group.split_text("</text>").list()
    cells[..cells.size - 1].map(cell => cell.cut_last('>').1 else "").join(" | ")
  })
}

// Each paragraph of this class, as a reader sees it.
pub fn paragraphs(chart: Str, class: Str) -> List<Text> {
  rows(chart, class).map(lines => lines.replace(" | ", " ").replace("&#39;", "'"))
}

pub fn has_texts(chart: Str, texts: [Str]) -> Bool { texts.all(text => chart.contains(">{text}<")) }

// Each opening tag of this kind, with any text that follows it.
pub fn tags(chart: Str, kind: Str) -> List<Text> {
  chart.split('<').filter(tag => tag.starts_with("{kind} ")).map(tag => "{tag}")
}

pub fn attribute(tag: Str, name: Str) -> Text {
  rest = tag.cut_text(" {name}=\"").1 else panic("the tag has no {name}")
  rest.cut('"').0
}

// The text element that says exactly these words.
pub fn label(chart: Str, words: Str) -> Text {
  [only] = tags(chart, "text").filter(tag => tag.ends_with(">{words}"))
    else panic("\"{words}\" should appear once")
  only
}

pub fn x_of(tag: Str, name: Str = "x") -> F64 {
  attribute(tag, name).to_float() else panic("{name} should be a number")
}
