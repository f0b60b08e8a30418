// Lays the analysis out as an SVG table, with a section for each idea and a column for the plot.
import markup
import unicode/wrapping
import ./advice { Advice, advise }
import ./analysis { Analysis, Idea }
import ./axis { Axis }
import ./comparing { Comparison }
import ./counts { Counts }
import ./intervals { Interval, Points, Verdict }
import ./merging { Merge }
import ./planning { Goal }
import ./plot { Plot }
import ./svg { Font, ink, muted, paper }
import ./wording

const margin = 32.0
const gap = 22.0
const row_height = 38.0
const heading_height = 30.0
const section_gap = 14.0
const min_subject_width = 260.0
const max_subject_width = 480.0
const plot_width = 440.0

const band_color = "#eef1f4"
const rule_color = "#dfe3e8"
const warning_color = "#7a4f01"
const warning_band_color = "#fff4d6"
const advice_band_color = "#eaf2fc"

table color_of(verdict: Verdict) -> Str {
  :winner  => "#0b7a5e"
  :loser   => "#b8431a"
  :unclear => muted
}

// Numbers are aligned on their right edges, and words on their left.
data Columns {
  subject_width: F64,
  variant_right: F64,
  control_right: F64,
  plot: Plot,
  difference_right: F64,
  verdict_left: F64,
  page_width: F64,
}

fn Columns.fitting(ideas: [Idea]) -> Columns {
  var subject_width = min_subject_width, counts_width = 70.0
  for idea in ideas {
    for row in idea.comparisons {
      subject_width = max(subject_width, Font.body.width(row.variant.subject))
      subject_width = max(subject_width, Font.small.width(origin_of(row)))
    }

    // No row's counts are longer than their totals.
    for total in [idea.pool.variants, idea.pool.control] {
      counts_width = max(counts_width, Font.strong.width(wording.fraction(total)))
    }
  }

  subject_width = min(subject_width, max_subject_width).ceil()
  variant_right = margin + subject_width + gap + counts_width.ceil()
  control_right = variant_right + gap + counts_width.ceil()
  all_intervals =
    ideas.flat_map(idea => idea.comparisons.map(row => row.interval) + [idea.interval])
  plot = Plot {
    axis: Axis.fitting(all_intervals),
    left: control_right + 2.0 * gap,
    width: plot_width,
  }

  difference_right = plot.left + plot.width + gap + 100.0
  verdict_left = difference_right + gap
  Columns {
    subject_width,
    variant_right,
    control_right,
    plot,
    difference_right,
    verdict_left,
    page_width: verdict_left + 70.0 + margin,
  }
}

// The page is drawn from the top down, and `y` is where its next part goes.
type Page { columns: Columns, y: F64, parts: List<Html> = [] }

pub fn draw(analysis: Analysis, title: Str, goal: Goal? = none, merges: [Merge] = []) -> Text {
  var page = Page { columns: Columns.fitting(analysis.ideas), y: margin }
  page.add_title(title)
  page.add_paragraph("summary", wording.summary(analysis), :lead, ink)
  page.add_column_headings()
  for idea in analysis.ideas {
    page.add_idea(idea, goal?.worth)
    if goal is some(asked) { page.add_advice(advise(analysis, idea, asked), asked) }
    page.y += section_gap
  }

  footnotes = wording.footnotes(analysis, page.columns.plot.axis, goal?.worth, merges)
  for note in footnotes { page.add_paragraph("footnote", note, :small, muted) }

  width = svg.px(page.columns.page_width)
  height = svg.px(page.y + margin)
  document: Html = """
    <svg xmlns="http://www.w3.org/2000/svg" width="{width}" height="{height}" viewBox="0 0 {width} {height}" font-family="Helvetica, Arial, 'Liberation Sans', sans-serif">
    <title>{title}</title>
    <rect width="100%" height="100%" fill="{paper}"/>
    {page.parts}</svg>

    """

  document.xml()
}

fn Page.text_width(self) -> F64 { @columns.page_width - 2.0 * margin }

fn Page.add(edit self, parts: [Html], height: F64) {
  @parts.push("{parts}\n")
  @y += height
}

// The same, in a group that a stylesheet or a script can find by its class.
fn Page.add_group(edit self, class: Str, parts: [Html], height: F64) {
  group: Html = "<g class=\"{class}\">{parts}</g>"
  @add([group], height)
}

fn Page.add_title(edit self, title: Str) {
  @add([svg.fitted_text(margin, @y + 20.0, title, :title, ink, @text_width())], 34.0)
}

fn Page.add_paragraph(
  edit self,
  class: Str,
  words: Str,
  font: Font,
  color: Str,
  background: Str? = none,
) {
  lines = wrapping.at_spaces(words, @text_width(), piece => font.width(piece))
  line_height = font.size + 5.0
  padding = if background is none { 0.0 } else { 6.0 }
  height = line_height * F64(lines.size) + 2.0 * padding

  var parts = List<Html>()
  if background is some(fill) { parts.push(@band(height, fill)) }
  for at, line in lines {
    baseline = @y + padding + line_height * F64(at) + font.size
    parts.push(svg.fitted_text(margin, baseline, line, font, color, @text_width()))
  }

  @add_group(class, parts, height)
}

// A colored strip behind the next part.
fn Page.band(self, height: F64, color: Str) -> Html {
  svg.rect(margin - 8.0, @y, @text_width() + 16.0, height, color)
}

// A cell has a main line, and a smaller one below it.
fn Page.upper_baseline(self) -> F64 { @y + 16.0 }
fn Page.lower_baseline(self) -> F64 { @y + 31.0 }
fn Page.middle(self) -> F64 { @y + row_height / 2.0 }
fn Page.middle_baseline(self) -> F64 { @middle() + 4.5 }

fn Page.label_cell(self, label: Str, font: Font, detail: Str) -> Html {
  room = @columns.subject_width
  upper = svg.fitted_text(margin, @upper_baseline(), label, font, ink, room)
  lower = svg.fitted_text(margin, @lower_baseline(), detail, :small, muted, room)
  "{upper}{lower}"
}

fn Page.number_cell(self, right: F64, number: Str, font: Font, detail: Str) -> Html {
  upper = svg.text(right, @upper_baseline(), number, font, ink, :end)
  lower = svg.text(right, @lower_baseline(), detail, :small, muted, :end)
  "{upper}{lower}"
}

fn Page.counts_cell(self, right: F64, counts: Counts) -> Html {
  @number_cell(right, wording.percent(counts), :body, wording.fraction(counts))
}

// Totals have no rates, since the pooled difference isn't the difference of those.
fn Page.total_cell(self, right: F64, total: Counts) -> Html {
  svg.text(right, @middle_baseline(), wording.fraction(total), :strong, ink, :end)
}

fn Page.difference_cell(self, interval: Interval, font: Font) -> Html {
  estimate = wording.signed(interval.estimate)
  @number_cell(@columns.difference_right, estimate, font, wording.range(interval))
}

fn Page.verdict_cell(self, word: Str, verdict: Verdict, caveat: Str? = none) -> Html {
  left = @columns.verdict_left
  font: Font = if verdict is :unclear { :body } else { :strong }
  detail = caveat else return svg.text(left, @middle_baseline(), word, font, color_of(verdict))
  upper = svg.text(left, @upper_baseline(), word, font, color_of(verdict))
  lower = svg.text(left, @lower_baseline(), detail, :small, warning_color)
  "{upper}{lower}"
}

// A line across the table, at the top of the next part.
fn Page.rule(self, color: Str) -> Html {
  svg.line((margin, @y), (@columns.page_width - margin, @y), color)
}

fn Page.add_column_headings(edit self) {
  @y += 16.0
  left = @columns.plot.left
  right = left + plot_width
  cells = [
    @label_cell("Subject line", :strong, "test, and the control it ran against"),
    @number_cell(@columns.variant_right, "Variant", :strong, "clicks / sent"),
    @number_cell(@columns.control_right, "Control", :strong, "clicks / sent"),
    svg.text(
      (left + right) / 2.0,
      @upper_baseline(),
      "Click rate advantage, in percentage points",
      :strong,
      ink,
      :middle,
    ),
    svg.text(left, @lower_baseline(), "← control did better", :small, muted),
    svg.text(right, @lower_baseline(), "variant did better →", :small, muted, :end),
    @number_cell(@columns.difference_right, "Advantage", :strong, "adjusted interval"),
    svg.text(@columns.verdict_left, @upper_baseline(), "Verdict", :strong),
  ]

  @add(cells, row_height + 2.0)
}

fn Page.add_idea(edit self, idea: Idea, worth: Points?) {
  heading = [
    @band(heading_height, band_color),
    svg.fitted_text(margin, @y + 20.0, idea.name, :heading, ink, @columns.control_right - margin),
    @columns.plot.tick_labels(@y + 20.0),
  ]

  @add_group("idea", heading, heading_height)
  bottom = @y + row_height * F64(idea.comparisons.size + 1)
  @add(@columns.plot.grid(@y, bottom), 0.0)
  if worth is some(gain) and @columns.plot.worth_line(gain, @y, bottom) is some(line) {
    @add([line], 0.0)
  }

  for row in idea.comparisons { @add_comparison(row) }
  @add_pool(idea)
  if idea.disagreement is some(found) {
    note = wording.disagreement_note(found)
    @add_paragraph("disagreement", note, :body, warning_color, warning_band_color)
  }
}

fn Page.add_advice(edit self, advice: Advice, goal: Goal) {
  @add_paragraph("advice", wording.advice_line(advice, goal), :body, ink, advice_band_color)
}

fn origin_of(row: Comparison) -> Text { "{row.test_name}, against “{row.control.subject}”" }

fn Page.add_comparison(edit self, row: Comparison) {
  verdict = row.interval.verdict()
  var cells: List<Html> = [
    @label_cell(row.variant.subject, :body, origin_of(row)),
    @counts_cell(@columns.variant_right, row.variant.counts),
    @counts_cell(@columns.control_right, row.control.counts),
    @columns.plot.dot_and_bar(row.interval, @middle(), color_of(verdict)),
    @difference_cell(row.interval, :body),
    @verdict_cell(wording.variant_verdict(row.interval), verdict),
  ]

  if row.is_control_shared {
    cells.push(svg.text(@columns.control_right + 3.0, @upper_baseline(), "†", :small, muted))
  }

  @add_group("variant", cells, row_height)
}

fn Page.add_pool(edit self, idea: Idea) {
  verdict = idea.interval.verdict()
  variants = idea.comparisons.size.with_noun("variant", "variants")
  tests = idea.pool.trials.size.with_noun("test", "tests")
  cells = [
    @rule(rule_color),
    @label_cell("Pooled", :strong, "{variants} in {tests}"),
    @total_cell(@columns.variant_right, idea.pool.variants),
    @total_cell(@columns.control_right, idea.pool.control),
    @columns.plot.diamond(idea.interval, @middle(), color_of(verdict)),
    @difference_cell(idea.interval, :strong),
    @verdict_cell(wording.idea_verdict(idea.interval), verdict, wording.idea_caveat(idea)),
  ]

  @add_group("pooled", cells, row_height)
}
