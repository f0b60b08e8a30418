// Puts results and advice into words and printed numbers, for the chart and the table.
import ./advice { Advice }
import ./analysis { Analysis, Idea }
import ./axis { Axis }
import ./counts { Counts }
import ./disagreement { Disagreement, Extreme }
import ./intervals { Interval, Points }
import ./merging { Merge }
import ./planning { Goal, Limit }

pub fn signed(points: Points) -> Text {
  if points > 0 { "+{points}" } else if points < 0 { "−{points.abs()}" } else { "{points}" }
}

pub fn range(interval: Interval) -> Text { "{signed(interval.low)} to {signed(interval.high)}" }

pub fn fraction(counts: Counts) -> Text {
  "{counts.clicks.with_commas()} / {counts.recipients.with_commas()}"
}

pub fn percent(counts: Counts) -> Text {
  rate = Points.from_ratio(100 * counts.clicks, counts.recipients, :half_up)
    else panic("a rate is at most 100%")
  "{rate}%"
}

expect percent(Counts { clicks: 33, recipients: 800 }) == "4.13%"  // As a spreadsheet rounds it.

pub fn variant_verdict(interval: Interval) -> Str {
  claim (result == "Winner") == (interval.low > 0)
  claim (result == "Worse") == (interval.high < 0)

  match interval.verdict() {
    :winner => "Winner"
    :loser => "Worse"
    :unclear => "Unclear"
  }
}

pub fn idea_verdict(interval: Interval) -> Str {
  claim (result == "Helps") == (interval.low > 0)
  claim (result == "Hurts") == (interval.high < 0)

  match interval.verdict() {
    :winner => "Helps"
    :loser => "Hurts"
    :unclear => "Unclear"
  }
}

pub fn idea_caveat(idea: Idea) -> Str? {
  if idea.disagreement is none { none } else { "on average" }
}

pub fn summary(analysis: Analysis) -> Text {
  intervals = analysis.ideas.flat_map(idea => idea.comparisons.map(row => row.interval))
  ahead = intervals.count(interval => interval.estimate > 0)
  winners = intervals.count(interval => interval.verdict() is :winner)
  helping = analysis.ideas.count(idea => idea.interval.verdict() is :winner)
  hurting = analysis.ideas.count(idea => idea.interval.verdict() is :loser)
  disputed = analysis.ideas.count(idea => idea.disagreement is not none)

  variants = intervals.size.with_noun("variant", "variants")
  ideas = analysis.ideas.size.with_noun("idea", "ideas")
  var text = "Of {variants}, {how_many(ahead, "came", "came")} out ahead"
    + " and {how_many(winners, "is a winner", "are winners")}."
    + " Of {ideas}, {how_many(helping, "clearly helps", "clearly help")}"
    + " and {how_many(hurting, "clearly hurts", "clearly hurt")}."
  if disputed > 0 {
    text.add(" Tests disagree on {disputed.with_noun("idea", "ideas")}.")
  }

  text
}

fn how_many(count: Int, singular: Str, plural: Str) -> Text {
  if count == 0 { "none {singular}" } else { count.with_noun(singular, plural) }
}

pub fn disagreement_note(found: Disagreement) -> Text {
  tests_disagree = "These tests disagree by more than chance would explain"
  finding = match found.evidence {
    :spread(p_value) if p_value < 0.001 => "{tests_disagree} (p < 0.001)"
    :spread(p_value) => "{tests_disagree} (p = {p_value.to_fixed(3)})"
    :test_gap => "{tests_disagree} (their intervals don't overlap)"
    :variant_gap => "These variants disagree (their intervals don't overlap)"
  }

  "{finding}: {mention(found.best)}, but {mention(found.worst)}."
    + " The diamond is only their average, so look for what set them apart."
}

fn mention(extreme: Extreme) -> Text {
  variant = if extreme.subject is some(subject) { " for “{subject}”" } else { "" }
  "{signed(extreme.estimate)}{variant} in “{extreme.test_name}”"
}

pub table advice_label(advice: Advice) -> Str {
  :drop            => "Drop"
  :adopt           => "Adopt"
  :test_more(_)    => "Test more"
  :out_of_reach(_) => "Out of reach"
  :look_closer(_)  => "Look closer"
}

pub fn advice_line(advice: Advice, goal: Goal) -> Text {
  unsettled = "it could still be no gain, or a worthwhile one."
  groups = "{goal.group.with_commas()} a group"
  reason: Text = match advice {
    :drop => "even the top of its interval is below the worthwhile gain."
    :adopt => "it clearly helps, and the gain may be worth having."
    :test_more(tests) =>
      "{unsettled} {tests.with_noun("more test", "more tests")} of {groups} should settle it."
    :out_of_reach(limit) => "{unsettled} Testing with {groups} wouldn't settle it {within(limit)}."
      + " Try larger groups or a larger gain."
    :look_closer(:clear_variant) => "a variant's clear result goes against the average."
    :look_closer(:disagreement) => "its results disagree, so the average may hide what works."
  }

  "{advice_label(advice)}: {reason}"
}

fn within(limit: Limit) -> Text {
  match limit {
    :tests => "in {planning.max_tests} tests or fewer"
    :recipients => "within the file's limit on recipients"
  }
}

pub fn footnotes(analysis: Analysis, axis: Axis, worth: Points?, merges: [Merge]) -> List<Text> {
  confidence = "{analysis.confidence}".without_trailing_zeros()
  var notes: List<Text> = [
    "A dot is a variant's click rate minus its control's, and a diamond pools an idea's tests."
      + " Bars and diamonds span the advantages that the clicks leave plausible, and an arrow marks"
      + " one that runs off the scale.",
    "A winner's interval lies wholly above zero. “Unclear” means that there's too little evidence,"
      + " and not that there's no effect.",
    "The intervals are widened for {analysis.interval_count.with_commas()} comparisons (Bonferroni),"
      + " so that all of them hold together with {confidence}% confidence. They rest on"
      + " {analysis.test_count.with_noun("test", "tests")} and {analysis.recipients.with_commas()} emails.",
  ]

  if analysis.ideas.any(idea => idea.comparisons.any(row => row.is_control_shared)) {
    notes.push("† Several variants share this control group. A pooled total counts it once.")
  }

  if analysis.ideas.any(idea => idea.comparisons.any(row => not axis.has(row.interval.estimate))) {
    notes.push("A hollow dot lies beyond that edge of the scale. The table has its value.")
  }

  if worth is some(gain) {
    mark = if axis.has(gain) { "at the dashed line" } else { "which is beyond the scale" }
    notes.push(
      "The worthwhile gain is {signed(gain)} percentage points, {mark}. Plans assume today's click"
        + " rates, and take each idea alone."
    )
  }

  for merge in merges {
    notes.push("“{merge.new_name}” includes the variants tagged “{merge.old_name}”.")
  }

  notes
}
