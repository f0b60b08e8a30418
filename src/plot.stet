// Draws the dots, bars and diamonds, in a column of the table.
import markup
import ./axis { Axis }
import ./intervals { Interval, Points }
import ./svg { ink, muted, paper, px }
import ./wording

const grid_color = "#e8ebef"
const worth_color = "#2563b0"
const dot_radius = 3.5
const hollow_inset = 6.0  // This keeps a hollow dot clear of the arrow, which starts at the edge.
const diamond_half_height = 8.0

pub data Plot { axis: Axis, left: F64, width: F64 }

fn Plot.x(self, value: Points) -> F64 { @left + @width * @axis.position(value) }

// A bar that runs off the scale is cut at its edge, where it gets an arrow.
fn Plot.visible_x(self, value: Points) -> F64 { @x(value.clamp(@axis.low, @axis.high)) }

pub fn Plot.tick_labels(self, baseline: F64) -> Html {
  labels = @axis.ticks().map(tick => {
    label = wording.signed(tick).without_trailing_zeros()
    svg.text(@x(tick), baseline, label, :small, if tick == 0 { ink } else { muted }, :middle)
  })

  "<g class=\"ticks\">{labels}</g>"
}

pub fn Plot.grid(self, top: F64, bottom: F64) -> List<Html> {
  @axis.ticks().map(tick => {
    svg.line((@x(tick), top), (@x(tick), bottom), if tick == 0 { ink } else { grid_color })
  })
}

pub fn Plot.worth_line(self, worth: Points, top: F64, bottom: F64) -> Html? {
  if not @axis.has(worth) { return none }
  svg.dashed_line((@x(worth), top), (@x(worth), bottom), worth_color)
}

pub fn Plot.dot_and_bar(self, interval: Interval, y: F64, color: Str) -> Html {
  bar = svg.line((@visible_x(interval.low), y), (@visible_x(interval.high), y), color, 2.0)
  "<g class=\"bar\">{bar}{@dot(interval.estimate, y, color)}</g>{@arrows(interval, y, color)}"
}

// A hollow dot is filled with the page's color, so that its bar doesn't show through it.
fn Plot.dot(self, estimate: Points, y: F64, color: Str) -> Html {
  if @axis.has(estimate) {
    return """
      <circle cx="{px(@x(estimate))}" cy="{px(y)}" r="{px(dot_radius)}" fill="{color}"/>
      """
  }

  x = if estimate < @axis.low { @left + hollow_inset } else { @left + @width - hollow_inset }
  """
    <circle cx="{px(x)}" cy="{px(y)}" r="{px(dot_radius)}" fill="{paper}" stroke="{color}" stroke-width="1.5"/>
    """
}

// The diamond is tallest at the estimate, and its tips are the interval's ends.
pub fn Plot.diamond(self, interval: Interval, y: F64, color: Str) -> Html {
  corners = [interval.low, interval.estimate, interval.high].map(
    value => value.clamp(@axis.low, @axis.high)
  )
  upper = corners.map(value => (@x(value), y - half_height_at(value, interval)))
  lower = corners.reversed().map(value => (@x(value), y + half_height_at(value, interval)))

  // The spine keeps a diamond visible when it's narrower than a pixel.
  spine = svg.line(upper[1], lower[1], color, 2.0)
  "<g class=\"diamond\">{svg.polygon(upper + lower, color)}{spine}</g>{@arrows(interval, y, color)}"
}

// This is 0 at a tip, but not where the edge of the scale cuts the diamond short.
fn half_height_at(value: Points, interval: Interval) -> F64 {
  if value == interval.estimate { return diamond_half_height }
  tip = if value < interval.estimate { interval.low } else { interval.high }
  diamond_half_height * F64((value - tip).units.abs()) / F64((interval.estimate - tip).units.abs())
}

fn Plot.arrows(self, interval: Interval, y: F64, color: Str) -> List<Html> {
  var arrows = List<Html>()
  if interval.low < @axis.low { arrows.push(arrow(@left, -8.0, y, color)) }
  if interval.high > @axis.high { arrows.push(arrow(@left + @width, 8.0, y, color)) }
  arrows
}

fn arrow(x: F64, length: F64, y: F64, color: Str) -> Html {
  "<g class=\"arrow\">{svg.polygon([(x, y - 4.5), (x + length, y), (x, y + 4.5)], color)}</g>"
}
