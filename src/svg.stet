// Small pieces of SVG, and a guess at how much room text takes.
import markup
import unicode

pub const ink = "#1f2933"
pub const muted = "#5f6b78"
pub const paper = "#ffffff"

pub table Font | size: F64 | weight: Str {
  title        | 24.0      | "bold"
  lead         | 15.0      | "normal"
  heading      | 15.0      | "bold"
  strong       | 13.0      | "bold"
  body         | 13.0      | "normal"
  small        | 11.0      | "normal"
}

pub type Anchor = start | middle | end

pub fn px(length: F64) -> Text { length.round_to(2).without_exponent() }

pub fn text(
  x: F64,
  baseline: F64,
  content: Str,
  font: Font,
  color: Str = ink,
  anchor: Anchor = :start,
) -> Html {
  """
    <text x="{px(x)}" y="{px(baseline)}" font-size="{px(font.size)}" font-weight="{font.weight}" fill="{color}" text-anchor="{anchor.name}">{content}</text>
    """
}

// Text that's cut short to fit keeps the whole of itself as a tooltip.
pub fn fitted_text(x: F64, baseline: F64, content: Str, font: Font, color: Str, room: F64) -> Html {
  shown = font.shorten(content, room)
  element = text(x, baseline, shown, font, color)
  if shown == content { element } else { "<g><title>{content}</title>{element}</g>" }
}

pub fn line(from: (F64, F64), to: (F64, F64), color: Str, width: F64 = 1.0) -> Html {
  """
    <line x1="{px(from.0)}" y1="{px(from.1)}" x2="{px(to.0)}" y2="{px(to.1)}" stroke="{color}" stroke-width="{px(width)}"/>
    """
}

pub fn dashed_line(from: (F64, F64), to: (F64, F64), color: Str) -> Html {
  """
    <line x1="{px(from.0)}" y1="{px(from.1)}" x2="{px(to.0)}" y2="{px(to.1)}" stroke="{color}" stroke-width="1.5" stroke-dasharray="5 4"/>
    """
}

pub fn rect(x: F64, y: F64, width: F64, height: F64, color: Str) -> Html {
  """
    <rect x="{px(x)}" y="{px(y)}" width="{px(width)}" height="{px(height)}" fill="{color}"/>
    """
}

pub fn polygon(corners: [(F64, F64)], color: Str) -> Html {
  points = corners.map(((x, y)) => "{px(x)},{px(y)}").join(" ")
  """
    <polygon points="{points}" fill="{color}"/>
    """
}

// An SVG can't measure its own text, so this estimates Helvetica's widths, a little generously.
pub fn Font.width(self, content: Str) -> F64 {
  var ems = 0.0
  for grapheme in unicode.graphemes(content) { ems += ems_of(grapheme) }
  ems * @size * (if @weight == "bold" { 1.1 } else { 1.0 })
}

fn ems_of(grapheme: Str) -> F64 {
  if unicode.display_width(grapheme) > 1 { return 1.3 }  // Emoji and East Asian scripts.
  if " ijlI.,:;'!|/".contains(grapheme) { return 0.28 }
  if "frt()-“”".contains(grapheme) { return 0.34 }
  if "mwMW@%…—".contains(grapheme) { return 1.0 }
  if grapheme[0] is 'a'..='z' | '0'..='9' { 0.56 } else { 0.78 }
}

pub fn Font.shorten(self, content: Str, room: F64) -> Text {
  if @width(content) <= room { return content }

  var kept = "", used = @width("…")
  for grapheme in unicode.graphemes(content) {
    used += @width(grapheme)
    if used > room { break }
    kept.add(grapheme)
  }

  "{kept.trim_end()}…"
}
