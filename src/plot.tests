// One point is ten pixels, and zero is at 150.
const plot = Plot { axis: Axis { low: -5, high: 10, step: 5 }, left: 100.0, width: 150.0 }

fn bar(low: Points, estimate: Points, high: Points) -> Text {
  plot.dot_and_bar(Interval { low, estimate, high }, 20.0, "red").xml()
}

fn diamond(low: Points, estimate: Points, high: Points) -> Text {
  plot.diamond(Interval { low, estimate, high }, 20.0, "red").xml()
}

test "a dot is at the estimate, and its bar spans the interval" {
  drawn = bar(-1, 2, 6.5)
  expect drawn.contains(`x1="140" y1="20" x2="215" y2="20"`) and drawn.contains(`cx="170" cy="20"`)
  expect not drawn.contains("arrow")
}

test "a bar that leaves the scale ends in arrows" {
  drawn = bar(-8, 30, 60)
  expect drawn.contains(`x1="100" y1="20" x2="250" y2="20"`)
  expect drawn.count("arrow") == 2
  expect not bar(-5, 0, 10).contains("arrow")
}

test "a diamond's tips are the interval's ends" {
  expect diamond(-1, 2, 6).contains(`points="140,20 170,12 210,20 210,20 170,28 140,20"`)
}

test "a diamond that leaves the scale is cut, and not squeezed" {
  drawn = diamond(-1, 2, 18)
  expect drawn.contains(`points="140,20 170,12 250,16 250,24 170,28 140,20"`)
  expect drawn.count("arrow") == 1
}

test "a diamond that's narrower than a pixel still shows" {
  expect diamond(-0.01, 0, 0.01).contains(`x1="150" y1="12" x2="150" y2="28"`)
}

test "ticks are labeled without needless zeros" {
  labels = plot.tick_labels(0.0).xml()
  expect [">−5<", ">0<", ">+5<", ">+10<"].all(label => labels.contains(label))
}

test "the grid has a line at each tick, and only zero's is dark" {
  lines = plot.grid(10.0, 40.0).map(line => line.xml())
  expect lines.size == 4
  for at, x in [100, 150, 200, 250] {
    expect lines[at].contains("x1=\"{x}\" y1=\"10\" x2=\"{x}\" y2=\"40\"")
    expect lines[at].contains(ink) == (x == 150)
  }
}

test "an arrow points outward, from the edge that its interval crosses" {
  expect bar(-8, 0, 3).contains(`points="100,15.5 92,20 100,24.5"`)
  expect bar(-3, 0, 12).contains(`points="250,15.5 258,20 250,24.5"`)
}

// On each edge, just beyond it, and anywhere else.
test "every bar has one dot, which is solid at its estimate or else hollow inside the edge" (
  anywhere: i8,
) {
  for estimate in [-5.01, -5, 10, 10.01, Points.units(Int(anywhere) * 20)] {
    drawn = bar(estimate - 20, estimate, estimate + 20)
    expect drawn.count("<circle") == 1
    if -5 <= estimate <= 10 {
      x = px(150.0 + F64(estimate.units) / 10.0)
      expect drawn.contains("<circle cx=\"{x}\" cy=\"20\" r=\"3.5\" fill=\"red\"/>")
    } else {
      // The arrows are outside 100 to 250, so the dot is clear of them.
      x = if estimate < 0 { 106 } else { 244 }
      expect drawn.contains(
        "<circle cx=\"{x}\" cy=\"20\" r=\"3.5\" fill=\"#ffffff\" stroke=\"red\""
      )
    }
  }
}

test "the worthwhile gain is a dashed line, as far as the edge of the scale" {
  (worth, x): (Points, Int) = each((0.5, 155), (10, 250))
  line = plot.worth_line(worth, 10.0, 40.0)?.xml() else panic("it's on the scale")
  expect line.contains("x1=\"{x}\" y1=\"10\" x2=\"{x}\" y2=\"40\"") and line.contains("dasharray")
  expect plot.worth_line(10.01, 10.0, 40.0) is none
}
