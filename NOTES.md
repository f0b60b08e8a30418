# Notes

## Rules that must always hold
1. A variant is called a winner only when its adjusted interval lies wholly above zero.
2. If no subject line makes any difference, a chart at 95% confidence crowns something at most one
   time in twenty, however many tests it has.
3. A control group that several variants share is counted once in pooled totals. One that's repeated
   under several test names never counts twice in a pooled total either, even after a merge.
4. A test with no clicks still gets an interval with real width.
5. Every variant in the file is on the chart once, with its own test's control, under its idea or the
   one that it was merged into. A row that can't be right stops the command, and is never skipped or
   guessed at.
6. The picture says what the table says: each dot, bar and diamond is on its own row, in its
   verdict's color, and at its numbers as far as the scale reaches. The headings name the side that
   did better. Every variant has exactly one dot, which is solid only when it's at its printed
   number.
7. An idea whose tests clearly disagree has a note that says so. An idea with both a Winner and a
   Worse always has a note.
8. An idea is dropped only when its adjusted interval lies wholly below the worthwhile gain, and it
   has no Winner that reaches that gain. It's adopted only when its interval lies wholly above zero,
   and it has no Worse.
9. Adding a plan's tests to the file makes that idea's interval narrower than the worthwhile gain,
   and no fewer would.
10. Asking for advice or the table never changes an interval or a verdict.
11. `-o` saves the chart or table whole or not at all, and never over the input, unless a pipe hides
    that. It's refused with exit code 1, whether the input is named or given with `<` or `<>`, and
    however much of it a script has read.
12. A properly quoted remark beside a group's counts never changes the answer.

## Other rules that a user would notice
README.md gives the rest.

### Reading the file
- Standard input is read from wherever a script left off.
- The separator is the first of a comma, a semicolon, a tab and a bar with which the first row that
  isn't empty names the five columns. Each of the five has to appear just once.
- A test or an idea is shown as it's first spelled. In any cell, a run of spaces of any kind counts
  as one, and it doesn't matter how an accent was typed.
- A letter with accents loses the invisible characters after it, as the bare letter does. An emoji
  such as 1️⃣ or ‼️ keeps just its one U+FE0F there. U+FE0E asks for text and not an emoji, so it goes.
- Inside a quoted cell, a line break is an LF or a CR. Unicode's other separators can't end a row, so
  they're spaces.
- A variant has one idea. The same subject twice in a test is refused, since it's probably a row
  that was pasted twice. Subjects that differ in case are different.
- Controls' subjects are compared across tests as they are within one. Matching controls in tests
  with no idea in common are taken to be different groups, so the footnote's emails include both.
- A mistake in the `--merge` values themselves is reported before the file is read. A name that
  isn't an idea is reported only once the file is accepted, and is quoted with any spaces around it.

### Numbers and notes
- Intervals are rounded outward to 0.01 of a point before they're judged, so a winner's printed
  lower end is at least +0.01.
- Rates and advantages are rounded to the nearest 0.01, and exactly half a hundredth goes away from
  zero, wherever it's printed. An average of several tests counts as a tie if it's within a
  ten-billionth of a point of one.
- An idea that only one test tried still gets a diamond, which counts as a comparison.
- The threshold for Cochran's Q doesn't follow `--confidence`.
- A note about variants names the one with the highest lower end, and then the one with the lowest
  upper end, taking the first on the chart in a tie. Ends that touch aren't a gap.
- An idea with either kind of note is counted in the summary's "Tests disagree on".

### The chart
- Tests, and the ideas within them, appear in the order that the file first names them.
- Winners and ideas that help are green, those that do worse are red, and unclear ones are gray.
- The pooled row shows no click rates, since its advantage is a weighted average of the tests' own,
  and can differ from what the totals suggest.
- An interval more than three times as wide as the median may run off the scale, with an arrow. A
  dot that's off the scale is drawn hollow, just inside the edge that it's beyond, and only then
  does a footnote explain that. The table always has the whole interval.
- Text that's too long for its column is cut short, and a tooltip has all of it.
- The footnotes for merges come after all the others.

### Advice
- On the chart, an idea's advice goes under its diamond and any note.
- An idea never trades "Drop" for "Adopt". If it "Helps" by too little on average, but a variant
  stops it being dropped, it gets "Look closer".
- An idea with no note that gets "Look closer" is told that "a variant's clear result goes against
  the average."
- The limit of a billion is on `--group`. The default group is the median, however large that is.
- "Out of reach" says so when the file's limit on recipients left room for fewer than 100 tests.
- A worthwhile gain at the very edge of the scale gets its dashed line. The footnote says when the
  gain is beyond the scale.
