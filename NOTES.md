# Notes

## Rules that must always hold
1. A variant is called a winner only when its adjusted interval lies wholly above zero.
2. If no subject line makes any difference, a chart at 95% confidence crowns something at most one
   time in twenty, however many tests it has.
3. A control group that several variants share is counted once in pooled totals. One that's repeated
   under several test names never counts twice in a pooled total either, even after a merge.
4. A test with no clicks still gets an interval with real width.
5. Every variant in the file is on the chart once, under its idea or the one that it was merged
   into. A row that can't be right stops the command, and is never skipped or guessed at.
6. The picture says what the table says: each dot, bar and diamond is on its own row, in its
   verdict's color, and at its numbers as far as the scale reaches. The headings name the side that
   did better. Every variant has exactly one dot, which is solid only when it's at its printed
   number.
7. An idea whose tests clearly disagree has a note that says so. An idea with both a Winner and a
   Worse always has a note.
8. An idea is dropped only when its adjusted interval lies wholly below the worthwhile gain, and
   adopted only when it lies wholly above zero.
9. Adding a plan's tests to the file makes that idea's interval narrower than the worthwhile gain,
   and no fewer would.
10. Asking for advice or the table never changes an interval or a verdict.
11. A merge loses no variant and repeats none, and each keeps its own test's control.
12. `-o` never replaces the file that the input is read from, unless a pipe hides that.
13. A properly quoted remark beside a group's counts never changes the answer.
14. An idea with a Worse is never adopted, and one with a Winner that reaches the worthwhile gain is
    never dropped.

## Other rules that a user would notice
- Every bar and diamond on the chart is one family of comparisons. So adding a test to the file
  widens every interval a little, and can take a crown away.
- Intervals are rounded outward to 0.01 of a point before they're judged, so a winner's printed
  lower end is at least +0.01.
- Rates and advantages are rounded to the nearest 0.01, and exactly half a hundredth goes away from
  zero, wherever it's printed. An average of several tests counts as a tie if it's within a
  ten-billionth of a point of one.
- Winners and ideas that help are green, those that do worse are red, and unclear ones are gray.
- The confidence is at least 50 and below 100, so that 0.95 isn't taken for 0.95%.
- Columns may be in any order, and other columns and empty rows are ignored. Each of the five
  columns appears once. The file has to be UTF-8.
- The separator is the first of a comma, a semicolon, a tab and a bar with which the first row that
  isn't empty names the five columns. If there's none, the file is refused, and the message comes
  from a guess at the separator, which a remark of several lines can mislead.
- Names of columns, tests and ideas ignore case, and the first spelling is shown. In any cell, a run
  of spaces of any kind counts as one, and it doesn't matter how an accent was typed.
- A letter with accents loses the invisible characters after it, as the bare letter does. An emoji
  such as 1️⃣ or ‼️ keeps just its one U+FE0F there. U+FE0E asks for text and not an emoji, so it goes.
- A line break is an LF or a CR. Unicode's other separators can't end a row, so they're spaces.
- A variant has one idea. The same subject twice in a test is refused, since it's probably a row
  that was pasted twice. Subjects that differ in case are different.
- Controls' subjects are compared across tests as they are within one. Matching controls in tests
  with no idea in common are taken to be different groups, so the footnote's emails include both.
- Counts are whole numbers without separators. A file may have a trillion recipients in all, which
  is as far as the arithmetic is tested.
- Tests, and the ideas within them, appear in the order that the file first names them.
- An idea that only one test tried still gets a diamond, which counts as a comparison.
- The threshold for Cochran's Q doesn't follow `--confidence`.
- A note about variants names the one with the highest lower end, and then the one with the lowest
  upper end, taking the first on the chart in a tie. Ends that touch aren't a gap.
- An idea with either kind of note is judged "on average", and is counted in the summary's "Tests
  disagree on".
- The pooled row shows no click rates, since its advantage is a weighted average of the tests' own,
  and can differ from what the totals suggest.
- An interval more than three times as wide as the median may run off the scale, with an arrow. A
  dot that's off the scale is drawn hollow, just inside the edge that it's beyond, and only then
  does a footnote explain that. The table always has the whole interval.
- Text that's too long for its column is cut short, and a tooltip has all of it.
- An idea never trades "Drop" for "Adopt". If it "Helps" by too little on average, but a variant
  stops it being dropped, it gets "Look closer".
- With no note, that line reads "Look closer: a variant's clear result goes against the average."
- The limit of a billion is on `--group`. The default group is the median, however large that is.
- "Out of reach" says so when the file's limit on recipients left room for fewer than 100 tests.
- A worthwhile gain at the very edge of the scale gets its dashed line. The footnote says when the
  gain is beyond the scale.
- A mistake in the `--merge` values themselves is reported before the file is read. A name that
  isn't an idea is reported only once the file is accepted, and is quoted with any spaces around it.
- A merge that would pool a copied control is refused, as the file would be if it had been retagged
  by hand. Counting the control once would be a guess that the two tests were one send.
- The footnotes for merges come after all the others.
- `--title` has no effect on the table.
- The chart or table is saved whole or not at all. An `-o` that names the input is refused with exit
  code 1, whether the input is named or given with `<` or `<>`, and however much of it a script has
  read. A pipe hides its source, so `cat in.csv | subject-lines - -o in.csv` can't be caught.
- Standard input is read from wherever a script left off.
