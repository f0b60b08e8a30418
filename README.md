# Subject line test intervals

Turns a newsletter's subject line tests into one SVG. Each variant's advantage over its control is a
dot with an uncertainty bar, each idea's tests are pooled into a diamond, and a table beside them
gives the numbers and a verdict. A note marks each idea whose tests or variants disagree. It
can also advise on what to do next with each idea, and list the ideas in a CSV table.

    stet build -o tmp/subject-lines
    tmp/subject-lines examples/newsletter.csv -o tmp/chart.svg
    tmp/subject-lines - --confidence 90 --title "Spring tests" < examples/newsletter.csv > tmp/spring.svg
    tmp/subject-lines examples/newsletter.csv --worth 1 -o tmp/advice.svg
    tmp/subject-lines examples/newsletter.csv --worth 1 --group 4000 --csv
    tmp/subject-lines examples/newsletter.csv --merge "Use their name=Ask a question" --csv

The confidence is 95% unless you choose another. The command exits with 1 if it refuses the input,
naming any line at fault, and with 2 for a wrong option or a file that can't be read or written.
Output that the shell sends onto the input, with `>`, `>>` or `1<>`, isn't caught.

## The file
A CSV file with a row for each group of recipients. Each test has one row whose idea is `control`,
and one or more variants, each tagged with the idea that it tries. Clicks count people, once each.

    test,idea,subject,recipients,clicks
    Apr 7,control,Slugs & snails: a field guide,2000,74
    Apr 7,Ask a question,What's eating your lettuce?,2000,139
    Apr 7,Create urgency,Act now before the slugs do,2000,46

Cells may also be separated by semicolons, tabs or bars, and the header alone decides which.

Variants that share a control belong under one test name. A file is refused if two tests have an
idea in common, and controls with the same subject, recipients and clicks, since a copy would count
twice. If they really were two sends, give the controls different subjects, such as by adding the
date.

In any cell, and in `--merge` names, an invisible character is dropped if it stands alone, as a
zero-width space does. It's also dropped if it follows an ASCII character, punctuation, or a Latin,
Greek or Cyrillic letter, unless it's part of an emoji such as 1️⃣ or ‼️. Emoji, flags and scripts such
as Persian keep their joiners and selectors, and so do symbols such as €. One that's kept still makes
two texts differ, so it can split an idea, or hide a copied control or a row that was pasted twice.

Two stray quotes make one cell of all the rows between them. So a row is refused if a cell in any of
the five columns has a line break with visible text on both sides. A break at a cell's start or end
is dropped, and other columns may hold breaks. Stray quotes that leave only such breaks aren't
caught, so two in a column of remarks can still swallow the rows between them.

## Merging ideas
`--merge OLD=NEW` joins an idea that was tagged under two names, and may be given several times. The
variants tagged OLD join NEW's section, in the order of their tests. The joined idea stands where the
earliest of its parts stood, under NEW as the file first spells it. It has one diamond, which is one
comparison, and its verdict, note, advice and plan come from all its variants. The chart gets a
footnote for each merge, in the order given.

The value is split at its first `=`, so OLD can't hold one. Names are matched as the file's are,
ignoring case and extra spaces. The command exits with 2 unless both are ideas in the file, which
`control` isn't. Several ideas may be merged into one, but no name may be OLD twice, or both an OLD
and a NEW.

A merge that would give an idea in common to two tests with matching controls is refused with 1, as
such a file is. The message names both tests.

Merge ideas for what they mean, and not for how they did. The intervals don't allow for trying
several merges and keeping the one that crowns something.

## Advice
`--worth POINTS` turns advice on. It's the smallest gain in click rate that's worth having, from 0.01
to 100 percentage points, with two decimals at most. The chart marks it with a dashed line, if it's
on the scale. Under each diamond goes the first of these that fits its printed interval:

1. **Drop**, if its upper end is below that gain, even if the idea "Helps".
2. **Adopt**, if it "Helps".
3. **Test more**, if it has a plan.
4. **Out of reach**.

An idea with a disagreement note gets **Look closer** instead, and no plan. It keeps "Drop" only if
every variant's printed advantage is below the gain, and "Adopt" only if every one is above zero.

An idea with no note gets **Look closer** in place of "Drop" if it has a Winner whose printed
advantage is at least the gain, and in place of "Adopt" if it has a Worse. It gets no plan, no note
and no "on average".

A plan is the fewest further tests, from 1 to 100, that would make the idea's printed interval
narrower than the gain, so that it can't hold both that and zero. Each planned test has one variant
and its own control, of `--group N` recipients each, from 1 to a billion. By default that's the
median of the tests' controls, or the lower of two middle ones. Both groups are taken to click at the
rate of the pooled row's two totals together, rounded up to a whole click. Each test is one more
comparison, and a plan can't take the file past a trillion recipients. Each idea is planned alone, so
following several plans at once, or getting other click rates, can take more tests.

## The table
`--csv` prints a row for each idea in place of the chart, or saves them with `-o`.

    idea,advantage,low,high,verdict,advice,tests,group
    Number,0.30,-1.28,1.87,Unclear,Test more,23,1300
    Emoji,0.04,-1.71,1.78,Unclear on average,Look closer,,

The last two cells are filled only for "Test more", and without `--worth` the advice is empty too.
Names are written as they are, so a spreadsheet may take one that starts with `=`, `+`, `-` or `@`
for a formula.

## The statistics
- **A bar** joins the two click rates' exact (Clopper-Pearson) limits by Newcombe's square-and-add
  method. It has real width even with no clicks. It usually errs on the wide side, but can be too
  narrow when a tiny group is set against a large one whose rate is very different.
- **Multiple comparisons** are allowed for by Bonferroni's method, over all the bars and diamonds.
- **A diamond** is the Mantel-Haenszel average of the tests' differences, with Korn-Graubard limits.
  Those allow for one more click where it would weigh most, as Fay and Feuer's do. A test's variants
  with the same idea are merged first, so their control counts once. It's the average of the tests
  that were run, and doesn't predict the next one. Like a bar, it can be too narrow, when its tests
  are very lopsided.
- **Tests disagree** when Cochran's Q has p below 0.05. That p is approximate when clicks are few.
  They also disagree when one test's adjusted interval lies wholly above another's.
- **Variants disagree** when one's printed interval lies wholly above another's, in the same test or
  not. An idea gets that note only if its tests don't disagree.

## What's proved, and what isn't
The proofs about the results start from the tests as they were read and merged, and stop before the
chart or table is written. None of them says that an interval is wide enough for its confidence.
That, and the formulas for the limits, are only tested.

Proved:
- Given its interval, a variant gets the word "Winner" exactly when that lies wholly above zero, and
  "Worse" exactly when it lies wholly below. The same goes for an idea's "Helps" and "Hurts".
- A winning variant had a higher click rate than its control, and a worse one had a lower rate. That
  an idea's verdict points the same way as its tests is only tested.
- A variant's advantage is the exact difference of the two rates, to the nearest hundredth of a
  point, with a tie rounded away from zero. The rounding of a diamond's average, and of a test's
  advantage in a note, is only tested.
- Each idea that was tried has one section. That has one row for each of the idea's variants, with
  its own test's name and control, and no other rows.
- An idea's totals, and the list of tests that its diamond and any note about tests come from, have
  each of its variants once, and the control of each test that tried it once.
- The allowed chance of error, such as 5% at 95% confidence, is split equally among the ends of all
  the bars and diamonds. Each bar is worked out from that share and its own variant's and control's
  counts, and each diamond from that share and its idea's tests.
- Every bar and diamond has some width, because the code sets a minimum. That the formulas always
  give more than this minimum is only tested.
- If neither group had a click, the bar reaches to both sides of zero, by at least about one click's
  worth. With 999 people in each group, that's 0.1 of a point each way.
- If one test's adjusted interval for an idea lies wholly above another's, the idea gets a note.
  A test's variants of that idea are added together for this, as they are for the diamond.
- An idea also gets a note if one variant's interval lies wholly above another's, so it always has
  one if it has both a Winner and a Worse. It gets none unless its tests or its variants disagree.
- Once a test's rows have been gathered, one becomes its control and every other one a variant, or
  else the file is refused.
- In a file that's accepted, no idea's total has two controls with the same subject, recipients and
  clicks, even after a merge. Nothing else is taken for a copied control. A copy that differs at all
  still counts twice, even if the difference is a capital letter or an invisible character that
  was kept.
- Merging loses no variant and repeats none, and each keeps its test, its place there and its
  control. Those tagged OLD take the name NEW and nothing else changes, so with no merges the tests
  stay as they are. Reading the `--merge` values, and matching their names to the file's, is only
  tested.
- An idea is dropped only when its interval lies wholly below the worthwhile gain, and adopted only
  when it lies wholly above zero. Each idea gets exactly the advice that the rules above give it.
- An idea with a Worse is never adopted, and one with a Winner whose printed advantage reaches the
  worthwhile gain is never dropped.
- If a plan's tests get exactly the clicks that it assumes, and nothing else is added to the file,
  they make that idea's interval narrower than the gain, and no fewer would. Real results may take
  more tests, or fewer. An idea is out of reach only if no such plan fits the limits. Counting the
  file's recipients, for the limit of a trillion, is only tested.

Checked on every run, where a failure would stop the command with no chart:
- The series behind the exact limits converges, and an estimate can be rounded and lies inside its
  interval. Given valid counts and totals, it's proved that nothing else stops an interval being
  worked out.
- Numbers in the rest of the program stay within their limits, such as a trillion for a total.

Only tested:
- The limits and the pooled average, against separately computed values. Exact sums and simulations
  show that false winners are no commoner than promised, for the group sizes that were tried.
- That a test with no clicks gets an interval wide enough for all the rates that could give none,
  and that a diamond with no clicks leaves that room for any one of its groups.
- Choosing the separator, reading the file's cells whatever its remarks hold, dropping invisible
  characters, telling which names and subjects are the same, gathering the rows into tests, and
  which files are refused.
- Cochran's Q, with cases just on each side of p = 0.05. So it's only tested that tests which agree
  seldom get a note, and that a note names the right two.
- That a note about variants names the right two, and the words of each note.
- The summary and the footnotes, and that a chart or table is saved whole, even in a crash, and that
  `-o` never replaces the input, unless a pipe hides that.
- The options, the default group size, the words of the advice, the dashed line and the table's
  cells. That asking for advice or the table changes no interval or verdict is also only tested,
  though the analysis is never given those options.
- Where a joined idea stands, and that a merged chart or table is that of a file retagged by hand,
  apart from the merges' footnotes.
- The drawing, with each verdict's color, the headings of the columns and of the plot's two sides,
  and the line at zero. A script reads three charts of 5,000 variants back, and checks that each
  appears once, with its counts, advantage, verdict and color, and that each mark is on its row at
  the printed numbers. A dot that's beyond the scale has to be hollow, and just inside that edge.
