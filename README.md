# Subject line test intervals

A newsletter team that runs many small subject line tests will see some variants come out ahead by
luck. This command tells those from the real winners. It reads the team's recipient and click counts
from a CSV file, and draws an SVG chart of each variant's advantage over its control, with its
uncertainty. It also pools the tests of each idea, such as asking a question, and can advise on what
to do with that idea next.

## An example
Build the command, and chart the sample file:

    stet build -o tmp/subject-lines
    tmp/subject-lines examples/newsletter.csv -o tmp/chart.svg

Open tmp/chart.svg in a browser. It begins with this summary:

> Of 21 variants, 14 came out ahead and 1 is a winner.
> Of 5 ideas, 1 clearly helps and 1 clearly hurts.
> Tests disagree on 1 idea.

This command lists the same ideas as a table, with advice for a team that wants to gain at least one
percentage point in click rate:

    tmp/subject-lines examples/newsletter.csv --worth 1 --csv

It prints:

    idea,advantage,low,high,verdict,advice,tests,group
    Ask a question,1.94,0.84,3.06,Helps,Adopt,,
    Lead with a number,0.44,-0.84,1.74,Unclear,Test more,30,1000
    Add an emoji,0.33,-1.07,1.72,Unclear on average,Look closer,,
    Create urgency,-1.45,-2.64,-0.29,Hurts,Drop,,
    Use their name,0.80,-1.29,2.92,Unclear,Test more,34,1000

So asking a question raised the click rate by about 1.94 points, and the true gain is plausibly from
0.84 to 3.06. Leading with a number may or may not help, and 30 more tests with 1,000 people in each
group should settle it.

## What the verdicts mean
The chart has a section for each idea. A variant's dot is its advantage, which is its click rate
minus its control's, in percentage points. Its bar is the interval of advantages that the clicks
leave plausible. A diamond shows the same for all of the idea's tests together.

| If the interval | A variant is | An idea |
|-|-|-|
| lies wholly above zero | a **Winner** | **Helps** |
| lies wholly below zero | **Worse** | **Hurts** |
| includes zero | **Unclear** | is **Unclear** |

"Unclear" means that there's too little evidence, and not that there's no effect. The intervals are
widened so that all of them hold at once, with 95% confidence. So adding a test to the file widens
the others a little, and can take a crown away.

If an idea's tests or variants disagree, a note under its diamond says so, and its verdict only
holds "on average".

## Writing your own file
The file is CSV in UTF-8, with a row for each group of recipients. Each test has one row whose idea
is `control`, and one or more variants, each tagged with the idea that it tries. Clicks count people,
once each. These rows are from the sample:

    test,idea,subject,recipients,clicks
    Apr 7,control,Slugs & snails: a field guide,2000,74
    Apr 7,Ask a question,What's eating your lettuce?,2000,139
    Apr 7,Create urgency,Act now before the slugs do,2000,46

The five columns may be in any order, and other columns and empty rows are ignored. Cells may also be
separated by semicolons, tabs or bars, and the header alone decides which. Counts are whole numbers
without separators. The names of columns, tests and ideas ignore case.

Variants that share a control belong under one test name. A file is refused if two tests have an
idea in common, and controls with the same subject, recipients and clicks, since a copy would count
twice. If they really were two sends, give the controls different subjects, such as by adding the
date.

Two stray quotes make one cell of all the rows between them. So a row is refused if a cell in any of
the five columns has a line break with visible text on both sides. A break at a cell's start or end
is dropped, and other columns may hold breaks.

In any cell, and in `--merge` names, an invisible character is dropped if it stands alone, as a
zero-width space does. It's also dropped if it follows an ASCII character, punctuation, or a Latin,
Greek or Cyrillic letter, unless it's part of an emoji such as 1️⃣ or ‼️. Emoji, flags and scripts such
as Persian keep their joiners and selectors, and so do symbols such as €.

## Options
Give the file's name, or `-` to read standard input. The result is printed unless you save it.

| Option | What it does |
|-|-|
| `-o FILE` | It saves the result, and refuses to save it over the input. |
| `--title TEXT` | It sets the chart's heading, and has no effect on the table. |
| `--confidence PERCENT` | It replaces 95 with another number that's at least 50 and below 100. |
| `--csv` | It gives the table of ideas in place of the chart. |
| `--worth POINTS` | It turns advice on, and sets the smallest gain that's worth having. |
| `--group N` | It sets the size of each group in a planned test, and needs `--worth`. |
| `--merge OLD=NEW` | It joins an idea that was tagged under two names. |

The command exits with 1 if it refuses the input, naming any line at fault, and with 2 for a wrong
option or a file that can't be read or written.

In the table, the last two cells are filled only for "Test more", and without `--worth` the advice is
empty too.

### Advice
The gain that you give `--worth` is from 0.01 to 100 percentage points, with two decimals at most.
The chart marks it with a dashed line, if it's on the scale. Each idea gets the first of these that
fits its printed interval:

1. It gets **Drop** if its upper end is below that gain, even if it "Helps".
2. It gets **Adopt** if it "Helps".
3. It gets **Test more** if it has a plan.
4. Otherwise it's **Out of reach**.

An idea with a disagreement note gets **Look closer** instead, and no plan. It keeps "Drop" only if
every variant's printed advantage is below the gain, and "Adopt" only if every one is above zero.

An idea with no note gets **Look closer** in place of "Drop" if it has a Winner whose printed
advantage is at least the gain, and in place of "Adopt" if it has a Worse. It gets no plan, no note
and no "on average".

A plan is the fewest further tests, from 1 to 100, that would make the idea's printed interval
narrower than the gain, so that it can't hold both that and zero. Each planned test has one variant
and its own control, of `--group N` recipients each, from 1 to a billion. By default that's the
median of the tests' controls, or the lower of two middle ones. Both groups are taken to click at the
rate of the pooled row's two totals together, rounded up to a whole click. Each test is one more
comparison, and a plan can't take the file past its limit on recipients.

### Merging ideas
With `--merge OLD=NEW`, the variants tagged OLD join NEW's section, in the order of their tests. The
joined idea stands where the earliest of its parts stood, under NEW as the file first spells it. It
has one diamond, which is one comparison, and its verdict, note, advice and plan come from all its
variants. The option may be given several times, and the chart gets a footnote for each merge, in
the order given.

The value is split at its first `=`, so OLD can't hold one. Names are matched as the file's are,
ignoring case and extra spaces. The command exits with 2 unless both are ideas in the file, which
`control` isn't. Several ideas may be merged into one, but no name may be OLD twice, or both an OLD
and a NEW.

A merge that would give an idea in common to two tests with matching controls is refused with 1, as
such a file is. The message names both tests.

## The statistics
- **A bar** joins the two click rates' exact (Clopper-Pearson) limits by Newcombe's square-and-add
  method. It has real width even with no clicks, and usually errs on the wide side.
- **Multiple comparisons** are allowed for by Bonferroni's method, over all the bars and diamonds.
- **A diamond** is the Mantel-Haenszel average of the tests' differences, with Korn-Graubard limits.
  Those allow for one more click where it would weigh most, as Fay and Feuer's do. A test's variants
  with the same idea are merged first, so their control counts once.
- **Tests disagree** when Cochran's Q has p below 0.05. They also disagree when one test's adjusted
  interval lies wholly above another's.
- **Variants disagree** when one's printed interval lies wholly above another's, in the same test or
  not. An idea gets that note only if its tests don't disagree.

## Limits
Some mistakes in a file aren't caught:
- A file that's cut short inside its last count is accepted, so 60 clicks can be read as 6.
- Two stray quotes in a column of remarks, such as ditto marks, can swallow the rows between them.
  Nor are stray quotes caught elsewhere, if they leave a line break only at a cell's start or end.
- A copied control that differs at all, even by a capital letter, counts twice.
- An invisible character that's kept still makes two texts differ. So it can split an idea, or hide a
  copied control or a row that was pasted twice.
- Turkish İ and ı don't match i and I, though `--merge` can join ideas whose names differ that way.

Some files are refused:
- Lines that end in CR alone are refused, and so is a quote in an unquoted cell, as in `12" pots`.
- A file may have a trillion recipients in all, which is as far as the arithmetic is tested.
- If the header lacks a column, the message comes from a guess at the separator. A remark of several
  lines can mislead that guess, so that the message names the wrong column.

The statistics have limits too:
- A bar can be too narrow when a tiny group is set against a large one whose rate is very different.
  So can a diamond, when its tests are very lopsided.
- A diamond is the average of the tests that were run, and doesn't predict the next one.
- A note's p is approximate when clicks are few. Small tests get a note less often than the usual
  Cochran's Q would give one.
- The intervals don't allow for trying several merges and keeping the one that crowns something. So
  merge ideas for what they mean, and not for how they did.
- Each idea is planned alone, so following several plans at once, or getting other click rates, can
  take more tests.

So does the output:
- One tiny test that's far from zero can stretch the scale, and squash the other bars.
- The table has names as they are, so a spreadsheet may take one that starts with `=`, `+`, `-` or
  `@` for a formula.
- Output that the shell sends onto the input, with `>`, `>>` or `1<>`, isn't caught. Nor is an `-o`
  whose file came through a pipe, as in `cat in.csv | subject-lines - -o in.csv`.

## What's proved, and what's only tested
The proofs about the results start from the tests as they were read and merged, and stop before the
chart or table is written. None of them says that an interval is wide enough for its confidence.
That, and the formulas for the limits, are only tested. `stet prove` checks the proofs, and
`stet test --scripts` runs the tests.

These are proved for every input:
- Given its interval, a variant gets the word "Winner" exactly when that lies wholly above zero, and
  "Worse" exactly when it lies wholly below. The same goes for an idea's "Helps" and "Hurts".
- A winning variant had a higher click rate than its control, and a worse one had a lower rate. That
  an idea's verdict points the same way as its tests is only tested.
- A variant's advantage is the exact difference of the two rates, to the nearest hundredth of a
  point, with a tie rounded away from zero. The rounding of a diamond's average, and of a test's
  advantage in a note, is only tested.
- Each idea that was tried has one section. That has one row for each of the idea's variants, with
  its own test's name and control, and no other rows.
- An idea's totals, and the list of tests that its diamond and any note about tests come from, have
  each of its variants once, and the control of each test that tried it once.
- The allowed chance of error, such as 5% at 95% confidence, is split equally among the ends of all
  the bars and diamonds. Each bar is worked out from that share and its own variant's and control's
  counts, and each diamond from that share and its idea's tests.
- Every bar and diamond has some width, because the code sets a minimum. That the formulas always
  give more than this minimum is only tested.
- If neither group had a click, the bar reaches to both sides of zero, by at least about one click's
  worth. With 999 people in each group, that's 0.1 of a point each way.
- If one test's adjusted interval for an idea lies wholly above another's, the idea gets a note.
  A test's variants of that idea are added together for this, as they are for the diamond.
- An idea also gets a note if one variant's interval lies wholly above another's, so it always has
  one if it has both a Winner and a Worse. Without such a gap, it gets a note only if the check of
  its tests finds that they disagree. That this check seldom gives a false alarm is only tested.
- Once a test's rows have been gathered, one becomes its control and every other one a variant, or
  else the file is refused.
- In a file that's accepted, no idea's total has two controls with the same subject, recipients and
  clicks, even after a merge. Nothing else is taken for a copied control. A copy that differs at all
  still counts twice, even if the difference is a capital letter or an invisible character that
  was kept.
- Merging loses no variant and repeats none, and each keeps its test, its place there and its
  control. Those tagged OLD take the name NEW and nothing else changes, so with no merges the tests
  stay as they are. Reading the `--merge` values, and matching their names to the file's, is only
  tested.
- An idea is dropped only when its interval lies wholly below the worthwhile gain, and adopted only
  when it lies wholly above zero. Each idea gets exactly the advice that the rules above give it.
- An idea with a Worse is never adopted, and one with a Winner whose printed advantage reaches the
  worthwhile gain is never dropped.
- If a plan's tests get exactly the clicks that it assumes, and nothing else is added to the file,
  they make that idea's interval narrower than the gain, and no fewer would. Real results may take
  more tests, or fewer. An idea is out of reach only if no such plan fits the limits. Counting the
  file's recipients, for the limit of a trillion, is only tested.

These are checked on every run, where a failure would stop the command with no chart:
- The series behind the exact limits converges, and an estimate can be rounded and lies inside its
  interval. Given valid counts and totals, it's proved that nothing else stops an interval being
  worked out.
- Numbers in the rest of the program stay within their limits, such as a trillion for a total.

The rest is only tested:
- The limits and the pooled average match separately computed values. Exact sums and simulations
  show that false winners are no commoner than promised, for the group sizes that were tried.
- A test with no clicks gets an interval wide enough for all the rates that could give none, and a
  diamond with no clicks leaves that room for any one of its groups.
- Tests cover choosing the separator, reading the file's cells whatever its remarks hold, dropping
  invisible characters, telling which names and subjects are the same, gathering the rows into
  tests, and which files are refused.
- Cochran's Q is tried on each side of p = 0.05, and tests that agree seldom get a note. Each note
  names the right two tests or variants, in the right words.
- A chart or table is saved whole, even in a crash, and `-o` never replaces the input, unless a pipe
  hides that.
- Tests cover the options, the default group size, the summary, the footnotes, the words of the
  advice, the dashed line and the table's cells.
- Asking for advice or the table changes no interval or verdict. The analysis is never given those
  options.
- A joined idea stands in the right place, and a merged chart or table is that of a file retagged by
  hand, apart from the merges' footnotes.
- The drawing has each verdict's color, the headings of the columns and of the plot's two sides, and
  the line at zero. A script reads three charts of 5,000 variants back, and checks that each appears
  once, with its counts, advantage, verdict and color, and that each mark is on its row at the
  printed numbers. A dot that's beyond the scale has to be hollow, and just inside that edge.
