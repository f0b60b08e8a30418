# Subject line test intervals

Turns a newsletter's subject line tests into one SVG. Each variant's advantage over its control is a
dot with an uncertainty bar, each idea's tests are pooled into a diamond, and a table beside them
gives the numbers and a verdict. A note marks each idea whose tests disagree.

    stet build -o tmp/subject-lines
    tmp/subject-lines examples/newsletter.csv -o tmp/chart.svg
    tmp/subject-lines - --confidence 90 --title "Spring tests" < examples/newsletter.csv > tmp/spring.svg

The confidence is 95% unless you choose another. The command exits with 1 if it refuses the input,
naming the line at fault, and with 2 for a wrong option or a file that can't be read or written.

## The file
A CSV file with a row for each group of recipients. Each test has one row whose idea is `control`,
and one or more variants, each tagged with the idea that it tries. Clicks count people, once each.

    test,idea,subject,recipients,clicks
    Apr 7,control,Slugs & snails: a field guide,2000,74
    Apr 7,Ask a question,What's eating your lettuce?,2000,139
    Apr 7,Create urgency,Act now before the slugs do,2000,46

## The statistics
- **A bar** joins the two click rates' exact (Clopper-Pearson) limits by Newcombe's square-and-add
  method. It errs on the wide side, and has real width even with no clicks.
- **Multiple comparisons** are allowed for by Bonferroni's method, over all the bars and diamonds.
- **A diamond** is the Mantel-Haenszel average of the tests' differences, with Korn-Graubard limits.
  A test's variants with the same idea are merged first, so their control counts once.
- **Tests disagree** when Cochran's Q has p below 0.05. That p is approximate when clicks are few.

## What's proved, and what isn't
Proved:
- Given its interval, a variant gets the word "Winner" exactly when that lies wholly above zero, and
  "Worse" exactly when it lies wholly below. The same goes for an idea's "Helps" and "Hurts".
- An idea's pooled control total, and the list of tests that its diamond is worked out from, have
  the control of each test that tried the idea exactly once.

Checked on every run: each interval has some width, and contains its estimate.

Only tested:
- The intervals and the adjustment, against separately computed values. Exact sums and simulations
  show that false winners are no commoner than promised, for the group sizes that were tried.
- That a test with no clicks gets an interval wide enough for the rates that could give none.
- Reading the file, the variants' totals, and finding disagreement.
- The drawing. A script reads a chart of 5,000 variants back, and checks that each appears once,
  with its counts and its verdict, and that each mark is on its row at the printed numbers.
