# Notes

## Open questions
- **Which comparisons does "multiple comparisons" cover?** The spec doesn't say. The team picks its
  winners from the whole chart, so every bar and diamond on it is one family. The cost is that
  adding a test to the file widens every interval a little, and can take a crown away.
- **Should a diamond predict the next newsletter?** It doesn't. It's the average over the tests that
  were run, and a note warns when they disagree. A random-effects model would predict, but it can't
  estimate the spread between tests from the handful that an idea has.

## Rules that must always hold
1. A variant is called a winner only when its adjusted interval lies wholly above zero.
2. If no subject line makes any difference, a chart at 95% confidence crowns something at most one
   time in twenty, however many tests it has.
3. A control group that several variants share is counted once in pooled totals.
4. A test with no clicks still gets an interval with real width.
5. Every variant in the file is on the chart once, under its idea. A row that can't be right stops
   the command, and is never skipped or guessed at.
6. The picture says what the table says: each dot, bar and diamond is on its own row, at its numbers.
7. An idea whose tests clearly disagree has a note that says so.
