# Reviews

Each review describes the program as it was then. The three bugs below have since been fixed, and so
have two of the gaps: advice that overruled a clear variant, and ties that were rounded either way.

## 2027-01-07, after `--merge` was added

### Bug: an invisible character can make a copied control count twice, or split an idea
Here `<FE0F>` stands for U+FE0F, the invisible half of an emoji such as ❤️, which can be left behind
when the emoji is deleted. The joiners U+200C and U+200D do the same. Run each file with `--csv`.

    test,idea,subject,recipients,clicks
    A,control,Big news!,1000,30
    A,Question,Ready?,1000,46
    B,control,Big news!<FE0F>,1000,30
    B,Question,Set?,1000,46

- **Right answer:** a refusal with exit code 1, as without that character. NOTES.md says that
  invisible characters are dropped unless they're part of a letter or an emoji, and "!" is neither.
  Rule 3 then applies. As one test, these counts are "Unclear", −0.28 to +3.29.
- **What it did:** it printed `Question,1.60,0.12,3.11,Helps,,,` with no warning. The chart pools the
  control as 60 / 2,000.

The same character in an idea's name:

    test,idea,subject,recipients,clicks
    A,control,News,1000,30
    A,Question?,Ready,1000,46
    B,control,More,1000,30
    B,Question?<FE0F>,Set,1000,46

- **Right answer:** one idea that "Helps", +0.12 to +3.11, as without that character.
- **What it did:** it listed two ideas that both read "Question?", each "Unclear", −0.61 to +3.86.

Both also happen when the character follows a plain letter, as in `News<FE0F>`, where it changes
nothing that can be seen. It gets past the refusal of a row that was pasted twice, too. After a
count, it has the file refused with `clicks must be a whole number such as 1200, not "46"`.

### Gaps that could hurt a user, for the owner to decide
README.md or NOTES.md names the first three, and earlier tickets accepted them.
- **Ditto marks in a column of remarks lose a row.** Against a control at 30 / 1,000, take the rows
  `A,Question,Ready?,1000,60,"` and `A,Question,Set?,1000,20,"`. The second vanishes without a
  warning, and the idea gets "Helps" in place of "Unclear".
- **A copied control that differs at all counts twice.** With `News` against `news`, or 30 clicks
  against 31 from a later export, the first file above gets "Helps".
- **A tiny group's bar can be too narrow.** Take 14 people at 0.4% against 3,000 at 16%, among 60
  comparisons. The bar lies wholly above the truth 0.69% of the time, where 0.04% is allowed.
- **A file that's cut short inside its last count is accepted.** With 60 clicks cut to 6, against
  30 / 1,000, "Helps" became "Hurts". The only sign is a last line with no line break, which CSV
  allows.
- **A file whose lines end in CR alone is refused,** with "a CR isn't followed by an LF", though
  NOTES.md says that a line break is an LF or a CR. So is an unquoted `12" pots`. Both messages
  name the line.

### What was tried, and found sound
- 1,500 random files with merges, four separators and four confidences, against a separately written
  model. Every bar and diamond agreed to within 0.01 of a point, and so did the order of the ideas
  and the advice. Each of 406 plans worked when its tests were added, and failed with one fewer.
- False winners, by exact sums for bars of 1 to 5,000 people a group, and by simulation for 60
  lopsided diamonds. Nothing broke rule 2.
- The `--merge` refusals, odd numbers, control characters, a doubled or empty file, UTF-16, a
  trillion recipients, and cells of a million characters.
- Saving over the input through links and `/dev/stdin`, and piping the output back in.
- Two charts in a browser, one with right-to-left text and marks beyond the scale. Only an
  artificial run of wide Cyrillic capitals overran its column.
- Speed. With `--worth 0.1`, 1,000 variants of 50 ideas take a second, and 1,000 ideas take 11 s.
  10,000 ideas were stopped after 100 s, and 50,000 take a minute without advice. No team has that
  many ideas, so that isn't counted as a bug.

## 2027-01-07, a second look at the same program
This looked where the review above didn't. That review's bug is still there, and U+034F after a
letter splits an idea in the same way.

### Bug: the output can replace its input, if a script has read a line of that first
An export has a title above its header, so a script reads that line off. By mistake, `-o` names the
export. This is in.csv:

    Exported on 7 January
    test,idea,subject,recipients,clicks
    A,control,News,1000,30
    A,Question,Ready?,1000,60

And this is the command:

    { read -r title; tmp/main - --csv -o in.csv; } < in.csv

- **Right answer:** a refusal with exit code 1, and in.csv left alone, as when nothing was read
  first. NOTES.md says that the output is never saved over its input, "whether that's named or given
  with `<`". Its only exception is a pipe, and there's none here.
- **What it did:** it exited with 0 and no message. in.csv held the table, and the counts were gone.

The chart does the same. So does `tmp/main - -o in.csv <> in.csv`, on a file with no title. It takes
both that mistake and an unusual redirection, so it'll be rare, but it loses data.

### Bug: a remark of several lines can have a good file refused
This is how a spreadsheet exports in countries that write a decimal comma. Run it with `--csv`.

    test;idea;subject;recipients;clicks;rate, %;remarks
    A;control;News;1000;30;3,0;"Sent late.
    It rained, too."
    A;Question;Ready?;1000;60;6,0;

- **Right answer:** `Question,3.00,0.86,5.19,Helps,,,`, as it prints without the comma after
  "rained". NOTES.md allows semicolons and says that other columns are ignored, and README.md says
  that they may hold line breaks.
- **What it did:** it exited with 1 and "there's no test column; the first line must name test, idea,
  subject, recipients, clicks". The first line does name them, and nothing points to the remark.

It doesn't need the column of rates, and it happens with tabs, bars and commas too:

    test,idea,subject,recipients,clicks,remarks
    A,control,News,1000,30,"Sent late; noon.
    Rain; wind.
    Ask Ann; she knows.
    Done; Bo"
    A,Question,Ready?,1000,60,

Short files are the ones at risk. The first 3 to 16 rows of the example were written with semicolons,
a column of rates and random remarks of up to three lines, and about one file in six was refused.
None was with 18 rows or 35. A line of just `""` near the header, which is an empty row, can have a
file refused too. No case gave wrong numbers.

### Gaps that could hurt a user, for the owner to decide
- **An idea with a Winner can get a plain "Drop".** Take eight tests with 40 / 1,000 in both groups,
  and one with 66 / 1,000 against 30 / 1,000. With `--worth 2`, that variant is a Winner at +3.60,
  but its idea has no note, and is dropped. With five level tests it gets "Look closer". Likewise,
  20 tests of 49 / 1,000 against 40 / 1,000, and a Worse one of 25 / 1,000 against 60 / 1,000, get a
  plain "Adopt". Both follow README.md's rules.
- **Small tests get a note less often than the usual Cochran's Q would give one.** README.md says
  that p is approximate when clicks are few. Take 24 tests of 500 a group at 2%, where half gain
  1 point and half lose 0.2. That got a note 15% of the time, against 29%.
- **One tiny, lopsided test can squash every other bar.** Add a test of 25 / 30 against 2 / 30 to the
  example's "Ask a question". The top of the scale goes from +8 to +45, and the other bars shrink
  to about a quarter of their length.
- **Turkish names don't ignore case.** `İsim` and `isim` are two ideas, and so are `Kısa` and `KISA`,
  though NOTES.md says that names ignore case. That made one "Helps" into two "Unclear". `--merge`
  joins them.
- **An advantage that ends in half a hundredth is rounded either way.** 21 / 800 against 20 / 800
  prints +0.12, and 25 / 800 against 24 / 800 prints +0.13. With 1 / 800 against none, the row reads
  0.13%, 0.00% and +0.12. No verdict depends on it.

### What was tried, and found sound
- 4,000 random files with extra columns, quoting, empty rows and markup in their subjects. Apart from
  the refusals above, each gave the same chart as its plain form, as valid XML with every subject.
- 3,000 charts with groups of 1 to 80 billion, where nobody or everybody clicked, at the options'
  limits. None panicked, took over 3 s, or had an uneven scale.
- Notes, by simulation. Tests that agree got one less than 5% of the time, in seven designs.
- Diamonds of ideas that do make a difference, in three uneven designs. None missed the truth more
  often than allowed.
- Following both of the example's plans at once, with `--worth 1`. Each interval ended a little wider
  than the gain, as README.md warns, but both ideas were settled.
- Odd option values, a full disk, closed streams, and six runs saving to one file at once. Saving
  through a link kept the link and the file's permissions.
- A chart in a browser, with long text, emoji, a note, advice, a merge and diamonds beyond the scale.
- Speed. With `--worth 0.01`, one idea with 5,000 tests, or one test with 20,000 variants, takes
  under 2 s.
