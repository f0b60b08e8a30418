# Reviews

## 2027-01-07, after `--merge` was added

### Bug: an invisible character can make a copied control count twice, or split an idea
Here `<FE0F>` stands for U+FE0F, the invisible half of an emoji such as ❤️, which can be left behind
when the emoji is deleted. The joiners U+200C and U+200D do the same. Run each file with `--csv`.

    test,idea,subject,recipients,clicks
    A,control,Big news!,1000,30
    A,Question,Ready?,1000,46
    B,control,Big news!<FE0F>,1000,30
    B,Question,Set?,1000,46

- **Right answer:** a refusal with exit code 1, as without that character. NOTES.md says that
  invisible characters are dropped unless they're part of a letter or an emoji, and "!" is neither.
  Rule 3 then applies. As one test, these counts are "Unclear", −0.28 to +3.29.
- **What it did:** it printed `Question,1.60,0.12,3.11,Helps,,,` with no warning. The chart pools the
  control as 60 / 2,000.

The same character in an idea's name:

    test,idea,subject,recipients,clicks
    A,control,News,1000,30
    A,Question?,Ready,1000,46
    B,control,More,1000,30
    B,Question?<FE0F>,Set,1000,46

- **Right answer:** one idea that "Helps", +0.12 to +3.11, as without that character.
- **What it did:** it listed two ideas that both read "Question?", each "Unclear", −0.61 to +3.86.

Both also happen when the character follows a plain letter, as in `News<FE0F>`, where it changes
nothing that can be seen. It gets past the refusal of a row that was pasted twice, too. After a
count, it has the file refused with `clicks must be a whole number such as 1200, not "46"`.

### Gaps that could hurt a user, for the owner to decide
README.md or NOTES.md names the first three, and earlier tickets accepted them.
- **Ditto marks in a column of remarks lose a row.** Against a control at 30 / 1,000, take the rows
  `A,Question,Ready?,1000,60,"` and `A,Question,Set?,1000,20,"`. The second vanishes without a
  warning, and the idea gets "Helps" in place of "Unclear".
- **A copied control that differs at all counts twice.** With `News` against `news`, or 30 clicks
  against 31 from a later export, the first file above gets "Helps".
- **A tiny group's bar can be too narrow.** Take 14 people at 0.4% against 3,000 at 16%, among 60
  comparisons. The bar lies wholly above the truth 0.69% of the time, where 0.04% is allowed.
- **A file that's cut short inside its last count is accepted.** With 60 clicks cut to 6, against
  30 / 1,000, "Helps" became "Hurts". The only sign is a last line with no line break, which CSV
  allows.
- **A file whose lines end in CR alone is refused,** with "a CR isn't followed by an LF", though
  NOTES.md says that a line break is an LF or a CR. So is an unquoted `12" pots`. Both messages
  name the line.

### What was tried, and found sound
- 1,500 random files with merges, four separators and four confidences, against a separately written
  model. Every bar and diamond agreed to within 0.01 of a point, and so did the order of the ideas
  and the advice. Each of 406 plans worked when its tests were added, and failed with one fewer.
- False winners, by exact sums for bars of 1 to 5,000 people a group, and by simulation for 60
  lopsided diamonds. Nothing broke rule 2.
- The `--merge` refusals, odd numbers, control characters, a doubled or empty file, UTF-16, a
  trillion recipients, and cells of a million characters.
- Saving over the input through links and `/dev/stdin`, and piping the output back in.
- Two charts in a browser, one with right-to-left text and marks beyond the scale. Only an
  artificial run of wide Cyrillic capitals overran its column.
- Speed. With `--worth 0.1`, 1,000 variants of 50 ideas take a second, and 1,000 ideas take 11 s.
  10,000 ideas were stopped after 100 s, and 50,000 take a minute without advice. No team has that
  many ideas, so that isn't counted as a bug.
