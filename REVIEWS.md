# Reviews

## 2027-01-09, after Ctrl-K

### Bug: a second Ctrl-K cuts the decimals off a number, with no warning

Paste `=B1*IF(A1>0;1,19;1,07)` and press Down twice, to the line `1,19;`. Ctrl-K gives `=B1*(1,19)`.
README.md says that a second Ctrl-K removes such a spare pair, so press it again, and then Ctrl-Q.

- **Right answer:** `=B1*1,19`, or a refusal. The formula came with semicolons, so `1,19` is one
  number, as in the ticket's case 5. By rule 11, Ctrl-K changes no token of the argument that it keeps.
- **What it did:** it printed `=B1*1`, which a spreadsheet accepts, and which gives another answer.
  The second Ctrl-K leaves no message or hint. Before it, the screen says "argument 1 of 2" and
  "(…) has 2 arguments, but takes 1", and the key seems to cure that. Ctrl-Z brings the digits back.

Stripping two calls does the same: `=IFERROR(ABS(A1*1,19);0)` and Ctrl-K twice gives `=A1*1`, where
`=A1*1,19` is right. README.md's limits told of false hints and Ctrl-O here, but not of lost digits.

### Gaps that could hurt, for the owner to decide

1. **Decimal commas with no semicolon** (README.md's limits). `=ABS(A1*1,19)` and one Ctrl-K gives
   `=A1*1`. And Ctrl-K makes `=IFERROR(SUM(A:A)*1,19;0)` into the right `=SUM(A:A)*1,19`, but then a
   false hint offers Ctrl-F, which gives `=SUM(A:A*1,19)`.
2. **Tabs in a paste that isn't marked** (README.md's limits). With a tab in front of each later line,
   `=IF(` / `AND(a,b),` / `c,` / `d)` comes back as `=IF(AND(a,b,c,d))`.
3. **A missing closer.** In `=IF(A1>0,ROUND(B1*C1,2,0)`, the one closer counts as ROUND's. So Ctrl-K on
   ROUND isn't refused, and drops the `0` that was meant for IF. Hints do show the fault beforehand.
4. **What's joined to a call's end** (NOTES.md's rule on leaving a space). Ctrl-K on the IFERROR gives
   `=SUM(A1 #)` for `=SUM(IFERROR(A1,B1)#)`, and `=A1 .Price` for `=IFERROR(A1,B1).Price`. `A1#` and
   `A1.Price` are meant. I had no spreadsheet in which to try the spaced forms.
5. **A name that isn't seen as one** (README.md's limits, and NOTES.md's rule on names). Ctrl-K inside
   the brackets makes `=IFERROR (A1,0)` into `=IFERROR A1`. On the 9, it makes
   `=SUM(A1:.INDEX(A:A,9))` into `=SUM(A1:.INDEX 9)`. Neither result gets a hint.

### What else I tried, with no bug found

All of it was on the built program, on a pseudo-terminal or in tmux.

- Ctrl-K, and its undo, on some 3,000 random formulas against a separate model. They had both kinds
  of separator, every kind of quote, arrays, empty arguments and brackets that group.
- 2,400 runs of random keys, on whole and broken formulas and on screens down to 1 by 1. None panicked.
- 1,000 formulas that were indented with spaces, each pasted both marked and unmarked.
- Pastes with control characters in quotes, and ones that stall or are split inside a character.
- Files that are empty, cut short, in UTF-16 or with a byte order mark, and odd lists of functions.
- Four signals, and no terminal. The formula went to standard error each time.
- Excel's 64 levels, and 50 KB of calls, of lone brackets or of an open quote. Thirty keys on each
  took under 0.2 s.
