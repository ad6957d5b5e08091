# Reviews

## 2027-01-09, after Ctrl-K

### Bug: a second Ctrl-K cuts the decimals off a number, with no warning

Paste `=B1*IF(A1>0;1,19;1,07)` and press Down twice, to the line `1,19;`. Ctrl-K gives `=B1*(1,19)`.
README.md says that a second Ctrl-K removes such a spare pair, so press it again, and then Ctrl-Q.

- **Right answer:** `=B1*1,19`, or a refusal. The formula came with semicolons, so `1,19` is one
  number, as in the ticket's case 5. By rule 11, Ctrl-K changes no token of the argument that it keeps.
- **What it did:** it printed `=B1*1`, which a spreadsheet accepts, and which gives another answer.
  The second Ctrl-K leaves no message or hint. Before it, the screen says "argument 1 of 2" and
  "(…) has 2 arguments, but takes 1", and the key seems to cure that. Ctrl-Z brings the digits back.

Stripping two calls does the same: `=IFERROR(ABS(A1*1,19);0)` and Ctrl-K twice gives `=A1*1`, where
`=A1*1,19` is right. README.md's limits told of false hints and Ctrl-O here, but not of lost digits.

### Gaps that could hurt, for the owner to decide

1. **Decimal commas with no semicolon** (README.md's limits). `=ABS(A1*1,19)` and one Ctrl-K gives
   `=A1*1`. And Ctrl-K makes `=IFERROR(SUM(A:A)*1,19;0)` into the right `=SUM(A:A)*1,19`, but then a
   false hint offers Ctrl-F, which gives `=SUM(A:A*1,19)`.
2. **Tabs in a paste that isn't marked** (README.md's limits). With a tab in front of each later line,
   `=IF(` / `AND(a,b),` / `c,` / `d)` comes back as `=IF(AND(a,b,c,d))`.
3. **A missing closer.** In `=IF(A1>0,ROUND(B1*C1,2,0)`, the one closer counts as ROUND's. So Ctrl-K on
   ROUND isn't refused, and drops the `0` that was meant for IF. Hints do show the fault beforehand.
4. **What's joined to a call's end** (NOTES.md's rule on leaving a space). Ctrl-K on the IFERROR gives
   `=SUM(A1 #)` for `=SUM(IFERROR(A1,B1)#)`, and `=A1 .Price` for `=IFERROR(A1,B1).Price`. `A1#` and
   `A1.Price` are meant. I had no spreadsheet in which to try the spaced forms.
5. **A name that isn't seen as one** (README.md's limits, and NOTES.md's rule on names). Ctrl-K inside
   the brackets makes `=IFERROR (A1,0)` into `=IFERROR A1`. On the 9, it makes
   `=SUM(A1:.INDEX(A:A,9))` into `=SUM(A1:.INDEX 9)`. Neither result gets a hint.

### What else I tried, with no bug found

All of it was on the built program, on a pseudo-terminal or in tmux.

- Ctrl-K, and its undo, on some 3,000 random formulas against a separate model. They had both kinds
  of separator, every kind of quote, arrays, empty arguments and brackets that group.
- 2,400 runs of random keys, on whole and broken formulas and on screens down to 1 by 1. None panicked.
- 1,000 formulas that were indented with spaces, each pasted both marked and unmarked.
- Pastes with control characters in quotes, and ones that stall or are split inside a character.
- Files that are empty, cut short, in UTF-16 or with a byte order mark, and odd lists of functions.
- Four signals, and no terminal. The formula went to standard error each time.
- Excel's 64 levels, and 50 KB of calls, of lone brackets or of an open quote. Thirty keys on each
  took under 0.2 s.

## 2027-01-09, a second review

The bug above is still open. This review looked at spacing, hints, Tab, typing and pipes.

### Bug 1: beside a no-break space, unwrapping removes brackets that group, with no warning

Below, `·` is a no-break space (U+00A0), as a formula from an email or a web page may have. The
editor draws it as a space. Paste `=IFERROR(B2-C2,0)·/·B2`, and press Ctrl-K and then Ctrl-Q.

- **Right answer:** `=(B2-C2)/B2`, spacing aside, and "The brackets were kept", as with plain spaces.
  Or else a warning or a refusal. Only spacing stands between the call and the `/`, and by rule 7
  unwrapping never removes a named call's brackets if they group.
- **What it did:** it printed `=B2-C2 ·/·B2`, which divides C2 alone, with no message or hint.

Ctrl-U does the same: it makes both `=2·*·ABS(A1+B1)` and `=2·*·(A1+B1)` into `=2·*· A1+B1`. Indentation
is enough, too: the lines `=B2*` / `····IFERROR(` / `········1-C2,` / `········1)` and Ctrl-K on line 2
give `=B2*1-C2`, spacing aside. U+202F and U+3000 act alike in the first case. I had no spreadsheet in
which to try these spaces, but if one refuses them and they're deleted, the formula is still wrong.

Such a space hides a misfit as well: `=IF(AND(A1>0,·B1>0,·"y"),·"n")` gets no hint.

### Bug 2, a small one: Ctrl-N can't reach a hint that points to the same place as another

Paste `=ROUND(A1*1.19` or `=VLOOKUP(A1,B:C`, which are cut short, and press Ctrl-N twice.

- **Right answer:** the second hint, "ROUND is never closed". README.md says that Ctrl-N goes to the
  next hint, and the screen says that there are two.
- **What it did:** it stays on "ROUND has 1 argument, but takes 2. (hint 1 of 2)". The missing bracket
  is never mentioned until the count is mended, and Ctrl-Q exports the formula without it.

### Gaps that could hurt, for the owner to decide

1. **An AND gives up one branch, and not two, if its last is a bare number or text.** Ctrl-F makes
   `=IF(AND(A1>0,B1>0,C1*2,0))` into `=IF(AND(A1>0,B1>0,C1*2),0)`, which gets no hint and never gives
   `C1*2`. With `D1` in place of the `0`, it gives up both. The ticket for Ctrl-F asked that a misfit's
   hint replace one about counts, but README.md says without exception that such an AND gives up two.
2. **Typing a call uses up an extra closer** (NOTES.md's rule on typing while brackets don't balance).
   `=IF(A1>0,B1+C1)*2,0)` lacks an opener. Type `ABS(D1)+` at the start of line 3, and it becomes
   `=IF(A1>0,ABS(D1)+B1+C1*2,0)`. The `)` after `C1` has gone, and so have both hints.
3. **A hint about counts may blame an array's brace.** For `=VLOOKUP(A1,{1,"a";2,"b"},2,0,"")`, Ctrl-F
   gives `=VLOOKUP(A1,{1,"a";2,"b",2},0,"")`, with rows of unequal length and no hint.
4. **A pasted line that lacks its comma gets no hint,** though a typed one does. The lines
   `=IF(A1>0,` / `"y"` / `"n")` become `=IF(A1>0,"y" "n")`.
5. **A misplaced colon in a list of functions is accepted.** With `MARGIN: 2`, the program starts, and
   `=MARGIN(1)` gets no hint.

### What else I tried, with no bug found

All of it was on the built program, on a pseudo-terminal or in tmux.

- 2,000 random formulas whose counts were right. Each came back exactly, with no hint. I then moved
  one closer in each, and pressed Ctrl-F. The brackets still balanced, and an offered fix was refused
  only where an array had a semicolon. Of the 1,613 that the move changed, Ctrl-F restored 750, made
  another guess for 443, and left 420 alone.
- Some 2,000 presses of Tab and Shift-Tab, in formulas typed with line breaks in random places. About
  half changed nothing. Each of the rest moved its line by one level, and kept the values and the balance.
- Some 2,700 characters beyond ASCII in quotes, typed and pasted. Ctrl-E and Ctrl-Q gave them exactly.
  Escape sequences in quotes aren't sent to the screen as they are.
- A full disk or a closed output, and the program piped into itself. No work was lost. A formula can't
  be piped in, even with /dev/stdin as the file, and the message doesn't say why.
- Unused control keys, keys sent behind Ctrl-Q, and shrinking the window and growing it again.
- Long sessions. A thousand edits of an 8 KB formula took 1.3 s and 98 MB.
