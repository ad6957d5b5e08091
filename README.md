# Brackets Follow Indentation

This is a terminal editor for deeply nested Excel and Google Sheets formulas. It's for analysts who
inherit a formula with a dozen conditions on one line, and have to understand it or mend it.

The editor spreads a formula over indented lines, and points to any bracket that looks misplaced.
When you change a line's indentation, a closing bracket moves, and when you move a bracket, the
indentation follows. When you quit, it prints the formula as one line, ready to paste back into your
spreadsheet.

## Mend your first formula

Build the editor, and start it:

    stet build
    tmp/main

Paste this formula, whose `AND` closes one argument too late:

    =IF(AND(B2>100,ISBLANK(C2),"late (web)"),0)

The editor spreads it out, as on the left below. It puts a dim label after each argument, and a `!`
beside line 5, because it has a hint about that line's bracket. Press Down four times to get there,
and then press Shift-Tab. The line moves out of the `AND`, and the bracket moves up, as on the
right.

     1  =IF(                                1  =IF(
     2  │ AND(  condition                   2  │ AND(  condition
     3  │ │ B2>100,  condition              3  │ │ B2>100,  condition
     4  │ │ ISBLANK(C2),  condition         4  │ │ ISBLANK(C2)),  condition
     5! │ │ "late (web)"),  condition       5  │ "late (web)",  then
     6  │ 0)  then                          6  │ 0)  else

Press Ctrl-Q. The editor closes, and prints the mended formula:

    =IF(AND(B2>100,ISBLANK(C2)),"late (web)",0)

You can also start from a file, which is never changed, and save the line that's printed. This
example has a misplaced bracket too. Press Ctrl-N to go to it, Ctrl-F to fix it, and Ctrl-Q to
finish.

    tmp/main examples/markdown.txt > new.txt

## Keys

| Key | What it does |
|-|-|
| Tab | Indent the line, into the call that ends the line above |
| Shift-Tab, or Backspace at a line's start | Outdent the line, closing its call on the line above |
| `(` | Open a bracket, which closes at the end of the line |
| `)` | Bring the closing bracket to the cursor |
| Ctrl-P, Ctrl-O | Pull the next argument into the highlighted call, or push its last one out |
| Ctrl-U | Unwrap the highlighted call, leaving its arguments |
| Ctrl-K | Unwrap the highlighted call, keeping just the cursor's argument |
| Ctrl-R | Spread the whole formula out again |
| Ctrl-N | Go to the next hint, even if it's in the same place |
| Ctrl-F | Make the fix of the hint that's shown |
| Ctrl-L | Hide or show the labels, and redraw the screen |
| Ctrl-Z, Ctrl-Y, Ctrl-X | Undo, redo, clear |
| Ctrl-E | Copy the formula as one line, if your terminal lets programs set the clipboard |
| Ctrl-Q | Quit, and print the formula as one line |
| Ctrl-C | Leave without exporting. The formula goes to standard error, with exit code 130 |

The arrows, Home, End, Ctrl-Home, Ctrl-End, Page Up and Page Down move the cursor.

If you write decimals with a comma, read [Limits](#limits) before you use Ctrl-K.

## What you can rely on

The numbers below are those of the rules in [NOTES.md](NOTES.md). A *command* is indenting,
outdenting, pulling, pushing, unwrapping or spreading, and a *fix* is what Ctrl-F does. Your
*values* are all quoted text, and every other character but spacing, brackets, commas and
semicolons.

### What is proved

- **Your tokens survive (1, 14).** Loading, pasting, spreading, copying and exporting keep just your
  tokens, in order, and all quoted text. But a file or a paste loses its final newlines, and a
  paste's carriage returns become newlines. Once its quotes are finished, any formula can be made
  one line. A file or a pipe gets that line exactly, and a terminal gets it exactly or with a
  warning.
- **Quoted text is left alone (2).** The only quotes are `"text"`, `'sheet names'` and
  `[column names]`, as Excel writes them. No command or fix changes one, though Ctrl-K drops whole
  quotes with their arguments.
- **Nothing moves while a quote is unfinished (3).** Commands and fixes are refused. Typing,
  deleting and pasting change only their own characters, though finishing the quote may change the
  spacing too. Otherwise only clear, undo and redo change the formula.
- **Indentation agrees with the brackets (4).** Once every quote is finished, each line is indented
  by just the brackets that are open at its start.
- **Your values stay in order (5).** No fix, and no command but unwrapping, loses or reorders one.
  Ctrl-U drops just the name before one bracket, and never one that's joined to a quote, or that's
  unlisted and apart from its bracket. A typed key keeps your values in order, or else does what it
  would in a plain editor, spacing aside.
- **Brackets that balance still do (6)** after every command and fix.
- **Your work isn't lost (7).** Each change is one step to undo, though a word's letters may share
  one. Undo and redo lose no version, back to the one that you started with. When a session ends,
  the program has exported your formula or tried to write it to standard error.
- **You're told about [brackets that group](#unwrapping) (8),** and about no others. Ctrl-U and
  Ctrl-K keep those of a named call, and warn you about plain ones.
- **Ctrl-K stays within its call (9).** It replaces the highlighted call with one unchanged stretch
  from between its brackets, and may add a space on each side.
- **A fix plans to move one closing bracket (10),** and no other.
- **Decimal commas stay decimal (11).** If a formula has a semicolon that isn't in quotes or
  directly in braces, or remembers one, no comma is a separator after a command or a fix. Typing and
  pasting forget a remembered one just when the formula becomes empty.
- **Spacing is only white space (12).** It's tabs, line endings and 17 kinds of space, outside
  quotes.
- **Plain typing is plain (13).** Spacing aside, a printable character other than a bracket adds
  just itself, and Enter adds just a line break unless it's refused.
- **Edits don't crash.** Working out what a command, a typed key or a paste does can't panic.

### What is checked as the program runs

Every fix is checked to aim inside a closed pair of round brackets, and not into a quote (10). Every
command and fix is checked so that it doesn't turn separators into decimal commas. The hints, the
fixes, the drawing and the rest of the code still have checks that can panic.

### What is only tested

- Which key does what is only tested. So are which call is highlighted, where its name begins, that
  Ctrl-U unwraps that call, which bracket moves where, and every refusal but that for an unfinished
  quote.
- So is all that you see: the line breaks, the drawn indentation, the cursor, the labels, the hints
  and the messages. The cursor can't enter a label (14), and no hint blames an array's brace.
- Commands and fixes don't split or join words, quotes or operators, or make unbalanced brackets
  worse. All but Ctrl-K keep commas and semicolons, except for one after an empty call. A fix leaves
  the other brackets in their places (10).
- Ctrl-K keeps the cursor's *whole* argument (9), and unwrapping keeps the answer of a sum of
  products unless it warns you (8).
- Typing keeps brackets balanced, a typed bracket runs nothing together, and a paste that isn't
  marked comes back the same (13). Which keys do more than in a plain editor, and what counts as a
  word to undo, are only tested too.
- Commas are separators where no semicolon shows otherwise. The 17 kinds of space are Unicode's
  space separators, and act just as plain spaces do (12).
- Reading the file, setting the clipboard, and what a terminal is shown in place of an exact line
  are only tested. Signals, Ctrl-C and a closed terminal leave your work on standard error (7), and
  a panic during a key costs only that key.

## Finer points

The smallest rules, such as the order of the hints, are in [NOTES.md](NOTES.md).

### Hints

When a call has the wrong number of arguments, the editor marks the round bracket that's most likely
to blame, and Ctrl-F makes the fewest pushes or pulls that suit both calls. If no bracket suits, the
hint just gives the count.

Even where the counts are right, an argument may be a *misfit* for a place that the list of
functions marks. Each call's first misfit gets a hint.

| Mark | The argument is a misfit if | Ctrl-F closes the call |
|-|-|-|
| `?` | it's just one text or number, as in `AND(A1>0,"y")` | after the previous argument |
| `!` | `=`, `<` or `>` stands directly in it, as in `LEN(A1>0)` | before the first comparison |

### Unwrapping

Ctrl-U removes a call and leaves all its arguments. Ctrl-K keeps just the one that the status line
counts, or the first if you're on the call's name. So it makes `=SUM(A:A)*B2` of
`=IFERROR(SUM(A:A),0)*B2`.

Round brackets *group* if one operator stands just beside the call, and another directly inside it.
Removing those could change the answer, so both keys keep a named call's and say so: `=2*ABS(A1+B1)`
becomes `=2*(A1+B1)`. They always remove plain brackets, with a warning if those grouped.

### Labels, and your own functions

A line that begins a named argument shows the name after its text, if it fits, and the status line
names the cursor's argument.

Excel's common functions are listed in [src/functions.txt](src/functions.txt), whose top explains
the format. To add your own, write a list like it. Your line replaces a built-in one whole, so
`IF 2-3` leaves IF with no names and no marks.

    echo 'MARGIN 2-3: price cost! rate' > ours.txt
    tmp/main --functions ours.txt

### Decimal commas and spaces

Arguments may be divided by commas or by semicolons. A semicolon outside braces shows that commas
are decimal points. If a command or a fix takes the last one away, the editor remembers it until the
formula is empty, so your `1,19` stays one number.

Outside quotes, a no-break space or any other kind acts as a plain one. A listed name may have
spacing before its bracket, as in `=IF (A1>0,1,0)`, and is still a call.

## Limits

- The hints go by Excel's counts, so they object to what only Sheets allows, such as `ROUND(a)` or a
  `FILTER` with three conditions. A Sheets user can give a list of their own, as above.
- After a name that isn't in the list and a space, brackets are plain, since a space may intersect
  two ranges. So Ctrl-U makes `=MARGIN A1` of `=MARGIN (A1)`, unless you list `MARGIN`. A range that
  ends in a listed name is taken for a call, as the `N` of `A:N (2:2)` is.
- Only a semicolon shows that commas are decimal points, and there's no setting. So in a formula
  that never had one, or whose last one you deleted yourself, commas are separators.
  `=SUMME(A:A)*1,19` then gets a false hint, Ctrl-O makes `ABS(1),5` of `ABS(1,5)`, and **Ctrl-K can
  drop digits with no warning:** it makes `=A1*1` of `=ABS(A1*1,19)`.
- Where a closer is missing, the next one counts in its place. So in `=IF(A1>0,ROUND(B1*C1,2,0)`,
  Ctrl-K on ROUND drops the `0` that was meant for IF. Follow the hints first.
- Where a closer is extra, a call that you type uses it up, and the hints about it go.
- Unwrapping leaves a space before what was joined to the call's end, so Ctrl-K makes `=A1 .Price`
  of `=IFERROR(A1,B1).Price`, and `A1 #` of `IFERROR(A1,B1)#`.
- A call can't be unwrapped if its name is joined to quoted text, as in `'My Tools.xlam'!MARGIN(A1)`
  or `[1]!MARGIN(A1)`.
- A name can't begin with a dot. So Ctrl-K on the 9 makes `A1:.INDEX 9` of `A1:.INDEX(A:A,9)`.
- A file's or a paste's lines are always joined into one formula. So a line that lacks its comma
  gets no hint: the lines `=IF(A1>0,`, `"y"` and `"n")` become `=IF(A1>0,"y" "n")`.
- In a list of functions, a colon straight after the name, as in `MARGIN: 2`, is accepted, and the
  line does nothing.
- A formula can't be piped in, even with `/dev/stdin` as the file.
- The program writes no files, so there's no rescue file. Your work is lost if the program is killed
  outright or runs out of memory. If the terminal closes, the formula goes to standard error, and is
  lost if that's the same terminal.

### What the guesses miss

- Anything but a bare text or number may be a condition. So a call, a cell, a sum or `1E5` in a
  condition's place gets no hint, as in `=IF(AND(A1>0,SUM(B:B)),0)`.
- A comparison goes unnoticed in inner brackets or an argument that has no mark, as in `INT(A1>0)`.
  So does arithmetic on the wrong side of a bracket, as in `SUM(A1,B1*2)`.
- A call that closes too early is found only by a count, so `=IF(AND(A1>0),B1>0,"y")` gets no hint.
- What you meant may get one, as `=MAX(A1>0,B1)` and `=IF(1,A1,B1)` do. And a fix may not be what
  you meant: `=IF(OR(C2="A","B"),1)` becomes `=IF(OR(C2="A"),"B",1)`. Ctrl-Z takes it back.
- An AND or OR that has swallowed both of an IF's branches may give back only one, if its last
  argument is a bare number or text. So `=IF(AND(A1>0,B1>0,C1*2,0))` becomes
  `=IF(AND(A1>0,B1>0,C1*2),0)`.

### Pastes that aren't marked

Most terminals mark a paste. One that doesn't sends it as keys, and the editor can't tell it from
typing. Indentation with spaces does no harm there, but:

- A tab is the Tab key. It indents its line if it can, which moves a bracket. In a quote, it's lost.
- A line break in a quote is lost.
- Any other control character is lost or acts as its key, even in a quote.
- Brackets that don't balance are changed, and not pointed at: a missing closer is added at the end,
  and one that's extra or of the wrong kind is dropped.
- The formula isn't spread until you press Ctrl-R, and the cursor is left at the paste's end. A
  final line break is kept, and a CR LF counts as two.
- It's undone a word or a key at a time, and it's slow: 8,000 characters take some ten seconds.

Loading the formula from a file avoids all of these.

## The code

| In src/ | What it has |
|-|-|
| syntax, outline | What each character is; which brackets pair up |
| formula | The formula, always indented by its brackets, with its cursor and any remembered semicolon |
| commas | Whether commas are separators or decimal points, and keeping that so through a command |
| spacing, layout | Respacing that keeps the tokens; where to break lines |
| highlight | The call that commands act on |
| moves, fixes, unwrapping | What changes when you indent, outdent, pull or push; fix; or unwrap |
| change | Making such a change without splitting a quote |
| grouping | Which brackets group, and what to say on unwrapping them |
| edits, typing, refusal | Commands, fixes and pastes; single keys; why one wasn't allowed |
| functions, parameters, labels | Argument counts; their names and marks; the name at a place |
| survey, suspects, misfits, hints | Each call's count; the bracket to blame for one; arguments that don't fit; what to say |
| editor, motion | Undo and export; the cursor |
| view, paint, main | The keys, the screen and the terminal |
| values, balance, levels, semicolons | The terms that the claims use; no code runs here |
| quote_rules, outline_rules, change_rules, change_balance, keep_rules | Claims and lemmas about quotes, outlines, changes and Ctrl-K |

A module's tests are in the .tests file of the same name. The other .tests files are these:

| In src/ | What it has |
|-|-|
| keeping, pasting, call_names, space_kinds | Tests of Ctrl-K, pastes, a space before a call's bracket, and kinds of space |
| limits | Tests that the limits above are as they're described |
| helpers, keyboard, screen, terms, trees | What tests share: formulas, keys, a screen to read back, and two plain models |

test/run.py tries the built program on a pseudo-terminal, with the largest formulas too.
