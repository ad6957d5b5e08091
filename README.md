# Brackets Follow Indentation

A terminal editor for deeply nested Excel and Google Sheets formulas. Paste one, and it's spread
out. Change a line's indentation and a closing bracket moves; move a bracket and the indentation
follows. When you quit, the formula is printed as one line.

    stet build
    tmp/main                                  # start empty, then paste or type
    tmp/main examples/markdown.txt > new.txt  # start from a file, which is never changed

Try pasting `=IF(AND(B2>100,ISBLANK(C2),"late (web)"),0)`, whose `AND` closes one argument too late.
Go down to line 5 and press Shift-Tab:

     1  =IF(                                1  =IF(
     2  │ AND(  condition                   2  │ AND(  condition
     3  │ │ B2>100,  condition              3  │ │ B2>100,  condition
     4  │ │ ISBLANK(C2),  condition         4  │ │ ISBLANK(C2)),  condition
     5! │ │ "late (web)"),  condition       5  │ "late (web)",  then
     6  │ 0)  then                          6  │ 0)  else

## Keys

| Key | What it does |
|-|-|
| Tab | Indent the line, into the call that ends the line above |
| Shift-Tab, or Backspace at a line's start | Outdent the line, closing its call on the line above |
| `(` | Open a bracket, which closes at the end of the line |
| `)` | Bring the closing bracket to the cursor |
| Ctrl-P, Ctrl-O | Pull the next argument into the highlighted call, or push its last one out |
| Ctrl-U | Unwrap the highlighted call, leaving its arguments |
| Ctrl-K | Unwrap the highlighted call, keeping just the cursor's argument |
| Ctrl-R | Spread the whole formula out again |
| Ctrl-N | Go to the next hint, even if it's in the same place |
| Ctrl-F | Make the fix of the hint that's shown |
| Ctrl-L | Hide or show the labels |
| Ctrl-Z, Ctrl-Y, Ctrl-X | Undo, redo, clear |
| Ctrl-E | Copy the formula as one line, if your terminal lets programs set the clipboard |
| Ctrl-Q | Quit, and print the formula as one line |
| Ctrl-C | Leave without exporting. The formula goes to standard error, with exit code 130 |

The arrows, Home, End, Ctrl-Home, Ctrl-End, Page Up and Page Down move the cursor.

## Unwrapping

Round brackets *group* if an operator stands just before or after the call, and another directly
inside it, in any argument. The operators are `+ - * / ^ & = < > %` outside quotes, other than the
formula's leading `=`, and they aren't ranked. If a named call's brackets group, Ctrl-U drops only the
name, and says so: `=2*ABS(A1+B1)` becomes `=2*(A1+B1)`. It always removes plain brackets, but if they
grouped, it warns that the order of working may have changed.

A call whose name is joined to quoted text in front of it, as in `'My Tools.xlam'!MARGIN(A1)` or
`[1]!MARGIN(A1)`, can't be unwrapped, whether or not its brackets group.

### Keeping one argument

Ctrl-K unwraps a call, or plain brackets, and keeps just the argument that the status line counts. On
the call's name, that's the first, so `=IFERROR(SUM(A:A),0)*B2` becomes `=SUM(A:A)*B2`. The argument
keeps its line breaks, and the cursor goes to its start.

Brackets that group are treated as by Ctrl-U, so `=IFERROR(B2-C2,0)/B2` becomes `=(B2-C2)/B2`. An
operator in an argument that goes counts too, so keeping `B1` in `=2*IF(A1>0,B1,0)` gives `=2*(B1)`.
A second Ctrl-K removes the pair.

It's refused wherever Ctrl-U is, for an array's braces, for a call that's never closed, and if the
argument is empty or there's none.

## Spaces

Outside quotes, a no-break space, or any other of Unicode's space separators (category Zs), acts just
as a plain space does. So an export drops it, or has a plain space where one matters. In quotes, it's
kept exactly. A list of functions may have such spaces too.

A name that's in the [list of functions](#names-and-labels), and is followed by only spacing and `(`,
is that function's call, as in `=IF (A1>0,1,0)`. Unwrapping drops that spacing with the name.
Otherwise an export keeps one space there.

## Decimal commas

A semicolon outside braces shows that commas are decimal points. If a command or a fix takes the last
one away, the formula is read as if it still had one until the editor is empty. So two presses of
Ctrl-K make `=B1*1,19` of `=B1*IF(A1>0;1,19;1,07)`. Undo and redo bring back each version as it was
read. If you delete the last semicolon yourself, see [Limits](#limits).

## Names and labels

A line that begins a named argument shows the name after its text, if that fits, and the status line
names the cursor's argument. A label is no part of the formula.

The editor knows Excel's common functions, in [src/functions.txt](src/functions.txt), whose top
explains the format. To add your own, write a list like it. Your line replaces a built-in one whole,
so `IF 2-3` leaves IF with no names and no marks.

    echo 'MARGIN 2-3: price cost! rate' > ours.txt
    tmp/main --functions ours.txt

## Hints

When a call has the wrong number of arguments, the editor marks the closing bracket that's most
likely to blame, and Ctrl-F makes the fewest pushes or pulls that suit both calls. An AND or OR that
has four or more arguments and is an IF's only argument gives up two, for *then* and *else*. But if
its last argument is a bare number or text, it may give up just that one, so
`=IF(AND(A1>0,B1>0,C1*2,0))` becomes `=IF(AND(A1>0,B1>0,C1*2),0)`.
`examples/markdown.txt` has one to find: press Ctrl-N, and then Ctrl-F.

An array's brace is never blamed. If no round bracket suits, the hint just gives the count.

Even where the counts are right, each call's first *misfit* gets a hint:

| Mark | The argument is a misfit if | Ctrl-F closes the call |
|-|-|-|
| `?` | it's just one text or number, as in `AND(A1>0,"y")` | after the previous argument |
| `!` | `=`, `<` or `>` stands directly in it, as in `LEN(A1>0)` | before the first comparison |

There's a fix only if the call is closed by a `)`, keeps its first argument and a count that it
accepts, and what's around it isn't then over its greatest count. Such a hint points to the bracket
and comes first. Any other misfit's points to the argument and comes last.

The hint that's shown is the one that Ctrl-N went to, until the formula changes or another key moves
the cursor. Otherwise it's the first at the cursor, or else the first of all.

### What the guesses miss

- Anything but a bare text or number may be a condition. So a call, a cell, a sum or `1E5` in a
  condition's place gets no hint, as in `=IF(AND(A1>0,SUM(B:B)),0)`.
- A comparison goes unnoticed in inner brackets or an argument that has no mark, as in `INT(A1>0)`.
  So does arithmetic on the wrong side of a bracket, as in `SUM(A1,B1*2)`.
- A call that closes too early is found only by a count, so `=IF(AND(A1>0),B1>0,"y")` gets no hint.
- What you meant may get one, as `=MAX(A1>0,B1)` and `=IF(1,A1,B1)` do. And a fix may not be what
  you meant: `=IF(OR(C2="A","B"),1)` becomes `=IF(OR(C2="A"),"B",1)`. Ctrl-Z takes it back.

## Limits

- The hints go by Excel's counts, so they object to what only Sheets allows, such as `ROUND(a)` or a
  `FILTER` with three conditions. A Sheets user can give a list of their own, as above.
- After a name that isn't in the list and a space, brackets are plain, since a space may intersect
  two ranges. So Ctrl-U makes `=MARGIN A1` of `=MARGIN (A1)`, unless you list `MARGIN`. A range that
  ends in a listed name is taken for a call, as the `N` of `A:N (2:2)` is.
- Only a semicolon shows that commas are decimal points, and there's no setting. So in a formula that
  never had one, or whose last one you deleted yourself, commas are separators. `=SUMME(A:A)*1,19`
  then gets a false hint, Ctrl-O makes `ABS(1),5` of `ABS(1,5)`, and **Ctrl-K can drop digits with no
  warning:** it makes `=A1*1` of `=ABS(A1*1,19)`.
- Where a closer is missing, the next one counts in its place. So in `=IF(A1>0,ROUND(B1*C1,2,0)`,
  Ctrl-K on ROUND drops the `0` that was meant for IF. Follow the hints first.
- Where a closer is extra, a call that you type uses it up, and the hints about it go.
- Unwrapping leaves a space before what was joined to the call's end, so Ctrl-K makes `=A1 .Price` of
  `=IFERROR(A1,B1).Price`, and `A1 #` of `IFERROR(A1,B1)#`.
- A name can't begin with a dot. So Ctrl-K on the 9 makes `A1:.INDEX 9` of `A1:.INDEX(A:A,9)`.
- A file's or a paste's lines are always joined into one formula. So a line that lacks its comma gets
  no hint: the lines `=IF(A1>0,`, `"y"` and `"n")` become `=IF(A1>0,"y" "n")`.
- In a list of functions, a colon straight after the name, as in `MARGIN: 2`, is accepted, and the
  line does nothing.
- A formula can't be piped in, even with `/dev/stdin` as the file.
- The program writes no files, so there's no rescue file. If the terminal closes, the formula goes
  to standard error, and is lost if that's the same terminal.

### Pastes that aren't marked

Most terminals mark a paste. One that doesn't sends it as keys, and the editor can't tell it from
typing. Indentation with spaces does no harm there, but:

- A tab is the Tab key. It indents its line if it can, which moves a bracket. In a quote, it's lost.
- A line break in a quote is lost.
- Any other control character is lost or acts as its key, even in a quote.
- Brackets that don't balance are changed, and not pointed at: a missing closer is added at the
  end, and one that's extra or of the wrong kind is dropped.
- The formula isn't spread until you press Ctrl-R, and the cursor is left at the paste's end. A
  final line break is kept, and a CR LF counts as two.
- It's undone a word or a key at a time, and it's slow: 8,000 characters take some ten seconds.

Loading the formula from a file avoids all of these.

## What's proved

The numbers are those of the rules in [NOTES.md](NOTES.md). Below, your *values* are all quoted text,
and every other character but spacing, brackets, commas and semicolons.

1. **Tokens.** Loading a text, pasting, spreading, copying and exporting keep every token in order,
   and all quoted text. But newlines at the very end of a file or a paste are dropped, and a paste's
   carriage returns become newlines. A formula can be collapsed to one line whenever its quotes are
   finished. A file or a pipe gets exactly that line, and a terminal gets it exactly or with a
   message. Reading the file, sending the line to the clipboard, and what a terminal is shown when
   it isn't exact are only tested.
2. **Quotes.** `"text"`, `'sheet names'` and `[column names]` are quoted from their first mark to
   their last, with doubled marks, escapes and lists of columns as Excel writes them. Nothing else
   begins a quote. No command changes quoted text, except that Ctrl-K drops whole quotes along with
   their arguments. A typed key either does what it would in a plain editor, spacing aside, or keeps
   your values in order. Which of the two a typed bracket, Backspace or Delete does is only tested.
3. **Unfinished quotes.** While there is one, indenting, outdenting, pulling, pushing, unwrapping,
   keeping, fixing and spreading are refused. Typing, deleting and pasting change only their own
   characters, though the one that finishes the quote may also change the spacing. Besides those,
   only clear, undo and redo change the formula.
4. **Indentation.** Once every quote is finished, each line is indented by the number of unquoted
   brackets that are open at its start, and by no spaces of its own.
5. **Values and balance.** Indenting, outdenting, pulling, pushing and Ctrl-U leave balanced
   brackets balanced, and keep your values in order. The exception is that Ctrl-U drops the name in
   front of one bracket, though never a name that's joined to quoted text, nor one that's apart from
   its bracket and isn't in the list of functions. That they don't make unbalanced brackets worse is
   only tested.
6. **Your work.** Each change is one step to undo, except that a word's letters may share one. Undo
   and redo lose no version, and undoing everything brings back the formula that you started with.
   When a session ends, the program has exported the formula as you left it, or else tried to write
   it to standard error. What counts as a word is only tested, and so is that signals, Ctrl-C and a
   closed terminal end a session that way. The work is lost if the program is killed outright or
   runs out of memory, or if you close the terminal that standard error goes to.
7. **Grouping.** If the highlighted call has a name and its brackets group, Ctrl-U and Ctrl-K keep
   those brackets and say so. If it's plain brackets that group, both keys warn you. Otherwise
   there's neither message. That a sum of products keeps its answer unless you're warned is only
   tested.
8. **Pastes that aren't marked.** Typing any printable character but a bracket adds just that
   character, and Enter adds just a line break, unless it's refused. Spacing that means nothing may
   change. That typed brackets end up in their places, and so that the whole formula comes back the
   same, is only tested.
9. **Fixes.** Whatever a hint has guessed, Ctrl-F keeps your values in order and leaves balanced
   brackets balanced. It plans to move one closing bracket and no other, but that the others end up
   where they were is only tested. That a fix aims inside a closed pair, and not into a quote, is
   checked on every fix.
10. **Labels.** What's copied or printed is the formula alone, by 1 and 6. That the cursor can't
    enter a label, and which label a line gets, are only tested.
11. **Keeping one argument.** Ctrl-K replaces the highlighted call with one unchanged stretch from
    between its brackets, and deletes nothing outside the call. It may add a space on each side, and
    the brackets stay as 7 says. That the stretch is the cursor's *whole* argument is only tested,
    and with decimal commas but no semicolon it may not be, as [Limits](#limits) shows.
12. **Balance after Ctrl-K.** Brackets that balanced still do.
13. **Decimal commas.** If a formula is read as having them, no comma is a separator after a command
    or a fix. A semicolon that's remembered stays so through typing and pasting, and is forgotten once
    the formula is empty. Which formulas are read that way to begin with is only tested.
14. **Kinds of space.** Outside quotes, tabs, line endings and 17 kinds of space are spacing, in all
    of the above, and no other character is. That those 17 are Unicode's space separators is only
    tested, and so is that the keys, hints, screen and export are just as with plain spaces.
15. **Arrays.** That the closer which a fix plans to move is a `)` that closes a `(` is checked on
    every fix. That no hint blames any other is only tested.

Working out what a command, a typed key or a paste does to the formula can't panic. Other code, such
as the hints, their fixes and the drawing, still has checks at run time. That a panic during a key
costs only that key is tested.

### What those proofs leave out

Every command and fix is checked as it runs, so that it doesn't turn separators into decimal commas.

These are only tested:

- **What a key acts on:** which key does what, which call is highlighted, where a call's name
  begins, that Ctrl-U unwraps the highlighted call, and which bracket moves and where to.
- **When a key is refused,** other than for an unfinished quote.
- **Commas and semicolons:** that indenting, outdenting, pulling, pushing, Ctrl-U and Ctrl-F keep
  them, but for one that's added or dropped after an empty call.
- **Neighbors:** that no command, fix or typed bracket runs two words, quotes or operators together,
  and that no command or fix splits a word or an operator.
- **Typing:** that it keeps balanced brackets balanced.
- **What you see:** where lines break, where the cursor goes, the hints, and all that's drawn,
  including the indentation and the messages.

## The code

| In src/ | What it has |
|-|-|
| syntax, outline | What each character is; which brackets pair up |
| formula | The formula, always indented by its brackets, with its cursor and any remembered semicolon |
| spacing, layout | Respacing that keeps the tokens; where to break lines |
| moves, change | Which brackets a command moves; moving them without splitting a quote |
| grouping | Which brackets group, and what to say on unwrapping them |
| edits, typing, refusal | Commands, fixes and pastes; single keys; why one wasn't allowed |
| functions, parameters, labels | Argument counts; their names and marks; the name at a place |
| suspects, misfits, hints | The bracket to blame for a count; arguments that don't fit; what to say |
| editor, motion | Undo and export; the cursor |
| view, paint, main | The keys, the screen and the terminal |
| values, balance, levels | The terms that the claims use; no code runs here |
| quote_rules, outline_rules, change_rules, change_balance, keep_rules | Claims and lemmas about quotes, outlines, changes and Ctrl-K |
