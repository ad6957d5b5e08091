# Notes

## Rules that must always hold

1. Spreading my formula out and collapsing it again keeps every token, in order.
2. Brackets inside quoted text are never moved or counted, and no fix changes quoted text.
3. While a quote is unfinished, the editor changes nothing but what I type, paste, delete or undo.
4. Once every quote is finished, each line is indented by the number of brackets open at its start.
5. Indenting, pulling, pushing, Ctrl-U and Ctrl-F never lose or reorder my values.
6. No command or fix unbalances my brackets.
7. I don't lose my work: every change can be undone, and the formula is printed however I leave.
8. Ctrl-U and Ctrl-K never remove brackets that group without telling me, and never remove those of
   a named call that group.
9. Ctrl-K changes no token of the argument that it keeps, and deletes nothing outside the call.
10. Ctrl-F moves just one closing bracket, and never an array's brace.
11. No command or fix turns my decimal commas into separators.
12. Outside quotes, it makes no difference which kind of space I used.
13. A formula that's indented with spaces, and has no line break in its quotes, comes back with the
    same tokens whether or not my terminal marks the paste, so long as its brackets balance.
14. Labels are never part of my formula: the cursor can't enter one, and nothing copied or printed
    has one.

## Other rules

These are the ones that neither SPEC.md nor README.md gives.

### Quotes

- A quote that's still open at the end of its line is unfinished. Until it's finished, lines can't
  be split or joined, nothing can be exported, and a paste stays on one line until I then press
  Ctrl-R.
- A line break in quoted text is shown as ↵, and is kept in the export, which is then several lines.

### Calls and spaces

- A call's name is the letters, digits, `_`, `.`, `@` and `!` before its bracket, unless they begin
  as a number does. So `A1(a)` is a call, as `LOG10(a)` is, but unwrapping `2(a)` keeps the 2.
- The spacing after a known name goes with it on unwrapping, and is otherwise exported as one space.
  It may be a line break, which gets no hint, and Tab, Shift-Tab and a typed `(` take the two lines
  for one.
- A space matters between two values or two operators, and an export drops every other outside
  quotes. Where the editor removes a bracket, it leaves one if two values would run together, or two
  comparisons would become `<>`, `<=` or `>=`. Where I delete a bracket myself, it leaves none.
- Each of Unicode's space separators (category Zs) is a space, in a list of functions too. Outside
  quotes it's drawn and exported as a plain one, but is itself again if I put quotes around it.
  While a quote is unfinished, the work that goes to standard error keeps every one.

### Typing and pasting

- While the brackets balance, deleting an opening bracket deletes its partner, the cursor steps over
  a closing one in place of deleting it, and a closing bracket with nothing to close is refused.
  While they don't, brackets are typed and deleted like any character.
- At a line's start, Space changes nothing and is no step to undo, unless a quote is unfinished.
  Backspace joins the line to the one above if it's not indented or holds no value. Delete at a
  line's end always joins.
- Ctrl-J is Enter, since a line feed in a paste that isn't marked arrives as that key.
- A paste outside quotes spreads the whole formula again if it has a bracket or several lines. A
  missing or extra bracket is pointed at, and not repaired.
- A paste into an empty editor leaves the cursor at the start, so a second paste goes in front.

### Commands

- Indenting a line takes the lines nested under it along. Outdenting one takes its call's later
  lines out too, and supplies the call's closing bracket if that's missing.
- A pull, by Ctrl-P or by a fix, takes the rest of the current argument first, so `IF(a)>5,b`
  becomes `IF(a>5),b`. Pulling into an empty call drops a separator, even if the argument is empty
  too, and pushing out a call's only argument adds one.
- An array's braces move as round brackets do, but a command or a fix is refused if it would leave
  the array's semicolon outside them and so turn my commas into decimal points.
- Moving the last semicolon into braces counts as taking it away. Of the typed keys, only a
  Backspace that outdents counts as a command. The semicolon stays remembered even if I type and
  delete another, until no character or line break is left. Undo and redo bring back each version as
  it was read.

### Unwrapping

- The operators that make brackets group are `+ - * / ^ & = < > %` outside quotes, other than the
  formula's leading `=`, and they aren't ranked. One in any argument counts, even one that Ctrl-K
  drops, but not one within an array's braces. A bracket that's never closed groups as if it closed
  at the formula's end, so unwrapping `2*ABS(a+b` gives `2*(a+b`.
- Ctrl-K keeps its argument's own line breaks, drops the spacing on each side even where the
  brackets stay, and leaves the cursor at the argument's start. It's refused wherever Ctrl-U is, and
  for an array's braces, a call that's never closed, or an argument that's missing or only spacing.
- A pair that's half round and half brace, as in `F(a,b}`, counts as closed, so Ctrl-K drops that
  brace. Such a pair is never blamed for a count or fixed.

### Hints

- A function that isn't in the list may have any number of arguments. Plain brackets should hold
  one, so a union such as `(A1,B1)` gets a hint.
- For a `?`, a number has at most one sign and one `%`, and no exponent.
- An AND or OR that has four or more arguments, and is the whole of an IF's only argument, gives up
  two, for *then* and *else*.
- A misfit has a fix only if its call is closed by a `)`, keeps its first argument and a count that
  it accepts, and leaves what's around it within its greatest count. Those with a fix point to the
  bracket and come first, and the rest point to the argument and come last, each in the reading
  order of the arguments' starts.
- Ctrl-N goes to the first hint, unless the cursor is at one. The hint that it went to is shown
  until the formula changes or another key moves the cursor. Otherwise the first at the cursor is
  shown, or else the first of all.
- Ctrl-F is refused if the hint that's shown has no fix, even if another has one. A hint about
  counts offers `^O` or `^P` in its place if the move wouldn't suit both calls after all. That takes
  an empty call or argument, as in `IF(ABS(,b))`, or an extra closer in the way.

### Labels

- An argument's name may have letters of any alphabet. The name after a bracketed run also goes to a
  last argument that would begin the first round, as in `LAMBDA(1)`.
- A line begins an argument if the argument's first character is the line's first. An empty argument
  begins at the separator or bracket that ends it. A label stands two spaces after the line's text.
- The cursor's argument is that of the innermost brackets around it, so on a call's name it's the
  one that the call is in. The status line names it even while labels are hidden.

### Exporting

- A formula can be exported while it has hints, even if its brackets don't balance.
- If the terminal can't be used or the export can't be written, the formula goes to standard error.
- When the formula is printed to a terminal, marks of text direction and control characters other
  than tabs and line endings are shown as �, with a warning.
