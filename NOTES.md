# Notes

## Rules that must always hold
1. Spreading my formula out and collapsing it again keeps every token, in order.
2. Brackets inside quoted text are never moved or counted.
3. While a quote is unfinished, the editor changes nothing but what I type, paste, delete or undo.
4. Once every quote is finished, each line is indented by the number of brackets open at its start.
5. Indenting, pulling, pushing and unwrapping with Ctrl-U never lose or reorder my values, and never
   unbalance my brackets.
6. I don't lose my work: every change can be undone, and the formula is printed however I leave.
7. Unwrapping never removes brackets that group without telling me, and never removes those of a
   named call that group. That goes for Ctrl-K as well as Ctrl-U.
8. A formula that's indented with spaces, and has no line break in its quotes, comes back with the
   same tokens whether or not my terminal marks the paste, so long as its brackets balance. A tab or
   other control character is still a key, as README.md says.
9. Ctrl-F moves just one closing bracket. It never loses or reorders my values, changes quoted text
   or unbalances my brackets.
10. Labels are never part of my formula: the cursor can't enter one, and nothing copied or printed
    has one.
11. Ctrl-K changes no token of the argument that it keeps, and deletes nothing outside the call.
12. If my brackets balanced before Ctrl-K, they still do.
13. No command or fix turns my decimal commas into separators.
14. Outside quotes, it makes no difference which kind of space I used.
15. Ctrl-F never moves an array's brace.

## Other rules
- Formulas are those of Excel and Google Sheets, with commas or semicolons between arguments.
- A line break in quoted text is kept, even in the export, which is then more than one line.
- A pasted formula with a missing or extra bracket is pointed at, and not repaired.
- A paste into an empty editor leaves the cursor at the start, so a second paste goes in front.
- `"text"`, `'sheet names'` and `[column names]` are all quotes. A quote that's still open at the end
  of its line is unfinished. A newline inside one is shown as ↵.
- While a quote is unfinished, lines can't be split or joined, and nothing can be exported. A formula
  that was pasted that way stays on one line until the quote is finished and Ctrl-R is pressed.
- For every key but Ctrl-F, an array's braces move as round brackets do. A pair that's half round and
  half brace, as in `{1,LEN(a>0}`, is never blamed or fixed either.
- One semicolon outside braces makes semicolons the separator, and commas decimal points. So a
  command is refused if it would turn my commas into those, by moving a semicolon out of an array.
- If a command or a fix drops the last such semicolon, or moves it into braces, the formula is read as
  if it still had one until it has no character or line break left, even if I type and delete another.
  Backspace counts as a command where it outdents, and no other typed key does.
- A no-break space that I type outside quotes is drawn as a plain one, but is itself again if I put
  quotes around it. While a quote is unfinished, the work that goes to standard error keeps every one.
- An export drops every space outside quotes, except one between two values or two operators.
- A formula can be exported while it has hints, even if its brackets don't balance.
- If the terminal can't be used or the export can't be written, the formula goes to standard error.
- When the formula is printed to a terminal, marks of text direction and control characters other
  than tabs and line endings are shown as �, with a warning. A file or a pipe gets them as they are.
- Indenting a line takes the lines nested under it along. Outdenting one takes its call's later lines
  out too, and supplies the call's closing bracket if that's missing.
- Pushing out a call's only argument adds a separator, and pulling into an empty call drops one, even
  if the argument that's pulled is empty too.
- A pull takes the rest of the current argument first, so `IF(a)>5,b` becomes `IF(a>5),b`.
- A call's name is the letters, digits, `_`, `.`, `@` and `!` before its bracket, unless they begin as a
  number does. So unwrapping `2(a)` keeps the 2. `A1(a)` is a call, as `LOG10(a)` is, but `A1 (a)` isn't.
- A line break between a known name and its bracket is spacing too, and gets no hint. For Tab,
  Shift-Tab and a typed `(`, the two lines count as one.
- A bracket that's never closed groups as if it closed at the formula's end, so unwrapping `2*ABS(a+b`
  gives `2*(a+b`. An operator within an array's braces is in an inner pair.
- Ctrl-K drops the spaces and line breaks on each side of the argument that it keeps, even where the
  brackets stay. An argument with nothing but those is empty.
- A call that's closed by a brace, as in `F(a,b}`, counts as closed, and Ctrl-K drops that brace.
- Where the editor removes a bracket, it leaves a space if two values would run together, or two
  comparisons would become `<>`, `<=` or `>=`. Where I delete one myself, it leaves none.
- While the brackets balance, deleting an opening bracket deletes its partner, the cursor steps over a
  closing one in place of deleting it, and a closing bracket with nothing to close is refused. While
  they don't, brackets are typed and deleted like any character.
- Space at a line's start changes nothing and adds no step to undo, unless a quote is unfinished.
- Ctrl-J is Enter, since a line feed in a paste that isn't marked arrives as that key.
- Backspace at a line's start joins it to the line above if it's not indented or holds no value.
  Delete at a line's end always joins.
- A paste outside quotes spreads the whole formula again if it has a bracket or several lines.
  Newlines at the end of a paste or a file are dropped.
- A function that isn't in the list may have any number of arguments. Plain brackets should hold one,
  so a union such as `(A1,B1)` gets a hint.
- An argument's name may have letters of any alphabet. The name after a bracketed run also goes to a
  last argument that would begin the first round, as in `LAMBDA(1)`.
- A line begins an argument if the argument's first character is the line's first. An empty argument
  begins at the separator or bracket that ends it. A label stands two spaces after the line's text.
- The cursor's argument is that of the innermost brackets around it, so on a call's name it's the one
  that the call is in. The status line names it even while labels are hidden.
- Ctrl-L redraws the whole screen too.
- For a `?`, a number has at most one sign and one `%`, and no exponent.
- Misfits are in the reading order of their arguments' starts, wherever their hints point.
- Ctrl-N goes to the first hint, unless the cursor is at one. A key that neither changes the formula
  nor moves the cursor leaves the same hint shown.
- Ctrl-F acts on the hint that's shown. If that has no fix, it's refused, even if another hint has one.
- A fix that pulls takes the rest of the current argument first, and drops one separator if the call
  was empty. Like a command, a fix is refused if it would turn my commas into decimal points.
- A hint about counts has no fix, and still offers `^O` or `^P`, if the move wouldn't suit both calls
  after all. That takes an empty call or argument, as in `IF(ABS(,b))`, or an extra closer in the way.
- Two arguments are pushed out of an AND or OR only if it's the whole of the IF's only argument.
