# Brackets Follow Indentation

A terminal editor for deeply nested Excel and Google Sheets formulas. Paste one, and it's spread
out. Change a line's indentation and a closing bracket moves; move a bracket and the indentation
follows. When you quit, the formula is printed as one line.

    stet build
    tmp/main                                  # start empty, then paste or type
    tmp/main examples/markdown.txt > new.txt  # start from a file, which is never changed

Try pasting `=IF(AND(B2>100,ISBLANK(C2),"late (web)"),0)`, whose `AND` closes one argument too late.
Go down to line 5 and press Shift-Tab:

     1  =IF(                      1  =IF(
     2  │ AND(                    2  │ AND(
     3  │ │ B2>100,               3  │ │ B2>100,
     4  │ │ ISBLANK(C2),          4  │ │ ISBLANK(C2)),
     5  │ │ "late (web)"),        5  │ "late (web)",
     6  │ 0)                      6  │ 0)

## Keys

| Key | What it does |
|-|-|
| Tab, or Space at a line's start | Indent the line, into the call that ends the line above |
| Shift-Tab, or Backspace at a line's start | Outdent the line, closing its call on the line above |
| `(` | Open a bracket, which closes at the end of the line |
| `)` | Bring the closing bracket to the cursor |
| Ctrl-P, Ctrl-O | Pull the next argument into the highlighted call, or push its last one out |
| Ctrl-U | Unwrap the highlighted call, leaving its arguments |
| Ctrl-R | Spread the whole formula out again |
| Ctrl-N | Go to the next hint |
| Ctrl-Z, Ctrl-Y, Ctrl-X | Undo, redo, clear |
| Ctrl-E | Copy the formula as one line, if your terminal lets programs set the clipboard |
| Ctrl-Q | Quit, and print the formula as one line |
| Ctrl-C | Leave without exporting. The formula goes to standard error, with exit code 130 |

The arrows, Home, End, Ctrl-Home, Ctrl-End, Page Up and Page Down move the cursor.

## Hints

When a call has the wrong number of arguments, the editor marks the closing bracket that's most
likely to blame. `examples/markdown.txt` has one to find: press Ctrl-N, and then Ctrl-O twice. It
knows Excel's common functions, in [src/functions.txt](src/functions.txt). To add your own or change
a count, write a list in the same format:

    echo "MARGIN 2-3" > ours.txt
    tmp/main --functions ours.txt

## What's proved

- Spreading a formula out and collapsing it keeps every token in order, and so does a paste. If its
  quotes are finished, the collapsed formula has none of the layout's line breaks.
- Once every quote is finished, each line is indented by the number of brackets that are open at its
  start, not counting those in quotes.
- While a quote is unfinished, indenting, outdenting, pulling, pushing, unwrapping and spreading are
  refused. Typing, deleting and pasting change only their own characters. The one that finishes the
  quote may also change the spacing, but no other token.
- A bracket that's typed inside a quote adds itself, and moves no other.

That indenting, outdenting, pulling, pushing and unwrapping leave all quoted text as it was is
checked on every call. One that would touch it is abandoned.

The rest is only tested: where sheet names and column names begin and end, which bracket each command
moves, that commands keep your values and keep brackets balanced, where lines break, the hints, undo,
the keys and the screen, and reading and writing the text.

## The code

| In src/ | What it has |
|-|-|
| syntax, outline | What each character is; which brackets pair up |
| formula | The formula and its cursor, always indented by its brackets |
| spacing, layout | Respacing that keeps the tokens; where to break lines |
| moves, change | Which brackets a command moves; moving them without touching quotes |
| edits, typing, refusal | Commands and pastes; single keys; why one wasn't allowed |
| functions, suspects, hints | Argument counts; the bracket to blame; what to say |
| editor, motion | Undo and export; the cursor |
| view, paint, main | The keys, the screen and the terminal |
