# Notes

## Open questions
- **Whose formulas?** SPEC.md doesn't name a language. The editor reads those of Excel and Google
  Sheets, with commas or semicolons between arguments.
- **What if quoted text holds a line break?** It can't be both kept and exported as one line. The
  editor keeps it, since losing it would change what the formula gives.
- **Should a pasted formula with a missing or extra bracket be repaired?** That would add or drop a
  token, so the editor only points to it.

## Rules that must always hold
1. Spreading my formula out and collapsing it again keeps every token, in order.
2. Brackets inside quoted text are never moved or counted.
3. While a quote is unfinished, the editor changes nothing but the characters that I type or delete.
4. Once every quote is finished, each line is indented by the number of brackets open at its start.
5. Indenting, pulling, pushing and unwrapping never lose or reorder my values, and never unbalance
   my brackets.
6. I don't lose my work: every change can be undone, and the formula is printed however I leave.
