// The state of an editing session. This module knows nothing about keys.
import ./edits { Command }
import ./formula { Formula }
import ./functions { Functions }
import ./hints
import ./layout
import ./motion { Motion }
import ./outline { Outline }
import ./refusal { Refusal }
import ./spacing
import ./syntax
import ./typing { Typing }

pub type Editor {
  pub readonly formula: Formula,
  pub readonly known: Frozen<Functions>,
  pub notice: Text = "",            // what came of the last key, if that needs saying
  pub for_clipboard: Text? = none,  // an export that main hasn't yet sent to the terminal
  pub top_row: Int = 0,
  pub left_column: Int = 0,
  pub page_rows: Size = 1,
  goal_column: Int? = none,  // kept while the cursor only goes up and down
  // These are Frozen because the whole Editor is copied for each key.
  past: List<Frozen<Formula>> = [],
  future: List<Frozen<Formula>> = [],
  is_typing_word: Bool = false,
}

pub fn Editor.new(text: Str, take known: Functions = Functions.built_in()) -> Editor {
  cells = syntax.cells_of(without_final_newlines(text))
  Editor { formula: layout.spread(cells, 0), known: Frozen.of(known) }
}

// A file or a copied spreadsheet cell ends in a newline that isn't part of the formula.
fn without_final_newlines(text: Str) -> Str {
  var rest = text
  while (rest.strip_suffix("\n") else rest.strip_suffix("\r")) is some(shorter) { rest = shorter }
  rest
}

pub fn Editor.move(edit self, step: Motion) {
  goal_column = @goal_column else motion.column_of(@formula, @formula.cursor)
  @formula.move_cursor(motion.destination(@formula, step, goal_column))
  @goal_column = if step is :rows(_) { goal_column } else { none }
  @is_typing_word = false
}

pub fn Editor.go_to_next_hint(edit self) {
  found = hints.hints_for(@formula, Outline(@formula.cells), @known.value)
  position = hints.next_position(found, @formula) else {
    @notice = "Nothing looks misplaced."
    return
  }

  @formula.move_cursor(position)
  (@goal_column, @is_typing_word) = (none, false)
}

pub fn Editor.run(edit self, command: Command) {
  @accept(edits.after_command(@formula, command)) catch refusal { @notice = refusal.message }
}

pub fn Editor.press(edit self, key: Typing) {
  is_word = key is :char(char) and syntax.unquoted_kind(:char(char)) is :word
  @accept(typing.after_typing(@formula, key), is_word) catch refusal { @notice = refusal.message }
}

pub fn Editor.paste(edit self, text: Str) {
  // A terminal sends each pasted newline as a carriage return.
  newlines_restored = without_final_newlines(text).replace("\r\n", "\n").replace("\r", "\n")
  @accept(edits.after_paste(@formula, syntax.cells_of(newlines_restored)))
}

pub fn Editor.clear(edit self) { @accept(Formula([], 0)) }

// An unfinished quote hides where the tokens are, so such a formula can't be collapsed.
pub fn Editor.one_line(self) -> Text {
  if @formula.has_unfinished_quote() { fail Refusal.cannot_export }
  syntax.text_of(spacing.collapsed(@formula.cells))
}

pub fn Editor.copy_one_line(edit self) {
  line = @one_line() catch refusal {
    @notice = refusal.message
    return
  }

  @notice = "Sent to the clipboard: {line}"
  @for_clipboard = line
}

// The letters of one word are undone together.
fn Editor.accept(edit self, take next: Formula, is_word: Bool = false) {
  if next.cells != @formula.cells {
    if not (is_word and @is_typing_word) { @past.push(Frozen.of(@formula)) }
    @future.clear()
  }

  @show(next)
  @is_typing_word = is_word
}

pub fn Editor.undo(edit self) {
  earlier = @past.pop() else {
    @notice = "There's nothing to undo."
    return
  }

  @future.push(Frozen.of(@formula))
  @show(earlier.value)
}

pub fn Editor.redo(edit self) {
  later = @future.pop() else {
    @notice = "There's nothing to redo."
    return
  }

  @past.push(Frozen.of(@formula))
  @show(later.value)
}

fn Editor.show(edit self, take next: Formula) {
  (@formula, @goal_column, @is_typing_word) = (next, none, false)
}
