// The state of an editing session. This module knows nothing about keys.
import ./edits { Command }
import ./formula { Formula }
import ./functions { Functions }
import ./hints
import ./layout
import ./motion { Motion }
import ./outline { Outline }
import ./refusal { Refusal }
import ./spacing { reads_the_same }
import ./syntax { Cell, characters, quoting_at_end }
import ./typing { Typing }

pub type Editor {
  pub readonly formula: Formula,
  pub readonly known: Frozen<Functions>,
  pub notice: Text = "",            // what came of the last key, if that needs saying
  pub for_clipboard: Text? = none,  // an export that main hasn't yet sent to the terminal
  pub top_row: Int = 0,
  pub left_column: Int = 0,
  pub page_rows: Size = 1,
  goal_column: Int? = none,  // kept while the cursor only goes up and down
  // These are Frozen because the whole Editor is copied for each key.
  past: List<Frozen<Formula>> = [],
  future: List<Frozen<Formula>> = [],
  is_typing_word: Bool = false,
}

pub fn Editor.new(text: Str, take known: Functions = Functions.built_in()) -> Editor {
  claim reads_the_same(result.formula.cells, trimmed(characters(text)))

  cells = without_final_newlines(syntax.cells_of(text))
  Editor { formula: layout.spread(cells, 0), known: Frozen.of(known) }
}

// A file or a copied spreadsheet cell ends in a newline that isn't part of the formula.
pub spec fn trimmed(cells: [Cell]) -> List<Cell> {
  claim if quoting_at_end(cells) is :outside { reads_the_same(result, cells) }

  if cells.last() is some(:char('\n' | '\r')) { trimmed(cells[..cells.size - 1]) } else { cells }
}

fn without_final_newlines(take cells: List<Cell>) -> List<Cell> {
  claim result == trimmed(old cells)

  while cells.last() is some(:char('\n' | '\r')) {
    invariant trimmed(cells) == trimmed(old cells)

    _ = cells.pop()
  }

  cells
}

pub fn Editor.move(edit self, step: Motion) {
  goal_column = @goal_column else motion.column_of(@formula, @formula.cursor)
  @formula.move_cursor(motion.destination(@formula, step, goal_column))
  @goal_column = if step is :rows(_) { goal_column } else { none }
  @is_typing_word = false
}

pub fn Editor.go_to_next_hint(edit self) {
  found = hints.hints_for(@formula, Outline(@formula.cells), @known.value)
  position = hints.next_position(found, @formula) else {
    @notice = "Nothing looks misplaced."
    return
  }

  @formula.move_cursor(position)
  (@goal_column, @is_typing_word) = (none, false)
}

pub fn Editor.run(edit self, command: Command) {
  @accept(edits.after_command(@formula, command)) catch refusal { @notice = refusal.message }
}

pub fn Editor.press(edit self, key: Typing) {
  is_word = key is :char(char) and syntax.unquoted_kind(:char(char)) is :word
  @accept(typing.after_typing(@formula, key), is_word) catch refusal { @notice = refusal.message }
}

pub fn Editor.paste(edit self, text: Str) {
  spec before = old @formula
  spec pasted = trimmed(characters(with_newlines_restored(text)))
  spec expected = before.cells[..before.cursor] + pasted + before.cells[before.cursor..]
  claim reads_the_same(@formula.cells, expected)
  claim if quoting_at_end(expected) is not :outside { @formula.cells == expected }

  cells = without_final_newlines(syntax.cells_of(with_newlines_restored(text)))
  @accept(edits.after_paste(@formula, cells))
}

// A terminal sends each pasted newline as a carriage return.
fn with_newlines_restored(text: Str) -> Text {
  claim not result.bytes.has('\r')
  claim if not text.bytes.has('\r') { result == text }
  claim utf8_chars(result).filter(is_not_newline) == utf8_chars(text).filter(is_not_newline)

  proof utf8_chars_replaced(text, "\r\n", "\n", is_not_newline)
  proof utf8_chars_replaced(text.replace("\r\n", "\n"), "\r", "\n", is_not_newline)
  text.replace("\r\n", "\n").replace("\r", "\n")
}

spec fn is_not_newline(code: Int) -> Bool { code != '\n' and code != '\r' }

pub fn Editor.clear(edit self) { @accept(Formula([], 0)) }

// An unfinished quote hides where the tokens are, so such a formula can't be collapsed.
pub fn Editor.one_line(self) -> Text {
  claim succeeds == (quoting_at_end(@formula.cells) is :outside)
  claim if succeeds { reads_the_same(characters(result), @formula.cells) }

  if @formula.has_unfinished_quote() { fail Refusal.cannot_export }
  syntax.text_of(spacing.collapsed(@formula.cells))
}

// A file whose quotes are finished can be exported, and gives back every token in order.
pub proof fn load_and_export(text: Str, known: Functions) {
  require quoting_at_end(characters(text)) is :outside
  claim if Editor(text, known) returns loaded {
    quoting_at_end(loaded.formula.cells) is :outside
      and if loaded.one_line() returns line { reads_the_same(characters(line), characters(text)) }
  }
}

pub fn Editor.copy_one_line(edit self) {
  claim if quoting_at_end(@formula.cells) is :outside {
    @for_clipboard is some(sent) and reads_the_same(characters(sent), @formula.cells)
  } else {
    @for_clipboard == old @for_clipboard
  }

  line = @one_line() catch refusal {
    @notice = refusal.message
    return
  }

  @notice = "Sent to the clipboard: {line}"
  @for_clipboard = line
}

// The letters of one word are undone together.
fn Editor.accept(edit self, take next: Formula, is_word: Bool = false) {
  if next.cells != @formula.cells {
    if not (is_word and @is_typing_word) { @past.push(Frozen.of(@formula)) }
    @future.clear()
  }

  @show(next)
  @is_typing_word = is_word
}

pub fn Editor.undo(edit self) {
  earlier = @past.pop() else {
    @notice = "There's nothing to undo."
    return
  }

  @future.push(Frozen.of(@formula))
  @show(earlier.value)
}

pub fn Editor.redo(edit self) {
  later = @future.pop() else {
    @notice = "There's nothing to redo."
    return
  }

  @past.push(Frozen.of(@formula))
  @show(later.value)
}

fn Editor.show(edit self, take next: Formula) {
  (@formula, @goal_column, @is_typing_word) = (next, none, false)
}
