// The state of an editing session. This module knows nothing about keys.
import ./balance { is_balanced }
import ./edits { Command }
import ./formula { Formula }
import ./functions { Functions }
import ./grouping { Remark }
import ./hints { Findings }
import ./layout
import ./motion { Motion }
import ./refusal { Refusal }
import ./spacing { reads_the_same }
import ./syntax { Cell, characters, quoted_text, quoting_at_end }
import ./typing { Typing }
import ./values { values }

pub type Editor {
  pub readonly formula: Formula,
  pub readonly known: Frozen<Functions>,
  pub readonly visited_hint: Size? = none,  // the index of the one that the cursor was taken to
  pub notice: Text = "",                    // what came of the last key, if that needs saying
  pub remark: Remark? = none,               // on the last key, if it unwrapped brackets that group
  pub for_clipboard: Text? = none,          // an export that main hasn't yet sent to the terminal
  pub shows_labels: Bool = true,
  pub top_row: Int = 0,
  pub left_column: Int = 0,
  pub page_rows: Size = 1,
  goal_column: Int? = none,  // kept while the cursor only goes up and down
  // These are Frozen because the whole Editor is copied for each key.
  past: List<Frozen<Formula>> = [],
  future: List<Frozen<Formula>> = [],
  is_typing_word: Bool = false,
}
  claim if @is_typing_word { not @past.is_empty() }

  // Whatever I do, undoing it all brings back the formula that I started with.
  claim every pub method {
    history(@past, @formula, @future).oldest() == old history(@past, @formula, @future).oldest()
  }

  // A change is one step to undo, and anything else leaves the history alone.
  claim every pub method except [press, undo, redo] {
    history(@past, @formula, @future).is_one_step_from(old history(@past, @formula, @future))
  }

  // Any other change ends a word, so the next letter isn't undone along with it.
  claim every pub method except [press] {
    if @is_typing_word { old @is_typing_word and @formula == old @formula }
  }

  // While a quote is unfinished, only what I type, paste, delete or undo changes the formula.
  claim every pub method except [press, paste, clear, undo, redo] {
    if quoting_at_end((old @formula).cells) is not :outside {
      @formula.cells == (old @formula).cells
    }
  }

  // The hint that I went to is forgotten just when the formula changes or the cursor moves.
  claim every pub method except [go_to_next_hint] {
    @visited_hint == if @formula == old @formula { old @visited_hint } else { none }
  }

// The versions that undo and redo can reach. The nearest is last in each list.
spec data History { past: List<Frozen<Formula>>, now: Formula, future: List<Frozen<Formula>> }

spec fn history(past: [Frozen<Formula>], now: Formula, future: [Frozen<Formula>]) -> History {
  History { past, now, future }
}

spec fn History.oldest(self) -> List<Cell> {
  if @past.first() is some(first) { first.cells } else { @now.cells }
}

spec fn History.versions(self) -> List<Frozen<Formula>> {
  @past + [Frozen.of(@now)] + @future.reversed()
}

spec fn History.is_one_step_from(self, before: History) -> Bool {
  if @now.cells == before.now.cells {
    @past == before.past and @future == before.future
  } else {
    @past == before.past + [Frozen.of(before.now)] and @future.is_empty()
  }
}

pub fn Editor.new(text: Str, take known: Functions = Functions.built_in()) -> Editor {
  claim reads_the_same(result.formula.cells, trimmed(characters(text)))
  claim result.past.is_empty() and result.future.is_empty()

  cells = without_final_newlines(syntax.cells_of(text))
  Editor { formula: layout.spread(Formula(cells, 0), known), known: Frozen.of(known) }
}

// A file or a copied spreadsheet cell ends in a newline that isn't part of the formula.
pub spec fn trimmed(cells: [Cell]) -> List<Cell> {
  claim if quoting_at_end(cells) is :outside { reads_the_same(result, cells) }

  if cells.last() is some(:char('\n' | '\r')) { trimmed(cells[..cells.size - 1]) } else { cells }
}

fn without_final_newlines(take cells: List<Cell>) -> List<Cell> {
  claim result == trimmed(old cells)

  while cells.last() is some(:char('\n' | '\r')) { _ = cells.pop() }

  cells
}

pub fn Editor.move(edit self, step: Motion) {
  goal_column = @goal_column else motion.column_of(@formula, @formula.cursor)
  position = motion.destination(@formula, step, goal_column)
  if position != @formula.cursor { @visited_hint = none }
  @formula.move_cursor(position)
  @goal_column = if step is :rows(_) { goal_column } else { none }
  @is_typing_word = false
}

pub fn Editor.findings(self) -> Findings { Findings(@formula, @known.value) }

pub fn Editor.go_to_next_hint(edit self) {
  found = @findings().hints
  index = hints.next_index(found, @formula, @visited_hint) else {
    @notice = "Nothing looks misplaced."
    return
  }

  @formula.move_cursor(found[index].at)
  (@visited_hint, @goal_column, @is_typing_word) = (index, none, false)
}

pub fn Editor.fix(edit self) {
  spec before = (old @formula).cells
  claim values(@formula.cells) == values(before)
  claim quoted_text(@formula.cells) == quoted_text(before)
  claim if is_balanced(before) { is_balanced(@formula.cells) }

  found = @findings().hints
  fix = found.get(hints.shown_index(found, @formula, @visited_hint))?.fix else {
    @notice = Refusal.nothing_to_fix.message
    return
  }

  @accept(edits.after_fix(@formula, fix, @known.value)) catch refusal { @notice = refusal.message }
}

pub fn Editor.run(edit self, command: Command) {
  claim if edits.after_command(old @formula, command, @known.value) returns edited {
    @formula == edited.formula and @remark == edited.remark
  } else {
    @formula == old @formula
  }

  edited = edits.after_command(@formula, command, @known.value) catch refusal {
    @notice = refusal.message
    return
  }

  @remark = edited.remark
  @accept(edited.formula)
}

pub fn Editor.press(edit self, key: Typing) {
  claim if typing.after_typing(old @formula, key, @known.value) returns next {
    @formula == next
  } else {
    @formula == old @formula
  }

  // Only a further letter of a word is undone along with the step before it.
  claim history(@past, @formula, @future).is_one_step_from(old history(@past, @formula, @future))
    or (old @is_typing_word and @past == old @past and @future.is_empty() and is_part_of_word(key))
  claim if @is_typing_word and not is_part_of_word(key) {
    old @is_typing_word and @formula == old @formula
  }

  @accept(typing.after_typing(@formula, key, @known.value), is_part_of_word(key)) catch refusal {
    @notice = refusal.message
  }
}

fn is_part_of_word(key: Typing) -> Bool {
  key is :char(char) and syntax.unquoted_kind(:char(char)) is :word
}

pub fn Editor.paste(edit self, text: Str) {
  spec before = old @formula
  spec pasted = trimmed(characters(with_newlines_restored(text)))
  spec expected = before.cells[..before.cursor] + pasted + before.cells[before.cursor..]
  claim reads_the_same(@formula.cells, expected)
  claim if quoting_at_end(expected) is not :outside { @formula.cells == expected }

  cells = without_final_newlines(syntax.cells_of(with_newlines_restored(text)))
  @accept(edits.after_paste(@formula, cells, @known.value))
}

// A terminal sends each pasted newline as a carriage return.
fn with_newlines_restored(text: Str) -> Text {
  claim result == text.replace("\r\n", "\n").replace("\r", "\n")

  // Nothing else in the paste is touched.
  claim not result.bytes.has('\r')
  claim if not text.bytes.has('\r') { result == text }
  claim utf8_chars(result).filter(is_not_newline) == utf8_chars(text).filter(is_not_newline)

  proof utf8_chars_replaced(text, "\r\n", "\n", is_not_newline)
  proof utf8_chars_replaced(text.replace("\r\n", "\n"), "\r", "\n", is_not_newline)
  text.replace("\r\n", "\n").replace("\r", "\n")
}

spec fn is_not_newline(code: Int) -> Bool { code != '\n' and code != '\r' }

pub fn Editor.clear(edit self) { @accept(Formula([], 0)) }

// An unfinished quote hides where the tokens are, so such a formula can't be collapsed.
pub fn Editor.one_line(self) -> Text {
  claim succeeds == (quoting_at_end(@formula.cells) is :outside)
  claim if succeeds { reads_the_same(characters(result), @formula.cells) }

  if @formula.has_unfinished_quote() { fail Refusal.cannot_export }
  syntax.text_of(spacing.collapsed(@formula.cells))
}

// A file whose quotes are finished can be exported, and gives back every token in order.
pub proof fn load_and_export(text: Str, known: Functions) {
  require quoting_at_end(characters(text)) is :outside
  claim if Editor(text, known) returns loaded {
    quoting_at_end(loaded.formula.cells) is :outside
      and if loaded.one_line() returns line { reads_the_same(characters(line), characters(text)) }
  }
}

pub fn Editor.copy_one_line(edit self) {
  claim if quoting_at_end(@formula.cells) is :outside {
    @for_clipboard is some(sent) and reads_the_same(characters(sent), @formula.cells)
  } else {
    @for_clipboard == old @for_clipboard
  }

  line = @one_line() catch refusal {
    @notice = refusal.message
    return
  }

  @notice = "Sent to the clipboard: {line}"
  @for_clipboard = line
}

// The letters of one word are undone together.
fn Editor.accept(edit self, take next: Formula, is_word: Bool = false) {
  is_change = next.cells != @formula.cells
  if is_change {
    if not (is_word and @is_typing_word) { @past.push(Frozen.of(@formula)) }
    @future.clear()
  }

  @set_formula(next)
  @is_typing_word = is_word and is_change
}

pub fn Editor.undo(edit self) {
  claim history(@past, @formula, @future).versions()
      == old history(@past, @formula, @future).versions()
    and @past.size == max(old @past.size - 1, 0)

  @is_typing_word = false  // The word's step is about to leave the past.
  earlier = @past.pop() else {
    @notice = "There's nothing to undo."
    return
  }

  @future.push(Frozen.of(@formula))
  @set_formula(earlier.value)
}

pub fn Editor.redo(edit self) {
  claim history(@past, @formula, @future).versions()
      == old history(@past, @formula, @future).versions()
    and @future.size == max(old @future.size - 1, 0)

  later = @future.pop() else {
    @notice = "There's nothing to redo."
    return
  }

  @past.push(Frozen.of(@formula))
  @set_formula(later.value)
}

fn Editor.set_formula(edit self, take next: Formula) {
  if next != @formula { @visited_hint = none }
  (@formula, @goal_column, @is_typing_word) = (next, none, false)
}
