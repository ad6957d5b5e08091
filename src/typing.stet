// Typing and deleting. Brackets that balance are kept that way. If they don't, or a quote is
// unfinished, a bracket is typed and deleted like any character, so that the user can mend them.
import ./balance { is_bracket }
import ./change { Change, is_harmless, is_ready, remove_keeping_apart }
import ./edits
import ./formula { Formula }
import ./functions { Functions }
import ./moves
import ./outline { Outline }
import ./refusal { Refusal }
import ./spacing { reads_the_same, tokens }
import ./syntax { Cell, is_outside_quotes, quoted_text, quoting_at_end }
import ./values { values }

pub type Typing = char(Char) | enter | backspace | delete

// What an editor that knows nothing about brackets would do.
spec fn plainly_typed(cells: [Cell], cursor: Size, typing: Typing) -> List<Cell> {
  match typing {
    :char(char) => cells[..cursor] + [Cell.char(char)] + cells[cursor..]
    :enter => cells[..cursor] + [Cell.line_break(0)] + cells[cursor..]
    :backspace if cursor > 0 => cells[..cursor - 1] + cells[cursor..]
    :delete if cursor < cells.size => cells[..cursor] + cells[cursor + 1..]
    else => cells
  }
}

pub fn after_typing(before: Formula, typing: Typing, known: Functions) -> Formula {
  claim never panics

  // While a quote is unfinished, a key adds or deletes its own character, and nothing else changes.
  // Only the key that finishes the quote may indent the lines again.
  claim if succeeds and quoting_at_end(before.cells) is not :outside {
    spec expected = plainly_typed(before.cells, before.cursor, typing)
    tokens(result.cells) == tokens(expected)
      and (result.cells == expected or quoting_at_end(expected) is :outside)
  }

  // A character can always be typed then, so the quote can be finished.
  claim if typing is :char(_) and quoting_at_end(before.cells) is not :outside { succeeds }

  // A bracket that's typed inside a quote is only a character.
  claim if typing is :char(_) and quoting_at_end(before.cells[..before.cursor]) is not :outside {
    succeeds and tokens(result.cells) == tokens(plainly_typed(before.cells, before.cursor, typing))
  }

  // A paste may arrive as keys, so Enter and every character but a bracket add only themselves.
  claim if (typing is :char(char) and not is_bracket(:char(char)))
      or (typing is :enter and succeeds) {
    succeeds and reads_the_same(result.cells, plainly_typed(before.cells, before.cursor, typing))
  }

  // A key that does more than it would in a plain editor leaves my values and quoted text alone.
  claim if succeeds {
    reads_the_same(result.cells, plainly_typed(before.cells, before.cursor, typing))
      or (values(result.cells) == values(before.cells)
        and quoted_text(result.cells) == quoted_text(before.cells))
  }

  // A semicolon that's remembered stays so until the formula is empty.
  claim if succeeds and before.remembers_semicolon { result.remembers_as(before) }

  match typing {
    :char(char) => after_char(before, char, known)
    :enter => after_enter(before)
    :backspace => after_backspace(before, known)
    :delete if before.cursor == before.cells.size => before
    :delete => after_deleting(before, before.cursor, known)
  }
}

fn after_char(before: Formula, char: Char, known: Functions) -> Formula {
  cell = Cell.char(char)
  if before.has_unfinished_quote() or before.is_in_quote() { return before.with_inserted([cell]) }

  kind = syntax.unquoted_kind(cell)
  shape = Outline(before, known)
  if kind is not :opener | :closer or not shape.is_balanced() {
    return before.with_inserted([cell])
  }

  var after = change.applied(
    before,
    if kind is :opener { opening(before, shape, cell) } else { closing(before, shape, cell) },
  )
  after.move_cursor(after.cursor + 1)
  after
}

// A new bracket closes at the end of its line, or of the lines nested under that.
fn opening(before: Formula, shape: Outline, opener: Cell) -> Change {
  proved require is_ready(before, shape), is_outside_quotes(before.cells, before.cursor)
  proved require syntax.unquoted_kind(opener) is :opener
  claim is_harmless(result, before)
  claim result.cursor == before.cursor and result.adds_bracket_first(before.cursor)

  block_end = shape.next_at_same_depth(before.cursor, :line_break)
  var pair = Change { cursor: before.cursor }
  pair.add(before.cursor, opener)
  pair.add(moves.end_of_value(before, shape, before.cursor, block_end), outline.closer_for(opener))
  pair
}

// Typing a closer brings the one that's already there to the cursor.
fn closing(before: Formula, shape: Outline, closer: Cell) -> Change {
  proved require is_ready(before, shape), is_outside_quotes(before.cells, before.cursor)
  require shape.is_balanced()
  claim if succeeds { is_harmless(result, before) }
  claim if succeeds {
    result.cursor == before.cursor and result.adds_bracket_first(before.cursor)
  }

  group = shape.group_around(before.cursor) else fail Refusal.outside_brackets
  if before.cells[group.end] != closer { fail Refusal.wrong_closer }
  moves.closer_moved(before, shape, group, before.cursor)
}

fn after_enter(before: Formula) -> Formula {
  if before.has_unfinished_quote() { fail Refusal.unfinished_quote }
  if before.is_in_quote() { fail Refusal.inside_quote }
  before.with_inserted([Cell.line_break(0)])
}

fn after_backspace(before: Formula, known: Functions) -> Formula {
  if before.cursor == 0 { return before }
  deletes_indentation = before.is_at_line_start() and before.indent_at(before.cursor) > 0
  if deletes_indentation and not is_line_empty(before) {
    return edits.after_command(before, :outdent, known).formula
  }

  after_deleting(before, before.cursor - 1, known)
}

// Returns whether the cursor's line has no value from the cursor on, as just after Enter.
fn is_line_empty(formula: Formula) -> Bool {
  formula.cells[formula.cursor..formula.line_end(formula.cursor)].all(
    cell => syntax.unquoted_kind(cell) is :blank | :closer | :separator
  )
}

// `at` is the cell on one side of the cursor.
fn after_deleting(before: Formula, at: Size, known: Functions) -> Formula {
  require at < before.cells.size

  if before.has_unfinished_quote() {
    if before.cells[at] is :line_break(_) { fail Refusal.unfinished_quote }
    return before.without(at)
  }

  shape = Outline(before, known)
  if not shape.is_balanced() { return before.without(at) }

  if shape.groups.first_where(group => group.opener == at) is some(group) {
    var pair = Change { removed: Set.of([at]), cursor: at }
    remove_keeping_apart(edit pair, before, shape, group.end, group.end + 1)
    return change.applied(before, pair)
  }

  // A closer only goes with its opener, so the cursor steps over it.
  if shape.kinds[at] is :closer {
    var after = copy before
    after.move_cursor(if at < before.cursor { at } else { at + 1 })
    return after
  }

  before.without(at)
}
