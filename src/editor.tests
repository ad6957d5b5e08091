// The session: undo, redo and export. Other tests use the helpers here to drive one without keys.
import ./helpers { Piece, built_in, joined, picture_of }

// Returns an editor with the formula laid out just as it is.
pub fn editor_with(formula: Formula) -> Editor { Editor { formula, known: Frozen.of(built_in) } }

pub fn type_text(edit state: Editor, text: Str) {
  for char in text.chars { state.press(:char(char)) }
}

// One thing that a user might do, at any place in the formula.
pub data Step { place: u16, action: Action }

pub type Action =
  | run(Command)
  | press(Typing)
  | type_piece(Piece)
  | paste(List<Piece>)
  | clear
  | fix

pub fn go_to(edit state: Editor, place: u16) {
  state.formula.move_cursor(place % (state.formula.cells.size + 1))
}

pub fn take_step(edit state: Editor, step: Step) {
  go_to(edit state, step.place)
  match step.action {
    :run(command) => state.run(command)
    :press(key) => state.press(key)
    :type_piece(piece) => type_text(edit state, piece.text)
    :paste(pieces) => state.paste(joined(pieces))
    :clear => state.clear()
    :fix => state.fix()
  }
}

test "a file's quoted newlines are exported as they were, and a paste's as line feeds" {
  text = "=F(\"a\r\nb\rc\")\r\n\r\n"
  expect Editor(text).one_line() == "=F(\"a\r\nb\rc\")"

  var state = Editor("")
  state.paste(text)
  expect state.one_line() == "=F(\"a\nb\nc\")"
}

test "nothing is copied while a quote is unfinished" {
  var state = Editor(each(`F("a`, "F('a", "F(T[a"))
  state.copy_one_line()
  expect state.for_clipboard is none and state.notice.starts_with("Finish the quote")
}

test "a word is undone at once, and a new edit ends what could be redone" {
  var state = Editor("")
  type_text(edit state, "ab+cd")
  state.undo()
  expect picture_of(state.formula) == "ab+|"
  type_text(edit state, "e")
  state.redo()
  expect picture_of(state.formula) == "ab+e|" and state.notice == "There's nothing to redo."
}

test "whatever is done can be undone, and then redone" (start: List<Piece>, steps: List<Step>) {
  var state = Editor(joined(start))
  first = state.formula.cells
  for step in steps { take_step(edit state, step) }
  last = state.formula.cells

  while not state.past.is_empty() { state.undo() }
  expect state.formula.cells == first
  while not state.future.is_empty() { state.redo() }
  expect state.formula.cells == last
}

test "each change is one step to undo, and redo retraces them" (
  start: List<Piece>,
  steps: List<Step>,
) {
  var state = Editor(joined(start)), versions = List<List<Cell>>()
  versions.push(state.formula.cells)
  for step in steps.filter(step => step.action is not :type_piece(_)) {
    state.move(:top)  // This ends a word.
    take_step(edit state, step)
    if versions.last() != state.formula.cells { versions.push(state.formula.cells) }
  }

  for version in reverse versions {
    expect state.formula.cells == version
    state.undo()
  }

  expect state.notice == "There's nothing to undo."
  for version in versions {
    expect state.formula.cells == version
    state.redo()
  }
}
