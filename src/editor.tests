// The session: undo, redo and export. Other tests use the helpers here to drive one without keys.
import ./helpers {
  Piece, built_in, call_and_argument, drawn, hints_in, joined, outline_of, picture_of,
}

// Returns an editor with the formula laid out just as it is.
pub fn editor_with(formula: Formula) -> Editor { Editor { formula, known: Frozen.of(built_in) } }

pub fn type_text(edit state: Editor, text: Str) {
  for char in text.chars { state.press(:char(char)) }
}

// One thing that a user might do, at any place in the formula.
pub data Step { place: u16, action: Action }

pub type Action =
  | run(Command)
  | press(Typing)
  | type_piece(Piece)
  | paste(List<Piece>)
  | clear
  | fix

pub fn go_to(edit state: Editor, place: u16) {
  state.formula.move_cursor(place % (state.formula.cells.size + 1))
}

pub fn take_step(edit state: Editor, step: Step) {
  go_to(edit state, step.place)
  match step.action {
    :run(command) => state.run(command)
    :press(key) => state.press(key)
    :type_piece(piece) => type_text(edit state, piece.text)
    :paste(pieces) => state.paste(joined(pieces))
    :clear => state.clear()
    :fix => state.fix()
  }
}

test "a file's quoted newlines are exported as they were, and a paste's as line feeds" {
  text = "=F(\"a\r\nb\rc\")\r\n\r\n"
  expect Editor(text).one_line() == "=F(\"a\r\nb\rc\")"

  var state = Editor("")
  state.paste(text)
  expect state.one_line() == "=F(\"a\nb\nc\")"
}

test "nothing is copied while a quote is unfinished" {
  var state = Editor(each(`F("a`, "F('a", "F(T[a"))
  state.copy_one_line()
  expect state.for_clipboard is none and state.notice.starts_with("Finish the quote")
}

test "a word is undone at once, and a new edit ends what could be redone" {
  var state = Editor("")
  type_text(edit state, "ab+cd")
  state.undo()
  expect picture_of(state.formula) == "ab+|"
  type_text(edit state, "e")
  state.redo()
  expect picture_of(state.formula) == "ab+e|" and state.notice == "There's nothing to redo."
}

test "whatever is done can be undone, and then redone" (start: List<Piece>, steps: List<Step>) {
  var state = Editor(joined(start))
  first = state.formula.cells
  for step in steps { take_step(edit state, step) }
  last = state.formula.cells

  while not state.past.is_empty() { state.undo() }
  expect state.formula.cells == first
  while not state.future.is_empty() { state.redo() }
  expect state.formula.cells == last
}

test "each change is one step to undo, and redo retraces them" (
  start: List<Piece>,
  steps: List<Step>,
) {
  var state = Editor(joined(start)), versions = List<List<Cell>>()
  versions.push(state.formula.cells)
  for step in steps.filter(step => step.action is not :type_piece(_)) {
    state.move(:top)  // This ends a word.
    take_step(edit state, step)
    if versions.last() != state.formula.cells { versions.push(state.formula.cells) }
  }

  for version in reverse versions {
    expect state.formula.cells == version
    state.undo()
  }

  expect state.notice == "There's nothing to undo."
  for version in versions {
    expect state.formula.cells == version
    state.redo()
  }
}

const deep_formula = `=IF(AND(a>1,F()),SUM({1,2},T[(])&")",-IF(OR(b,(c+d)*2),,'x)'!A1)%)+G(H(e),f)`

test "brackets that balance stay balanced, unless a quote mark or a paste changes that" (
  steps: List<Step>,
) {
  var state = Editor(deep_formula)
  for step in steps {
    quotes_before = quote_marks(state.formula)
    take_step(edit state, step)
    is_user_made = step.action is :paste(_) or quote_marks(state.formula) != quotes_before
    if is_user_made { state = Editor(deep_formula) }
    expect outline_of(state.formula).is_balanced()
  }
}

fn quote_marks(formula: Formula) -> Int {
  formula.cells.count(cell => cell is :char('"' | '\'' | '[' | ']'))
}

// Returns all but the brackets, separators and spaces.
fn values_of(formula: Formula) -> Text {
  var text = ""
  for at, kind in syntax.kinds_of(formula.cells) {
    if kind is :word | :operator | :quoted { text.add(syntax.text_of(formula.cells[at..=at])) }
  }

  text
}

test "no command loses or reorders a value, even where the brackets don't balance" (
  start: List<Piece>,
  steps: List<(u16, Command)>,
) {
  var state = Editor(if each(true, false) { joined(start) } else { copy deep_formula })
  for (place, command) in steps {
    before = values_of(state.formula)
    take_step(edit state, Step { place, action: :run(command) })
    if command is :keep { continue }  // It's meant to drop values.

    after = values_of(state.formula)
    expect after == before or (command is :unwrap and lacks_one_word(after, before))
  }
}

// Returns the words, quotes and operators, divided as a spreadsheet would divide them.
fn terms(cells: [Cell]) -> List<Text> {
  var found = List<Text>(), last_kind = syntax.Kind.blank
  for at, kind in syntax.kinds_of(cells) {
    text = syntax.text_of(cells[at..=at])
    if kind is :word | :quoted | :operator {
      continues = kind == last_kind
        and (kind is not :operator or found[found.size - 1] + text is "<>" | "<=" | ">=")
      if continues { found[found.size - 1].add(text) } else { found.push(text) }
    }

    last_kind = kind
  }

  found
}

// Returns the commas and semicolons outside quotes, but for the one at `skipped`.
fn separators(formula: Formula, skipped: Int = -1) -> List<Cell> {
  kinds = syntax.kinds_of(formula.cells)
  List
    .filled_by(kinds.size, at => at)
    .filter(at => kinds[at] is :separator and at != skipped)
    .map(at => formula.cells[at])
}

// Returns whether the only separator that's missing is one that follows an empty call.
fn lacks_separator_after_empty_call(fewer: Formula, more: Formula) -> Bool {
  shape = outline_of(more)
  shape.groups.filter(group => group.is_empty and group.is_closed).any(group => {
    separators(fewer) == separators(more, skipped: shape.after_spaces(group.end + 1))
  })
}

fn unpaired_brackets(formula: Formula) -> Int {
  shape = outline_of(formula)
  shape.stray_closers.size + shape.groups.count(group => not group.is_closed)
}

// This is what the claims about commands leave out.
test "no command joins or splits a value, loses a separator or unpairs a bracket" (
  pieces: List<Piece>,
) {
  start = Editor(each(joined(pieces.first_items(10)), `F(1,5;G();2,5+H(,5)"a")x`)).formula
  command = each(Command.all)
  for cursor in 0..=start.cells.size {
    here = Formula(start.cells, cursor)
    after = edits.after_command(here, command, built_in).formula catch _ { continue }
    expect unpaired_brackets(after) <= unpaired_brackets(start)

    expect keeps_terms(command, here, after)
    expect separators(after) == separators(start)
      or (command is :keep
        and separators(after) == parts_kept(here).flat_map(part => separators(part)))
      or (command is :pull | :indent and lacks_separator_after_empty_call(after, start))
      or (command is :push | :outdent and lacks_separator_after_empty_call(start, after))
  }
}

test "a fix moves just the closer that its hint points to, and keeps every term" (
  pieces: List<Piece>,
) {
  head = each("", "IF(NOT(a,", "F(SUM(a<", "F(AND(a,1,", "MID(a),", "IF(ABS(),")
  start = Editor("{head}{joined(pieces.first_items(12))})").formula
  for hint in hints_in(start) {
    if hint.fix is none { continue }
    var state = editor_with(Formula(start.cells, hint.at))
    state.fix()
    if state.notice == Refusal.loose_semicolon.message { continue }

    after = state.formula
    expect state.notice == "" and after.cells != start.cells
    expect after.cells[after.cursor] == start.cells[hint.at]
    expect skeleton(after.without(after.cursor)) == skeleton(start.without(hint.at))
    expect terms(after.cells) == terms(start.cells)
    expect unpaired_brackets(after) == unpaired_brackets(start)
    expect separators(after) == separators(start) or lacks_separator_after_empty_call(after, start)
  }
}

// Returns all but the separators and spaces.
fn skeleton(formula: Formula) -> List<Cell> {
  formula.cells.filter(cell => syntax.unquoted_kind(cell) is not :blank | :line_break | :separator)
}

// Every kind of term meets every other, across each bracket that the editor can move or remove.
fn with_neighbors() -> Formula {
  (left, right) = (neighbor(), neighbor())
  drawn(
    each(
      "{left}F({right})",
      "{left}F(){right}",
      "{left}({right})",
      "F({left}){right}",
      "F({left}){right}\nx",
      "F(x,\n{left}){right}",
    )
  )
}

fn neighbor() -> Str {
  each("A1", `"a"`, "T[c]", "G(b)", "(b)", "<", ">", "=", "-", "%")
}

test "no command joins or splits the terms on each side of a bracket" {
  start = with_neighbors()
  for cursor in 0..=start.cells.size {
    here = Formula(start.cells, cursor)
    for command in Command.all {
      after = edits.after_command(here, command, built_in).formula catch _ { continue }
      expect keeps_terms(command, here, after)
    }
  }
}

test "typing or deleting a bracket joins or splits terms there, and not at its partner" {
  cells = with_neighbors().cells
  for at, cell in cells {
    here = Formula(cells, at)
    for bracket in ['(', ')'] {
      after = typing.after_typing(here, :char(bracket), built_in) catch _ { continue }
      expect terms(after.cells) == terms(here.with_inserted([Cell.char(bracket)]).cells)
    }

    if cell is not :char('(') { continue }
    end = if cells[at + 1] is :char(')') { at + 2 } else { at + 1 }  // An empty pair goes as one.
    expected = terms(cells[..at] + cells[end..])
    expect terms(typing.after_typing(here, :delete, built_in).cells) == expected
    expect terms(typing.after_typing(Formula(cells, at + 1), :backspace, built_in).cells)
      == expected
  }
}

// Returns what's in front of the current call, the cursor's argument, and what's after the call.
fn parts_kept(formula: Formula) -> List<Formula> {
  cells = formula.cells
  (call, argument) = call_and_argument(formula)
  [cells[..call.start], argument[..], cells[call.end + 1..]].map(part => Formula(part, 0))
}

fn keeps_terms(command: Command, before: Formula, after: Formula) -> Bool {
  if command is :keep {
    return terms(after.cells) == parts_kept(before).flat_map(part => terms(part.cells))
  }

  (was, now) = (terms(before.cells), terms(after.cells))
  now == was or (command is :unwrap and lacks_one_term(now, was))
}

fn lacks_one_term(shorter: [Text], longer: [Text]) -> Bool {
  List.filled_by(longer.size, at => at).any(at => longer[..at] + longer[at + 1..] == shorter)
}

fn lacks_one_word(after: Str, before: Str) -> Bool {
  gone = before.size - after.size
  gone > 0 and List.filled_by(after.size + 1, at => at).any(at => {
    before[..at] + before[at + gone..] == after
      and before[at..at + gone].chars.all(char => syntax.unquoted_kind(:char(char)) is :word)
  })
}
