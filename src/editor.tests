import ./helpers {
  Piece, built_in, call_and_argument, drawn, hints_in, joined, outline_of, picture_of, spread_out,
}

pub fn type_text(edit state: Editor, text: Str) {
  for char in text.chars { state.press(:char(char)) }
}

test "a file's quoted newlines are exported as they were, and a paste's as line feeds" {
  text = "=F(\"a\r\nb\rc\")\r\n\r\n"
  expect Editor(text).one_line() == "=F(\"a\r\nb\rc\")"

  var state = Editor("")
  state.paste(text)
  expect state.one_line() == "=F(\"a\nb\nc\")"
}

test "nothing is copied while a quote is unfinished" {
  var state = Editor(each(`F("a`, "F('a", "F(T[a"))
  state.copy_one_line()
  expect state.for_clipboard is none and state.notice.starts_with("Finish the quote")
}

test "a word is undone at once, and a new edit ends what could be redone" {
  var state = Editor("")
  type_text(edit state, "ab+cd")
  state.undo()
  expect picture_of(state.formula) == "ab+|"
  type_text(edit state, "e")
  state.redo()
  expect picture_of(state.formula) == "ab+e|" and state.notice == "There's nothing to redo."
}

// One thing that a user might do, at any place in the formula.
data Step { place: u16, action: Action }

type Action = run(Command) | press(Typing) | type_piece(Piece) | paste(List<Piece>) | clear | fix

fn Editor.take_step(edit self, step: Step) {
  @formula.move_cursor(step.place % (@formula.cells.size + 1))
  match step.action {
    :run(command) => @run(command)
    :press(key) => @press(key)
    :type_piece(piece) => type_text(edit self, piece.text)
    :paste(pieces) => @paste(joined(pieces))
    :clear => @clear()
    :fix => @fix()
  }
}

test "whatever is done can be undone, and then redone" (start: List<Piece>, steps: List<Step>) {
  var state = Editor(joined(start))
  first = state.formula.cells
  for step in steps { state.take_step(step) }
  last = state.formula.cells

  while not state.past.is_empty() { state.undo() }
  expect state.formula.cells == first
  while not state.future.is_empty() { state.redo() }
  expect state.formula.cells == last
}

test "each change is one step to undo, and redo retraces them" (
  start: List<Piece>,
  steps: List<Step>,
) {
  var state = Editor(joined(start)), versions = List<List<Cell>>()
  versions.push(state.formula.cells)
  for step in steps.filter(step => step.action is not :type_piece(_)) {
    state.move(:top)  // This ends a word.
    state.take_step(step)
    if versions.last() != state.formula.cells { versions.push(state.formula.cells) }
  }

  for version in reverse versions {
    expect state.formula.cells == version
    state.undo()
  }

  expect state.notice == "There's nothing to undo."
  for version in versions {
    expect state.formula.cells == version
    state.redo()
  }
}

fn has_loose_semicolon(formula: Formula) -> Bool {
  shape = outline_of(formula)
  lists = shape.groups.filter(group => formula.cells[group.opener] is :char('('))
  (shape.loose_separators + lists.flat_map(group => group.separators)).any(
    at => formula.cells[at] is :char(';')
  )
}

test "commas are decimal points from when a command takes the last semicolon until all is gone" (
  place: u16,
  steps: List<Step>,
) {
  start = each("=IF(ABS(1,5);2,5)", `F(1,5+{1};2)`, "F(1,5+ABS();2)", "\{F(1,5;G(2))}")
  first = Step { place, action: each(Action.run(each(Command.all)), Action.fix) }
  var state = Editor(start), was_taken = false
  for step in [first] + steps.first_items(12) {
    had_semicolon = has_loose_semicolon(state.formula)
    state.formula.move_cursor(step.place % (state.formula.cells.size + 1))
    may_outdent = step.action is :press(:backspace) and state.formula.is_at_line_start()
    state.take_step(step)

    (cells, has_semicolon) = (state.formula.cells, has_loose_semicolon(state.formula))
    is_command = step.action is :run(_) | :fix or may_outdent
    if is_command and had_semicolon and not has_semicolon { was_taken = true }
    if cells.is_empty() { was_taken = false }

    shape = outline_of(state.formula)
    for at, kind in syntax.kinds_of(cells) {
      if kind is :separator and cells[at] is :char(',') {
        expect (shape.kinds[at] is :word) == (has_semicolon or was_taken)
      }
    }
  }
}

const deep_formula = `=IF(AND(a>1,F()),SUM({1,2},T[(])&")",-IF(OR(b,(c+d)*2),,'x)'!A1)%)+G(H(e),f)`

test "brackets that balance stay balanced, unless a quote mark or a paste changes that" (
  steps: List<Step>,
) {
  var state = Editor(deep_formula)
  for step in steps {
    quotes_before = quote_marks(state.formula)
    state.take_step(step)
    is_user_made = step.action is :paste(_) or quote_marks(state.formula) != quotes_before
    if is_user_made { state = Editor(deep_formula) }
    expect outline_of(state.formula).is_balanced()
  }
}

fn quote_marks(formula: Formula) -> Int {
  formula.cells.count(cell => cell is :char('"' | '\'' | '[' | ']'))
}

// Returns all but the brackets, separators and spaces.
fn values_of(formula: Formula) -> Text {
  var text = ""
  for at, kind in syntax.kinds_of(formula.cells) {
    if kind is :word | :operator | :quoted { text.add(syntax.text_of(formula.cells[at..=at])) }
  }

  text
}

test "no command loses or reorders a value, even where the brackets don't balance" (
  start: List<Piece>,
  steps: List<(u16, Command)>,
) {
  var state = Editor(if each(true, false) { joined(start) } else { copy deep_formula })
  for (place, command) in steps {
    before = values_of(state.formula)
    state.take_step(Step { place, action: :run(command) })
    if command is :keep { continue }  // It's meant to drop values.

    after = values_of(state.formula)
    expect after == before or (command is :unwrap and lacks_one_word(after, before))
  }
}

// Returns the words, quotes and operators, divided as a spreadsheet would divide them.
fn terms(cells: [Cell]) -> List<Text> {
  var found = List<Text>(), last_kind = syntax.Kind.blank
  for at, kind in syntax.kinds_of(cells) {
    text = syntax.text_of(cells[at..=at])
    if kind is :word | :quoted | :operator {
      continues = kind == last_kind
        and (kind is not :operator or found[found.size - 1] + text is "<>" | "<=" | ">=")
      if continues { found[found.size - 1].add(text) } else { found.push(text) }
    }

    last_kind = kind
  }

  found
}

// Returns the commas and semicolons outside quotes, but for the one at `skipped`.
fn separators(formula: Formula, skipped: Int = -1) -> List<Cell> {
  kinds = syntax.kinds_of(formula.cells)
  List
    .filled_by(kinds.size, at => at)
    .filter(at => kinds[at] is :separator and at != skipped)
    .map(at => formula.cells[at])
}

// Returns whether the only separator that's missing is one that follows an empty call.
fn lacks_separator_after_empty_call(fewer: Formula, more: Formula) -> Bool {
  shape = outline_of(more)
  shape.groups.filter(group => group.is_empty and group.is_closed).any(group => {
    separators(fewer) == separators(more, skipped: shape.after_spaces(group.end + 1))
  })
}

fn unpaired_brackets(formula: Formula) -> Int {
  shape = outline_of(formula)
  shape.stray_closers.size + shape.groups.count(group => not group.is_closed)
}

// This is what the claims about commands leave out.
test "no command joins or splits a value, loses a separator or unpairs a bracket" (
  pieces: List<Piece>,
) {
  start = Editor(each(joined(pieces.first_items(10)), `F(1,5;G();2,5+H(,5)"a")x`)).formula
  command = each(Command.all)
  for cursor in 0..=start.cells.size {
    here = Formula(start.cells, cursor)
    after = edits.after_command(here, command, built_in).formula catch _ { continue }
    expect unpaired_brackets(after) <= unpaired_brackets(start)

    expect keeps_terms(command, here, after)
    expect separators(after) == separators(start)
      or (command is :keep
        and separators(after) == parts_kept(here).flat_map(part => separators(part)))
      or (command is :pull | :indent and lacks_separator_after_empty_call(after, start))
      or (command is :push | :outdent and lacks_separator_after_empty_call(start, after))
  }
}

test "a fix moves just the closer that its hint points to, and keeps every term" (
  pieces: List<Piece>,
) {
  head = each("", "IF(NOT(a,", "F(SUM(a<", "F(AND(a,1,", "MID(a),", "IF(ABS(),")
  var state = Editor("{head}{joined(pieces.first_items(12))})")
  start = state.formula
  for hint in hints_in(start) {
    if hint.fix is none { continue }
    (state.formula, state.notice) = (Formula(start.cells, hint.at), "")
    state.fix()
    if state.notice == Refusal.loose_semicolon.message { continue }

    after = state.formula
    expect state.notice == "" and after.cells != start.cells
    expect after.cells[after.cursor] == start.cells[hint.at]
    expect skeleton(after.without(after.cursor)) == skeleton(start.without(hint.at))
    expect terms(after.cells) == terms(start.cells)
    expect unpaired_brackets(after) == unpaired_brackets(start)
    expect separators(after) == separators(start) or lacks_separator_after_empty_call(after, start)
  }
}

// Puts the gap in front of the bracket of each IF and AND. The cursor stays with its cell.
fn with_gaps(formula: Formula, gap: [Cell]) -> Formula {
  var cells = copy formula.cells, cursor = formula.cursor
  for call in reverse outline_of(formula).groups {
    if call.name(formula.cells) is not "IF" | "AND" { continue }
    cells = cells[..call.opener] + gap + cells[call.opener..]
    if formula.cursor >= call.opener { cursor += gap.size }
  }

  Formula(cells, cursor)
}

// Returns what I'm told, and how the export would be laid out, but for those gaps.
fn outcome_of(start: Formula, action: Action) -> List<Text> {
  var state = Editor("")
  state.formula = start
  state.take_step(Step { place: u16(start.cursor), action })

  found = hints_in(state.formula)
  lines = syntax.text_of(spread_out(state.one_line()).cells)
  [
    lines.replace("IF (", "IF(").replace("AND (", "AND("),
    state.notice,
    state.remark?.message else "",
  ] + found.map(hint => hint.message)
}

test "spacing between a known name and its bracket makes no difference to a key or a hint" (
  pieces: List<Piece>,
  place: u16,
) {
  text = joined(pieces.filter(piece => piece is not :space | :newline).first_items(8))
  cells = spread_out(each(text, "F(F(a),IF({text}),2*AND(b+c,1))")).cells
  tight = Formula(cells, place % (cells.size + 1))
  spaced = with_gaps(tight, each(syntax.cells_of(" \t"), copy [Cell.line_break(0)][..]))
  var actions = Command.all.map(command => Action.run(command)) + [Action.fix]

  // A bracket that's typed inside a name leaves one that isn't known.
  is_in_name = outline_of(tight).groups.any(call => call.start < tight.cursor < call.opener)
  if not is_in_name { actions.push(:type_piece(:open)) }
  for action in actions {
    expect outcome_of(spaced, action) == outcome_of(tight, action)
  }
}

// Returns all but the separators and spaces.
fn skeleton(formula: Formula) -> List<Cell> {
  formula.cells.filter(cell => syntax.unquoted_kind(cell) is not :blank | :line_break | :separator)
}

// Every kind of term meets every other, across each bracket that the editor can move or remove.
fn with_neighbors() -> Formula {
  (left, right) = (neighbor(), neighbor())
  drawn(
    each(
      "{left}F({right})",
      "{left}F(){right}",
      "{left}({right})",
      "F({left}){right}",
      "F({left}){right}\nx",
      "F(x,\n{left}){right}",
    )
  )
}

fn neighbor() -> Str {
  each("A1", `"a"`, "T[c]", "G(b)", "(b)", "<", ">", "=", "-", "%")
}

test "no command joins or splits the terms on each side of a bracket" {
  start = with_neighbors()
  for cursor in 0..=start.cells.size {
    here = Formula(start.cells, cursor)
    for command in Command.all {
      after = edits.after_command(here, command, built_in).formula catch _ { continue }
      expect keeps_terms(command, here, after)
    }
  }
}

test "typing or deleting a bracket joins or splits terms there, and not at its partner" {
  cells = with_neighbors().cells
  for at, cell in cells {
    here = Formula(cells, at)
    for bracket in ['(', ')'] {
      after = typing.after_typing(here, :char(bracket), built_in) catch _ { continue }
      expect terms(after.cells) == terms(here.with_inserted([Cell.char(bracket)]).cells)
    }

    if cell is not :char('(') { continue }
    end = if cells[at + 1] is :char(')') { at + 2 } else { at + 1 }  // An empty pair goes as one.
    expected = terms(cells[..at] + cells[end..])
    expect terms(typing.after_typing(here, :delete, built_in).cells) == expected
    expect terms(typing.after_typing(Formula(cells, at + 1), :backspace, built_in).cells)
      == expected
  }
}

// Returns what's in front of the current call, the cursor's argument, and what's after the call.
fn parts_kept(formula: Formula) -> List<Formula> {
  cells = formula.cells
  (call, argument) = call_and_argument(formula)
  [cells[..call.start], argument[..], cells[call.end + 1..]].map(part => Formula(part, 0))
}

fn keeps_terms(command: Command, before: Formula, after: Formula) -> Bool {
  if command is :keep {
    return terms(after.cells) == parts_kept(before).flat_map(part => terms(part.cells))
  }

  (was, now) = (terms(before.cells), terms(after.cells))
  now == was or (command is :unwrap and lacks_one_term(now, was))
}

fn lacks_one_term(shorter: [Text], longer: [Text]) -> Bool {
  List.filled_by(longer.size, at => at).any(at => longer[..at] + longer[at + 1..] == shorter)
}

fn lacks_one_word(after: Str, before: Str) -> Bool {
  gone = before.size - after.size
  gone > 0 and List.filled_by(after.size + 1, at => at).any(at => {
    before[..at] + before[at + gone..] == after
      and before[at..at + gone].chars.all(char => syntax.unquoted_kind(:char(char)) is :word)
  })
}
