// What every command keeps: the balance, the values, and the terms and separators between them.
import ./editor { Editor, Step, take_step }
import ./helpers { Piece, built_in, call_and_argument, drawn, joined, outline_of }
import ./terms { lacks_separator_after_empty_call, separators, terms, unpaired_brackets }
import ./typing

const deep_formula = `=IF(AND(a>1,F()),SUM({1,2},T[(])&")",-IF(OR(b,(c+d)*2),,'x)'!A1)%)+G(H(e),f)`

fn quote_marks(formula: Formula) -> Int {
  formula.cells.count(cell => cell is :char('"' | '\'' | '[' | ']'))
}

test "brackets that balance stay balanced, unless a quote mark or a paste changes that" (
  steps: List<Step>,
) {
  var state = Editor(deep_formula)
  for step in steps {
    quotes_before = quote_marks(state.formula)
    take_step(edit state, step)
    is_user_made = step.action is :paste(_) or quote_marks(state.formula) != quotes_before
    if is_user_made { state = Editor(deep_formula) }
    expect outline_of(state.formula).is_balanced()
  }
}

// Returns all but the brackets, separators and spaces.
fn values_of(formula: Formula) -> Text {
  var text = ""
  for at, kind in syntax.kinds_of(formula.cells) {
    if kind is :word | :operator | :quoted { text.add(syntax.text_of(formula.cells[at..=at])) }
  }

  text
}

fn lacks_one_word(after: Str, before: Str) -> Bool {
  gone = before.size - after.size
  gone > 0 and List.filled_by(after.size + 1, at => at).any(at => {
    before[..at] + before[at + gone..] == after
      and before[at..at + gone].chars.all(char => syntax.unquoted_kind(:char(char)) is :word)
  })
}

test "no command loses or reorders a value, even where the brackets don't balance" (
  start: List<Piece>,
  steps: List<(u16, Command)>,
) {
  var state = Editor(if each(true, false) { joined(start) } else { copy deep_formula })
  for (place, command) in steps {
    before = values_of(state.formula)
    take_step(edit state, Step { place, action: :run(command) })
    if command is :keep { continue }  // It's meant to drop values.

    after = values_of(state.formula)
    expect after == before or (command is :unwrap and lacks_one_word(after, before))
  }
}

// Returns what's in front of the current call, the cursor's argument, and what's after the call.
fn parts_kept(formula: Formula) -> List<Formula> {
  cells = formula.cells
  (call, argument) = call_and_argument(formula)
  [cells[..call.start], argument[..], cells[call.end + 1..]].map(part => Formula(part, 0))
}

fn lacks_one_term(shorter: [Text], longer: [Text]) -> Bool {
  List.filled_by(longer.size, at => at).any(at => longer[..at] + longer[at + 1..] == shorter)
}

fn keeps_terms(command: Command, before: Formula, after: Formula) -> Bool {
  if command is :keep {
    return terms(after.cells) == parts_kept(before).flat_map(part => terms(part.cells))
  }

  (was, now) = (terms(before.cells), terms(after.cells))
  now == was or (command is :unwrap and lacks_one_term(now, was))
}

// This is what the claims about commands leave out.
test "no command joins or splits a value, loses a separator or unpairs a bracket" (
  pieces: List<Piece>,
) {
  start = Editor(each(joined(pieces.first_items(10)), `F(1,5;G();2,5+H(,5)"a")x`)).formula
  command = each(Command.all)
  for cursor in 0..=start.cells.size {
    here = Formula(start.cells, cursor)
    after = after_command(here, command, built_in).formula catch _ { continue }
    expect unpaired_brackets(after) <= unpaired_brackets(start)

    expect keeps_terms(command, here, after)
    expect separators(after) == separators(start)
      or (command is :keep
        and separators(after) == parts_kept(here).flat_map(part => separators(part)))
      or (command is :pull | :indent and lacks_separator_after_empty_call(after, start))
      or (command is :push | :outdent and lacks_separator_after_empty_call(start, after))
  }
}

fn neighbor() -> Str {
  each("A1", `"a"`, "T[c]", "G(b)", "(b)", "<", ">", "=", "-", "%")
}

// Every kind of term meets every other, across each bracket that the editor can move or remove.
fn with_neighbors() -> Formula {
  (left, right) = (neighbor(), neighbor())
  drawn(
    each(
      "{left}F({right})",
      "{left}F(){right}",
      "{left}({right})",
      "F({left}){right}",
      "F({left}){right}\nx",
      "F(x,\n{left}){right}",
    )
  )
}

test "no command joins or splits the terms on each side of a bracket" {
  start = with_neighbors()
  for cursor in 0..=start.cells.size {
    here = Formula(start.cells, cursor)
    for command in Command.all {
      after = after_command(here, command, built_in).formula catch _ { continue }
      expect keeps_terms(command, here, after)
    }
  }
}

test "typing or deleting a bracket joins or splits terms there, and not at its partner" {
  cells = with_neighbors().cells
  for at, cell in cells {
    here = Formula(cells, at)
    for bracket in ['(', ')'] {
      after = typing.after_typing(here, :char(bracket), built_in) catch _ { continue }
      expect terms(after.cells) == terms(here.with_inserted([Cell.char(bracket)]).cells)
    }

    if cell is not :char('(') { continue }
    end = if cells[at + 1] is :char(')') { at + 2 } else { at + 1 }  // An empty pair goes as one.
    expected = terms(cells[..at] + cells[end..])
    expect terms(typing.after_typing(here, :delete, built_in).cells) == expected
    expect terms(typing.after_typing(Formula(cells, at + 1), :backspace, built_in).cells)
      == expected
  }
}
