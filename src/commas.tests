import ./editor { Action, Editor, Step, go_to, take_step }
import ./edits { Command }
import ./formula { Formula }
import ./helpers { after, outline_of }
import ./keyboard {
  backspace, ctrl_end, ctrl_f, ctrl_home, ctrl_k, ctrl_o, ctrl_p, ctrl_r, ctrl_u, ctrl_x, ctrl_y,
  ctrl_z, down, end, left, pasted,
}
import ./screen { after_keys, kept_remark }
import ./syntax

test "decimal commas outlast the last semicolon that Ctrl-K drops" {
  keys = pasted("=B1*IF(A1>0;1,19;1,07)") + down + down + ctrl_k
  once = after_keys("", keys)
  expect once.line() == "=B1*(1,19)" and once.message() == "{kept_remark}, as they group."

  twice = after_keys("", keys + ctrl_k)
  expect twice.line() == "=B1*1,19" and twice.message() == ""
  expect after_keys("", keys + ctrl_k + ctrl_z + ctrl_z + ctrl_y + ctrl_k).line() == "=B1*1,19"
  expect after_keys("", pasted("=IFERROR(WURZEL(B1*0,5);0)") + ctrl_k + ctrl_k).line() == "=B1*0,5"
}

test "a decimal comma gets no hint or fix once the last semicolon has been dropped" {
  keys = pasted("=IFERROR(SUM(A:A)*1,19;0)") + ctrl_k
  shown = after_keys("", keys)
  expect shown.line() == "=SUM(A:A)*1,19" and shown.message() == ""

  refused = after_keys("", keys + ctrl_f)
  expect refused.line() == "=SUM(A:A)*1,19" and refused.message().contains("no fix")
}

test "a dropped semicolon is forgotten once the editor is empty, and undo brings it back" {
  emptied =
    pasted("=IFERROR(SUM(A:A)*1,19;0)") + ctrl_k + each(ctrl_x, ctrl_u + end + backspace.repeat(9))
  expect after_keys("", emptied + pasted("=ROUND(A1*1,2)") + ctrl_k).line() == "=A1*1"

  keys = pasted("=IFERROR(ABS(A1*1,19);0)") + ctrl_k + ctrl_x + ctrl_z + ctrl_k
  expect after_keys("", keys).line() == "=A1*1,19"
}

test "a semicolon that I delete myself is forgotten" {
  keys = pasted("=ROUND(A1*1,2)") + "{ctrl_end};{backspace}{ctrl_home}{ctrl_k}"
  expect after_keys("", keys).line() == "=A1*1"
}

fn has_loose_semicolon(formula: Formula) -> Bool {
  shape = outline_of(formula)
  lists = shape.groups.filter(group => formula.cells[group.opener] is :char('('))
  (shape.loose_separators + lists.flat_map(group => group.separators)).any(
    at => formula.cells[at] is :char(';')
  )
}

test "commas are decimal points from when a command takes the last semicolon until all is gone" (
  place: u16,
  steps: List<Step>,
) {
  start = each("=IF(ABS(1,5);2,5)", `F(1,5+{1};2)`, "F(1,5+ABS();2)", "\{F(1,5;G(2))}")
  first = Step { place, action: each(Action.run(each(Command.all)), Action.fix) }
  var state = Editor(start), was_taken = false
  for step in [first] + steps.first_items(12) {
    had_semicolon = has_loose_semicolon(state.formula)
    go_to(edit state, step.place)
    may_outdent = step.action is :press(:backspace) and state.formula.is_at_line_start()
    take_step(edit state, step)

    (cells, has_semicolon) = (state.formula.cells, has_loose_semicolon(state.formula))
    is_command = step.action is :run(_) | :fix or may_outdent
    if is_command and had_semicolon and not has_semicolon { was_taken = true }
    if cells.is_empty() { was_taken = false }

    shape = outline_of(state.formula)
    for at, kind in syntax.kinds_of(cells) {
      if kind is :separator and cells[at] is :char(',') {
        expect (shape.kinds[at] is :word) == (has_semicolon or was_taken)
      }
    }
  }
}

test "an array's semicolon can't be moved out among commas, which would become decimal points" {
  expect after(each(:push, :unwrap), `INDEX(A1,|{1;2;3},2,4)`) fails :loose_semicolon
  expect after(:outdent, "INDEX(\{1;\n|2},3,4)") fails :loose_semicolon
  expect after(:indent, "\{MAX(a,b);\n|c}") fails :loose_semicolon
}

test "a semicolon moves freely where it changes no comma, or goes back into its array" {
  expect after(:push, `F(1,5;|{1;2})`) == `F(1,5;|{1};2)`
  expect after(:push, `SUM(|{1;2})`) == `SUM(|{1};2)`
  expect after(:pull, `F(a,|{1};2)`) == `F(a,|{1;2})`
}

test "a fix can't turn commas into decimal points" {
  shown = after_keys(`={MID(a),1;2}`, ctrl_f)
  expect shown.line() == `={MID(a),1;2}` and shown.message().contains("array's semicolon")
}

test "a dropped semicolon is remembered through a push, a spread and a paste" {
  keys = pasted("=IFERROR(ABS(A1*1,19);0)") + ctrl_k
  expect after_keys("", keys + ctrl_o).line() == "=ABS();A1*1,19"
  expect after_keys("", keys + ctrl_r + ctrl_k).line() == "=A1*1,19"

  shown = after_keys("", keys + ctrl_end + pasted("+ABS(0,5)"))
  expect shown.line() == "=ABS(A1*1,19)+ABS(0,5)" and shown.message() == ""
}

test "a semicolon that's pulled into braces is remembered, unlike one that's pasted there" {
  keys = pasted(`=SUM({1};2)*ABS(1,5)`) + down + ctrl_p
  pulled = after_keys("", keys)
  expect pulled.line() == `=SUM({1;2})*ABS(1,5)` and pulled.message() == ""
  expect after_keys("", keys + ctrl_end + left + ctrl_k).line() == `=SUM({1;2})*1,5`
  expect after_keys("", pasted(`=SUM({1;2})*ABS(1,5)`)).message()
    == "Line 3: ABS has 2 arguments, but takes 1."
}
