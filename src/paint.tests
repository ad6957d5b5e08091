import ./helpers { outline_of }
import ./keyboard { Inputs, ctrl_end, down, end, page_down, pasted }
import ./screen { after_keys }

test "the formula is shown spread out, with line numbers, guides and labels" {
  shown = after_keys("=IF(AND(F(a),b),1,2)", "")
  expect List.filled_by(6, row => shown.row(row)) == [
    " 1  =IF(",
    " 2  │ AND(  condition",
    " 3  │ │ F(a),  condition",
    " 4  │ │ b),  condition",
    " 5  │ 1,  then",
    " 6  │ 2)  else",
  ]
  expect shown.frame.cursor == (4, 0)
}

test "wide characters and newlines in quotes take their own room" {
  shown = after_keys("\"日本\n\"", end)
  expect shown.row(0) == " 1  \"日本↵\"" and shown.frame.cursor == (11, 0)
}

test "the screen scrolls down and sideways to the cursor" {
  shown = after_keys("{"F(1,".repeat(40)}last", ctrl_end, size: (40, 12))
  (column, row) = shown.frame.cursor else panic("the cursor is hidden")
  expect shown.row(row).ends_with("last")
  expect column == shown.row(row).char_count()
}

test "the gutter widens for a line number of three digits" {
  arguments = List.filled_by(120, index => "A{index + 1}").join(",")
  shown = after_keys("", pasted("=SUM({arguments})") + ctrl_end)
  expect shown.row(0) == "103  │ A102,  number" and shown.row(18) == "121  │ A120)  number"
}

test "the gutter stays whole when the screen scrolls sideways" {
  shown = after_keys("", pasted("=IF(A1,\"{"x".repeat(90)}\",MID(B1))") + down + down + end)
  expect List.filled_by(4, row => shown.row(row))
    == [" 1", " 2", " 3  {"x".repeat(61)}\",  then", " 4!"]
}

test "a screen of any size can be drawn" (columns: u8, rows: u8) {
  _ = after_keys("=IF(AND(F(a),b),1,2)", ctrl_end + page_down, size: (Int(columns), Int(rows)))
}

// Works out each line's label by counting separators, for a formula that calls IF and AND.
fn plain_labels(formula: Formula) -> List<Str> {
  (cells, shape) = (formula.cells, outline_of(formula))
  var found: List<Str> = List.filled(cells.count(cell => cell is :line_break(_)) + 1, "")
  for call in shape.groups.filter(group => not group.is_empty) {
    for index, before in [call.opener] + call.separators {
      start = shape.after_spaces(before + 1)
      if cells[start - 1] is not :line_break(_) { continue }
      found[cells[..start].count(cell => cell is :line_break(_))] = match (
        call.name(cells)[..],
        index,
      ) {
        ("IF", 0) | ("AND", _) => "condition"
        ("IF", 1) => "then"
        ("IF", 2) => "else"
        else => ""
      }
    }
  }

  found
}

// Draws a formula's lines from their text alone, with a guide for each bracket that's open.
fn plain_rows(cells: [syntax.Cell]) -> List<Text> {
  if cells.is_empty() { return ["Paste or type a formula."] }

  var rows = List<Text>(), open = 0
  for line in cells.split_where(cell => cell is :line_break(_)) {
    text = syntax.text_of(line).replace("\n", "↵").trim_start()
    rows.push("{"│ ".repeat(open)}{text}".trim_end())
    for kind in syntax.kinds_of(line) {
      if kind is :opener { open += 1 }
      if kind is :closer { open = max(open - 1, 0) }
    }
  }

  rows
}

test "whatever keys are pressed, the screen indents and labels each line by its brackets" (
  inputs: Inputs,
) {
  start = each("", `=IF(AND(a>1,F()),{1,2},T[(]&")",-IF(b, 'x)'!A1))`)
  shown = after_keys(start, inputs.map(input => input.bytes()).join(""), size: (120, 40))
  state = shown.state
  if state.formula.has_unfinished_quote() or state.left_column > 0 { return }

  rows = plain_rows(state.formula.cells)
  names = plain_labels(state.formula)
  gutter = max("{rows.size}".size, 2) + 2
  for number, row in rows[state.top_row..].first_items(state.page_rows) {
    on_screen = shown.row(number).pad_end(gutter)[gutter..]
    labeled = "{row}  {names[state.top_row + number]}".trim_end()
    expect if gutter + labeled.char_count() <= 120 {
      on_screen == labeled
    } else if gutter + row.char_count() <= 120 {
      on_screen == row
    } else {
      row.starts_with(on_screen)
    }
  }
}
