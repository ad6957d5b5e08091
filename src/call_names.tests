// A known name is a call's even with spacing before its bracket, and no other name is.
import ./editor { Action, Step, editor_with, take_step }
import ./edits { Command }
import ./formula { Formula }
import ./helpers { Piece, hints_in, joined, outline_of, spread_out, with_spaces }
import ./keyboard { ctrl_f, ctrl_k, ctrl_u, down, end, enter, left, pasted, shift_tab, tab, up }
import ./screen { after_keys, after_keys_in, line_after_ctrl_f }
import ./syntax { Cell }

test "a known name that's a space from its bracket is a call, with lines and labels" {
  shown = after_keys("", pasted("=IF (A1=1, SUM (1,2), 3)"))
  expect shown.labels() == ["", "condition", "then", "else"] and shown.message() == ""
  expect shown.status_line() == " IF: 3 arguments (takes 2 or 3)"
  expect shown.line() == "=IF (A1=1,SUM (1,2),3)"
}

test "a known name may have a prefix as well as a space" {
  start = pasted("=_xlfn.IFS (A1>0,1,TRUE,2)")
  shown = after_keys("", start)
  expect shown.labels() == ["", "condition", "then", "condition", "then"]
  expect shown.status_line() == " _xlfn.IFS: 4 arguments (takes 2, then pairs)"
  expect after_keys("", start + down + down + ctrl_k).line() == "=1"
}

test "a call with a space before its bracket gets the hints that it would without" {
  keys = pasted("=IF(A1>0,MAX (B1,0))")
  expect after_keys("", keys).message() == ""

  refused = after_keys("", keys + ctrl_f)
  expect refused.line() == "=IF(A1>0,MAX (B1,0))" and refused.message().contains("no fix")
  expect line_after_ctrl_f(`=IF (AND (A1>0,B1>0,"y"),"n")`) == `=IF (AND (A1>0,B1>0),"y","n")`
}

test "unwrapping drops the spacing after a known name" {
  expect after_keys("", pasted("=IFERROR (A1,0)") + ctrl_k).line() == "=A1"
  expect after_keys("", pasted(with_spaces("=iferror·(B2-C2,0)/B2")) + ctrl_k).line()
    == "=(B2-C2)/B2"
  expect after_keys("", "=2*ABS {enter}(A1+B1){left}{ctrl_u}").picture() == "=2*(A1+B1|)"
}

test "after any other name and a space, brackets are plain, unless it's in my list" {
  expect after_keys_in("=SUM(A1:B5 (B1:C9))", "", ctrl_u).line() == "=SUM(A1:B5 B1:C9)"

  keys = pasted("=MARGIN (A1)") + end + left + ctrl_u
  expect after_keys("", keys).line() == "=MARGIN A1"
  expect after_keys("", keys, list: "MARGIN 1").line() == "=A1"
}

test "a line break before a call's bracket gets no hint, and no closer is put there" {
  (keys, row) = ("=F(G(a),{enter}MAX{enter}(b,c))", each("", up))
  expect after_keys("", keys).message() == ""
  expect after_keys("", "{keys}{row}{tab}").line() == "=F(G(a,MAX (b,c)))"
  expect after_keys("", keys + row + shift_tab).line() == "=F(G(a)),MAX (b,c)"
}

// Puts the gap in front of the bracket of each IF and AND. The cursor stays with its cell.
fn with_gaps(formula: Formula, gap: [Cell]) -> Formula {
  var cells = copy formula.cells, cursor = formula.cursor
  for call in reverse outline_of(formula).groups {
    if call.name(formula.cells) is not "IF" | "AND" { continue }
    cells = cells[..call.opener] + gap + cells[call.opener..]
    if formula.cursor >= call.opener { cursor += gap.size }
  }

  Formula(cells, cursor)
}

// Returns what I'm told, and how the export would be laid out, but for those gaps.
fn outcome_of(start: Formula, action: Action) -> List<Text> {
  var state = editor_with(start)
  take_step(edit state, Step { place: u16(start.cursor), action })

  found = hints_in(state.formula)
  lines = syntax.text_of(spread_out(state.one_line()).cells)
  [
    lines.replace("IF (", "IF(").replace("AND (", "AND("),
    state.notice,
    state.remark?.message else "",
  ] + found.map(hint => hint.message)
}

test "spacing between a known name and its bracket makes no difference to a key or a hint" (
  pieces: List<Piece>,
  place: u16,
) {
  text = joined(pieces.filter(piece => piece is not :space | :newline).first_items(8))
  cells = spread_out(each(text, "F(F(a),IF({text}),2*AND(b+c,1))")).cells
  tight = Formula(cells, place % (cells.size + 1))
  spaced = with_gaps(tight, each(syntax.cells_of(" \t"), copy [Cell.line_break(0)][..]))
  var actions = Command.all.map(command => Action.run(command)) + [Action.fix]

  // A bracket that's typed inside a name leaves one that isn't known.
  is_in_name = outline_of(tight).groups.any(call => call.start < tight.cursor < call.opener)
  if not is_in_name { actions.push(:type_piece(:open)) }
  for action in actions {
    expect outcome_of(spaced, action) == outcome_of(tight, action)
  }
}
