import ./editor { Editor }
import ./edits
import ./helpers { Piece, Pieces, built_in, drawn, hints_in, joined, outline_of, picture_of }
import ./keyboard {
  ctrl_e, ctrl_end, ctrl_f, ctrl_l, ctrl_n, ctrl_o, ctrl_x, ctrl_y, ctrl_z, delete, left, pasted,
  right, up,
}
import ./screen { after_keys, line_after_ctrl_f }

// Returns each hint as the formula with a | where it points, and then its message.
fn pointed(picture: Str) -> List<Text> {
  formula = drawn(picture)
  hints_in(formula).map(hint => "{picture_of(Formula(formula.cells, hint.at))} {hint.message}")
}

test "a suspect's closer is pointed to, with the reason" {
  expect pointed("IF(AND(a,b))") == [
    "IF(AND(a,b|)) AND probably closes too late (^F fixes it). The IF around it has 1 argument, but takes 2 or 3.",
  ]
  expect pointed("IF(a,b),c")
    == ["IF(a,b|),c IF probably closes too early (^F fixes it). An argument is outside every call."]
}

test "a suspect may be the call whose count is wrong" {
  expect pointed("F(MID(a,1),2)") == [
    "F(MID(a,1|),2) MID probably closes too early (^F fixes it). MID has 2 arguments, but takes 3.",
  ]
}

test "a suspect that no pushes or pulls would suit has no fix" {
  (text, key) = each(
    ("IF(ABS(,b))", "^O"),
    ("IF(ABS(),,a,b)", "^P"),
    ("IF(ABS()+1,a,b,c)", "^P"),
    ("MID(a),1),2", "^P"),
  )
  hint = hints_in(drawn(text))[0]
  expect hint.fix is none and hint.message.contains(key)
}

test "with no suspect, the call itself is pointed to" {
  expect pointed("MID(a,1)") == ["MID(a,1|) MID has 2 arguments, but takes 3."]
  expect pointed("a,b") == ["a|,b An argument is outside every call."]
}

test "a missing closer is traced to the call that took its parent's" {
  expect pointed("IF(NOT(a,1,2)") == [
    "IF(NOT(a,1,2|) NOT probably closes too late (^F fixes it). The IF around it has 1 argument, but takes 2 or 3.",
    "IF|(NOT(a,1,2) IF is never closed. Type the missing bracket where it belongs.",
  ]
}

test "a closer that's extra or of the wrong kind is pointed to" {
  expect pointed("F(a))")
    == ["F(a)|) This bracket closes nothing. Delete it, or an earlier one that's extra."]
  expect pointed("F(a}") == ["F(a|} This bracket closes one of the other kind."]
}

test "a line with nothing to join it to the one above is pointed to" {
  expect pointed("F(a\n  b)")
    == ["F(a\n  |b) No separator or operator joins this line to the one above."]
  expect pointed("F(a b,\n  c\n  +\n  -d\n  )") == []
}

test "a misfit with a fix points to the closer, in place of a hint about counts" {
  expect pointed(`=IF(AND(A1>0,B1>0,"y"),"n")`) == [
    `=IF(AND(A1>0,B1>0,"y"|),"n") AND probably closes too late (^F fixes it). Its condition (argument 3) is just text.`,
  ]
  expect pointed(`=IF(AND(A1>0,B1>0,"y","n"))`) == [
    `=IF(AND(A1>0,B1>0,"y","n"|)) AND probably closes too late (^F fixes it). Its condition (argument 3) is just text.`,
  ]
  expect pointed(`=IF(OR(WEEKDAY(A2,2>=6,B2="x")),1,0)`) == [
    `=IF(OR(WEEKDAY(A2,2>=6,B2="x"|)),1,0) WEEKDAY probably closes too late (^F fixes it). Its numbering (argument 2) holds a comparison.`,
  ]
}

test "a misfit with no fix points to the argument, and only a call's first has a hint" {
  expect pointed(`OR(a, 5,"b")`) == [`OR(a, |5,"b") OR's condition (argument 2) is just a number.`]
}

test "misfits come first with a fix and last without, each in reading order" {
  found = hints_in(drawn("F((OR(NOT(1),2)),MID(a),SUM(LEN(a>0)>1),AND(ABS(a>0),1)\nb"))
  expect found.map(hint => copy hint.message.cut(' ').0)
    == ["SUM", "LEN", "ABS", "AND", "MID", "F", "No", "NOT's", "OR's"]
}

test "comparisons and texts in their usual places get no hint" {
  text = each(
    "=SUM(--(A1:A9>5))",
    `=COUNTIF(A:A,">5")`,
    "=SUM(T[a>b])",
    `=AND(A1,"y"=B1,TRUE)`,
    "=MATCH(TRUE,A:A>5,0)",
  )
  expect pointed(text) == []
}

test "an unfinished quote is the only hint" {
  expect pointed(`IF(MID(a),"b)`)
    == [`IF(MID(a),|"b) This quote isn't finished. No bracket or line will move until it is.`]
}

test "going to the next hint visits each of them" (pieces: List<Piece>) {
  var formula = drawn(joined(pieces))
  hints = hints_in(formula)
  var visited = List<Size>()
  for _ in hints {
    index = next_index(hints, formula, visited.last()) else panic("there's no next hint")
    formula.move_cursor(hints[index].at)
    visited.push(index)
  }

  expect hints.all(hint => hint.at < formula.cells.size)
  expect visited.sorted() == List.filled_by(hints.size, index => index)
}

test "a hint only ever blames a round bracket that closes another" (pieces: List<Piece>) {
  head = each("", "MID(a,\{1,", "NOT(\{1},", "\{LEN(a<", "F(AND(a,1,", "\{1")
  formula = drawn(head + joined(pieces.first_items(8)) + each("", ")", "}", "})", "),1"))
  groups = outline_of(formula).groups
  for hint in hints_in(formula) {
    if hint.fix is none and not hint.message.contains("probably closes") { continue }
    blamed = groups.first_where(group => group.end == hint.at) else panic("it blames no closer")
    expect [formula.cells[blamed.opener], formula.cells[blamed.end]] == syntax.cells_of("()")
  }
}

test "a hint about counts doesn't blame an array's brace" {
  (text, message) = each(
    (`=VLOOKUP(A1,{1,"a";2,"b"},2,0,"")`, "Line 6: VLOOKUP has 5 arguments, but takes 3 or 4."),
    (`=INDEX({1,2;3,4})`, "Line 1: INDEX has 1 argument, but takes 2 to 4."),
  )
  expect after_keys("", pasted(text)).message() == message

  refused = after_keys("", pasted(text) + ctrl_f)
  expect refused.line() == text and refused.message().contains("no fix")
}

test "a hint is marked and explained, and its bracket can be reached and moved" {
  broken = "=IF(AND(a,b,1,2))"
  shown = after_keys(broken, "")
  expect shown.row(1) == " 2! │ AND(a, b, 1, 2))  condition"
  expect shown.row(20).starts_with("Line 2: AND probably closes too late")

  mended = after_keys(broken, ctrl_n + ctrl_o + ctrl_o)
  expect mended.picture() == "=IF(\n  AND(a, b|), 1, 2)" and mended.row(20) == ""
  expect after_keys("a", ctrl_n).row(20) == "Nothing looks misplaced."
}

test "Ctrl-N goes to a misfit that has no fix, and Ctrl-F changes nothing" {
  (text, argument, message) = each(
    (`=IF(OR(C2="A","B"),1,0)`, `|"B"`, "Line 2: OR's condition (argument 2) is just text."),
    (`=IF("y",1,0)`, `|"y"`, "Line 2: IF's condition (argument 1) is just text."),
    ("=ROUND(A1>0,2)", "|A1", "Line 2: ROUND's number (argument 1) holds a comparison."),
  )
  shown = after_keys("", pasted(text) + ctrl_n)
  expect shown.picture().contains(argument)
    and shown.message() == message
    and line_after_ctrl_f(text) == text
}

test "Ctrl-F fixes the hint at the cursor, or else the first" {
  text = "=IF(ISNA(a,b))+IF(ISNA(c,d))"
  expect after_keys(text, ctrl_end + ctrl_f).line() == "=IF(ISNA(a),b)+IF(ISNA(c,d))"
  expect after_keys(text, ctrl_n + ctrl_n + ctrl_f).line() == "=IF(ISNA(a,b))+IF(ISNA(c),d)"
}

test "Ctrl-N shows each hint in turn, even those that share a place, and is no step to undo" {
  (count, round, outer) = ("ROUND has 1 argument", "ROUND is never closed", "IF is never closed")
  (text, messages) = each(
    ("=ROUND(A1*1.19", copy [count, round, count][..]),
    ("=IF(A1>0,ROUND(A1*1.19", copy [count, outer, round, count][..]),
  )
  for index, message in messages {
    keys = pasted(text) + ctrl_n.repeat(index + 1)
    expect after_keys("", keys).message().contains(message)
    expect after_keys("", keys + ctrl_z).line() == ""
  }
}

test "the hint that Ctrl-N went to is shown until the formula changes or the cursor moves" {
  (start, to_second) = ("=ROUND(A1*1.19", ctrl_n + ctrl_n)
  idle = each(ctrl_l, ctrl_e + ctrl_l, ctrl_f + ctrl_l, ctrl_y + ctrl_l, up)
  expect after_keys(start, to_second + idle).message().ends_with("(hint 2 of 2)")

  away_and_back = each(left + right, "x{ctrl_z}", ctrl_x + ctrl_z)
  expect after_keys(start, to_second + away_and_back).message().ends_with("(hint 1 of 2)")
}

test "a change that leaves the cursor in its place brings back the first hint there" {
  shown = after_keys("=MID((a", ctrl_n + ctrl_n + delete)
  expect shown.picture() == "=MID|(a" and shown.message().ends_with("(hint 1 of 2)")
}

test "Ctrl-N shows every hint in order and begins again, and Ctrl-F acts on the one that's shown" (
  pieces: Pieces,
) {
  text = joined(pieces.first_items(8))
  start = Editor(text).formula
  found = hints_in(start)
  if found.size < 2 { return }

  first = if found.find_where(hint => hint.at == 0) is some(index) { index + 1 } else { 0 }
  for presses in 1..=found.size + 1 {
    (keys, index) = (ctrl_n.repeat(presses), (first + presses - 1) % found.size)
    (shown, hint) = (after_keys(text, keys, size: (200, 24)), found[index])
    expect shown.state.formula.cursor == hint.at
    expect shown.message().ends_with("{hint.message} (hint {index + 1} of {found.size})")

    expected = match hint.fix {
      some(fix) => edits.after_fix(start, fix, built_in) catch _ { copy start }
      none => copy start
    }

    expect after_keys(text, keys + ctrl_f).state.formula.cells == expected.cells
  }
}
