import ./helpers { Piece, drawn, joined, picture_of }

fn hints_in(formula: Formula) -> List<Hint> {
  hints_for(formula, Outline(formula.cells), Functions.built_in())
}

// Returns each hint as the formula with a | where it points, and then its message.
fn pointed(picture: Str) -> List<Text> {
  formula = drawn(picture)
  hints_in(formula).map(hint => "{picture_of(Formula(formula.cells, hint.at))} {hint.message}")
}

test "a suspect's closer is pointed to, with the reason" {
  expect pointed("IF(AND(a,b))") == [
    "IF(AND(a,b|)) AND probably closes too late (^F fixes it). The IF around it has 1 argument, but takes 2 or 3.",
  ]
  expect pointed("IF(a,b),c")
    == ["IF(a,b|),c IF probably closes too early (^F fixes it). An argument is outside every call."]
}

test "a suspect may be the call whose count is wrong" {
  expect pointed("F(MID(a,1),2)") == [
    "F(MID(a,1|),2) MID probably closes too early (^F fixes it). MID has 2 arguments, but takes 3.",
  ]
}

test "a suspect that no pushes or pulls would suit has no fix" {
  (text, key) = each(
    ("IF(ABS(,b))", "^O"),
    ("IF(ABS(),,a,b)", "^P"),
    ("IF(ABS()+1,a,b,c)", "^P"),
    ("MID(a),1),2", "^P"),
  )
  hint = hints_in(drawn(text))[0]
  expect hint.fix is none and hint.message.contains(key)
}

test "with no suspect, the call itself is pointed to" {
  expect pointed("MID(a,1)") == ["MID(a,1|) MID has 2 arguments, but takes 3."]
  expect pointed("a,b") == ["a|,b An argument is outside every call."]
}

test "a missing closer is traced to the call that took its parent's" {
  expect pointed("IF(NOT(a,1,2)") == [
    "IF(NOT(a,1,2|) NOT probably closes too late (^F fixes it). The IF around it has 1 argument, but takes 2 or 3.",
    "IF|(NOT(a,1,2) IF is never closed. Type the missing bracket where it belongs.",
  ]
}

test "a closer that's extra or of the wrong kind is pointed to" {
  expect pointed("F(a))")
    == ["F(a)|) This bracket closes nothing. Delete it, or an earlier one that's extra."]
  expect pointed("F(a}") == ["F(a|} This bracket closes one of the other kind."]
}

test "a line with nothing to join it to the one above is pointed to" {
  expect pointed("F(a\n  b)")
    == ["F(a\n  |b) No separator or operator joins this line to the one above."]
  expect pointed("F(a b,\n  c\n  +\n  -d\n  )") == []
}

test "a misfit with a fix points to the closer, in place of a hint about counts" {
  expect pointed(`=IF(AND(A1>0,B1>0,"y"),"n")`) == [
    `=IF(AND(A1>0,B1>0,"y"|),"n") AND probably closes too late (^F fixes it). Its condition (argument 3) is just text.`,
  ]
  expect pointed(`=IF(AND(A1>0,B1>0,"y","n"))`) == [
    `=IF(AND(A1>0,B1>0,"y","n"|)) AND probably closes too late (^F fixes it). Its condition (argument 3) is just text.`,
  ]
  expect pointed(`=IF(OR(WEEKDAY(A2,2>=6,B2="x")),1,0)`) == [
    `=IF(OR(WEEKDAY(A2,2>=6,B2="x"|)),1,0) WEEKDAY probably closes too late (^F fixes it). Its numbering (argument 2) holds a comparison.`,
  ]
}

test "a misfit with no fix points to the argument, and only a call's first has a hint" {
  expect pointed(`OR(a, 5,"b")`) == [`OR(a, |5,"b") OR's condition (argument 2) is just a number.`]
}

test "misfits come first with a fix and last without, each in reading order" {
  found = hints_in(drawn("F((OR(NOT(1),2)),MID(a),SUM(LEN(a>0)>1),AND(ABS(a>0),1)\nb"))
  expect found.map(hint => copy hint.message.cut(' ').0)
    == ["SUM", "LEN", "ABS", "AND", "MID", "F", "No", "NOT's", "OR's"]
}

test "comparisons and texts in their usual places get no hint" {
  text = each(
    "=SUM(--(A1:A9>5))",
    `=COUNTIF(A:A,">5")`,
    "=SUM(T[a>b])",
    `=AND(A1,"y"=B1,TRUE)`,
    "=MATCH(TRUE,A:A>5,0)",
  )
  expect pointed(text) == []
}

test "an unfinished quote is the only hint" {
  expect pointed(`IF(MID(a),"b)`)
    == [`IF(MID(a),|"b) This quote isn't finished. No bracket or line will move until it is.`]
}

test "going to the next hint visits each of them" (pieces: List<Piece>) {
  var formula = drawn(joined(pieces))
  hints = hints_in(formula)
  var visited = Set<Size>()
  for _ in hints {
    formula.move_cursor(next_position(hints, formula) else panic("there's no next hint"))
    visited.add(formula.cursor)
  }

  expect hints.all(hint => hint.at < formula.cells.size and visited.has(hint.at))
}
