import ./edits
import ./helpers {
  Piece, built_in, drawn, hints_in, joined, one_line, outline_of, picture_of, spread_out,
}

// Returns each hint as the formula with a | where it points, and then its message.
fn pointed(picture: Str) -> List<Text> {
  formula = drawn(picture)
  hints_in(formula).map(hint => "{picture_of(Formula(formula.cells, hint.at))} {hint.message}")
}

test "a suspect's closer is pointed to, with the reason" {
  expect pointed("IF(AND(a,b))") == [
    "IF(AND(a,b|)) AND probably closes too late (^F fixes it). The IF around it has 1 argument, but takes 2 or 3.",
  ]
  expect pointed("IF(a,b),c")
    == ["IF(a,b|),c IF probably closes too early (^F fixes it). An argument is outside every call."]
}

test "a suspect may be the call whose count is wrong" {
  expect pointed("F(MID(a,1),2)") == [
    "F(MID(a,1|),2) MID probably closes too early (^F fixes it). MID has 2 arguments, but takes 3.",
  ]
}

test "a suspect that no pushes or pulls would suit has no fix" {
  (text, key) = each(
    ("IF(ABS(,b))", "^O"),
    ("IF(ABS(),,a,b)", "^P"),
    ("IF(ABS()+1,a,b,c)", "^P"),
    ("MID(a),1),2", "^P"),
  )
  hint = hints_in(drawn(text))[0]
  expect hint.fix is none and hint.message.contains(key)
}

test "with no suspect, the call itself is pointed to" {
  expect pointed("MID(a,1)") == ["MID(a,1|) MID has 2 arguments, but takes 3."]
  expect pointed("a,b") == ["a|,b An argument is outside every call."]
}

test "a missing closer is traced to the call that took its parent's" {
  expect pointed("IF(NOT(a,1,2)") == [
    "IF(NOT(a,1,2|) NOT probably closes too late (^F fixes it). The IF around it has 1 argument, but takes 2 or 3.",
    "IF|(NOT(a,1,2) IF is never closed. Type the missing bracket where it belongs.",
  ]
}

test "a closer that's extra or of the wrong kind is pointed to" {
  expect pointed("F(a))")
    == ["F(a)|) This bracket closes nothing. Delete it, or an earlier one that's extra."]
  expect pointed("F(a}") == ["F(a|} This bracket closes one of the other kind."]
}

test "a line with nothing to join it to the one above is pointed to" {
  expect pointed("F(a\n  b)")
    == ["F(a\n  |b) No separator or operator joins this line to the one above."]
  expect pointed("F(a b,\n  c\n  +\n  -d\n  )") == []
}

test "a misfit with a fix points to the closer, in place of a hint about counts" {
  expect pointed(`=IF(AND(A1>0,B1>0,"y"),"n")`) == [
    `=IF(AND(A1>0,B1>0,"y"|),"n") AND probably closes too late (^F fixes it). Its condition (argument 3) is just text.`,
  ]
  expect pointed(`=IF(AND(A1>0,B1>0,"y","n"))`) == [
    `=IF(AND(A1>0,B1>0,"y","n"|)) AND probably closes too late (^F fixes it). Its condition (argument 3) is just text.`,
  ]
  expect pointed(`=IF(OR(WEEKDAY(A2,2>=6,B2="x")),1,0)`) == [
    `=IF(OR(WEEKDAY(A2,2>=6,B2="x"|)),1,0) WEEKDAY probably closes too late (^F fixes it). Its numbering (argument 2) holds a comparison.`,
  ]
}

test "a misfit with no fix points to the argument, and only a call's first has a hint" {
  expect pointed(`OR(a, 5,"b")`) == [`OR(a, |5,"b") OR's condition (argument 2) is just a number.`]
}

test "misfits come first with a fix and last without, each in reading order" {
  found = hints_in(drawn("F((OR(NOT(1),2)),MID(a),SUM(LEN(a>0)>1),AND(ABS(a>0),1)\nb"))
  expect found.map(hint => copy hint.message.cut(' ').0)
    == ["SUM", "LEN", "ABS", "AND", "MID", "F", "No", "NOT's", "OR's"]
}

test "comparisons and texts in their usual places get no hint" {
  text = each(
    "=SUM(--(A1:A9>5))",
    `=COUNTIF(A:A,">5")`,
    "=SUM(T[a>b])",
    `=AND(A1,"y"=B1,TRUE)`,
    "=MATCH(TRUE,A:A>5,0)",
  )
  expect pointed(text) == []
}

test "an unfinished quote is the only hint" {
  expect pointed(`IF(MID(a),"b)`)
    == [`IF(MID(a),|"b) This quote isn't finished. No bracket or line will move until it is.`]
}

test "going to the next hint visits each of them" (pieces: List<Piece>) {
  var formula = drawn(joined(pieces))
  hints = hints_in(formula)
  var visited = List<Size>()
  for _ in hints {
    index = next_index(hints, formula, visited.last()) else panic("there's no next hint")
    formula.move_cursor(hints[index].at)
    visited.push(index)
  }

  expect hints.all(hint => hint.at < formula.cells.size)
  expect visited.sorted() == List.filled_by(hints.size, index => index)
}

test "a hint only ever blames a round bracket that closes another" (pieces: List<Piece>) {
  head = each("", "MID(a,\{1,", "NOT(\{1},", "\{LEN(a<", "F(AND(a,1,", "\{1")
  formula = drawn(head + joined(pieces.first_items(8)) + each("", ")", "}", "})", "),1"))
  groups = outline_of(formula).groups
  for hint in hints_in(formula) {
    if hint.fix is none and not hint.message.contains("probably closes") { continue }
    blamed = groups.first_where(group => group.end == hint.at) else panic("it blames no closer")
    expect [formula.cells[blamed.opener], formula.cells[blamed.end]] == syntax.cells_of("()")
  }
}

// A plain model of one call inside another, with the rules written out for just these.
table Call | opening: Str | fewest: Int | most: Int | mark: Char {
  choice   | "IF("        | 2           | 3         | '?'
  either   | "OR("        | 1           | 99        | '?'
  round    | "ROUND("     | 2           | 2         | '!'
  sum      | "SUM("       | 1           | 99        | '!'
  middle   | "MID("       | 3           | 3         | ' '
  unknown  | "F("         | 0           | 99        | ' '
  plain    | "("          | 1           | 1         | ' '
}

table Argument | text: Str {
  cell         | "A1"
  words        | `">,)"`
  number       | "-1.5%"
  comparison   | "A1>=1"
  sheltered    | "T[a<b,1]"
}

type Arguments = List<Argument> where it.size <= 4

fn Call.accepts(self, count: Int) -> Bool { @fewest <= count <= @most }

fn Call.rejects(self, index: Int, argument: Argument) -> Bool {
  if index >= @most or (self is :choice and index > 0) { return false }
  (@mark == '?' and argument is :words | :number) or (@mark == '!' and argument is :comparison)
}

fn listed(arguments: [Argument]) -> Text { arguments.map(argument => ",{argument.text}").join("") }

// The inner call has the first `inside` of the arguments.
fn nested(outer: Call, inner: Call, arguments: [Argument], inside: Size) -> Text {
  "={outer.opening}{inner.opening}{listed(arguments[..inside])[1..]}){listed(arguments[inside..])})"
}

fn expected_fix(outer: Call, inner: Call, arguments: [Argument], inside: Size) -> Text? {
  total = arguments.size + 1  // in both calls
  misfit = List.filled_by(inside, at => at).find_where(at => inner.rejects(at, arguments[at]))
  if misfit is some(at) {
    kept = if inner.mark == '!' { at + 1 } else { at }
    if inner.accepts(kept) and total - kept <= outer.most {
      text = nested(outer, inner, arguments, kept)
      if inner.mark == '?' { return text }
      (before, after) = text.cut_text(">=1)")
      return "{before})>=1{after else panic("there's no comparison")}"
    }
  }

  kept = try List
    .filled_by(arguments.size, at => at + 1)
    .filter(count => inner.accepts(count) and outer.accepts(total - count))
    .min_by(count => (count - inside).abs())
  if kept == inside { return none }
  has_branches = outer is :choice and inner is :either and inside >= 4 and inside == arguments.size
  nested(outer, inner, arguments, if has_branches { inside - 2 } else { kept })
}

test "a fix does to the text what the rules do to lists of arguments" (
  first: Argument,
  inside: Arguments,
  later: Arguments,
) {
  arguments = [first] + inside + later
  for outer in Call.all {
    for inner in Call.all {
      formula = spread_out(nested(outer, inner, arguments, inside.size + 1))
      shape = outline_of(formula)
      fixes = hints_in(formula)
        .filter(hint => hint.at == shape.groups[1].end)
        .filter_map(hint => hint.fix)
      results = fixes.map(fix => one_line(edits.after_fix(formula, fix, built_in).cells))
      expect results.size <= 1
      expect results.first() == expected_fix(outer, inner, arguments, inside.size + 1)
    }
  }
}
