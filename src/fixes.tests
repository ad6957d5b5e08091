// What Ctrl-F does. hints.tests has which hint it acts on.
import ./editor { Editor, editor_with }
import ./edits
import ./helpers { Piece, built_in, hints_in, joined, one_line, outline_of, spread_out }
import ./keyboard { ctrl_f, ctrl_n, ctrl_p, ctrl_z, pasted }
import ./refusal { Refusal }
import ./screen { after_keys, after_keys_in, line_after_ctrl_f }
import ./syntax { Cell }
import ./terms { lacks_separator_after_empty_call, separators, terms, unpaired_brackets }

test "Ctrl-F makes the fewest pushes or pulls that suit both calls" {
  expect line_after_ctrl_f(`=IF(ISNA(A1,"none",B1))`) == `=IF(ISNA(A1),"none",B1)`
  expect line_after_ctrl_f(`=IFERROR(MID(A1),2,3,"")`) == `=IFERROR(MID(A1,2,3),"")`
  expect line_after_ctrl_f("=MID(a)&b,F(1,2),3") == "=MID(a&b,F(1,2),3)"
  expect line_after_ctrl_f("=IF(ABS(),a,b,c)") == "=IF(ABS(a),b,c)"
  expect line_after_ctrl_f("=IF(ABS()-a,b,c)") == "=IF(ABS(-a),b,c)"
  expect line_after_ctrl_f("=IF(NOT(a,b,c)") == "=IF(NOT(a),b,c"
}

test "an AND or OR with four arguments or more that's all of an IF gives up two" {
  expect line_after_ctrl_f("=IF(AND(A1>0,B1>0,C1,D1))") == "=IF(AND(A1>0,B1>0),C1,D1)"
  expect line_after_ctrl_f("=@if(or(a,b,c,d,e))") == "=@if(or(a,b,c),d,e)"

  expect line_after_ctrl_f("=IF(AND(A1>0,B1>0,C1))") == "=IF(AND(A1>0,B1>0),C1)"
  expect line_after_ctrl_f("=IF(XOR(a,b,c,d))") == "=IF(XOR(a,b,c),d)"
  expect line_after_ctrl_f("=IFERROR(AND(a,b,c,d))") == "=IFERROR(AND(a,b,c),d)"
  expect line_after_ctrl_f("=IF(-AND(a,b,c,d))") == "=IF(-AND(a,b,c),d)"
  expect line_after_ctrl_f("=IF(AND(a,b,c,d)+1)") == "=IF(AND(a,b,c),d+1)"
}

test "an OR with one argument is the likelier to blame, but not if its name has a prefix" {
  expect line_after_ctrl_f("=IF(A1,IF(OR(B1),C1,1,2))") == "=IF(A1,IF(OR(B1,C1),1,2))"
  expect line_after_ctrl_f("=IF(A1,IF(@OR(B1),C1,1,2))") == "=IF(A1,IF(@OR(B1),C1,1),2)"
}

test "Ctrl-F pushes out a condition that's just a value, with all that follows it" {
  text = each(`=IF(AND(A1>0,B1>0,"y"),"n")`, `=IF(AND(A1>0,B1>0,"y","n"))`)
  shown = after_keys("", pasted(text) + ctrl_f)
  expect shown.line() == `=IF(AND(A1>0,B1>0),"y","n")` and shown.message() == ""
  expect after_keys("", pasted(text) + ctrl_f + ctrl_z).line() == text
  expect line_after_ctrl_f("=IF(AND(A1>0;B1>0;0,5);0)") == "=IF(AND(A1>0;B1>0);0,5;0)"
}

test "Ctrl-F moves a comparison out of one call at a time" {
  keys = pasted(`=IF(LEN(TRIM(D2>0)),"y","n")`) + ctrl_f
  expect after_keys("", keys).line() == `=IF(LEN(TRIM(D2)>0),"y","n")`
  expect after_keys("", keys + ctrl_f).line() == `=IF(LEN(TRIM(D2))>0,"y","n")`

  third = after_keys("", keys + ctrl_f + ctrl_f)
  expect third.line() == `=IF(LEN(TRIM(D2))>0,"y","n")` and third.message().contains("no fix")
  expect line_after_ctrl_f(`=IF(OR(WEEKDAY(A2,2>=6,B2="x")),1,0)`)
    == `=IF(OR(WEEKDAY(A2,2)>=6,B2="x"),1,0)`
}

test "a user's list gives its own marks, and takes away the built-in names" {
  list = "MARGIN 2-3: price cost! rate\nIF 2-3"
  expect after_keys("", pasted("=MARGIN(A1,B1>0)") + ctrl_f, list: list).line()
    == "=MARGIN(A1,B1)>0"

  shown = after_keys("", pasted(`=IF("y",ABS(A1),0)`), list: list)
  expect shown.message() == "" and shown.labels() == ["", "", "", ""]
}

test "a fix leaves the cursor at the moved bracket, and is one step to undo" {
  (text, picture) =
    each(("=IF(ISNA(a,b,c))", "=IF(\n  ISNA(a|), b, c)"), ("=MID(a),b,c", "=MID(a,\n  b,\n  c|)"))
  expect after_keys(text, ctrl_f).picture() == picture
  expect after_keys(text, ctrl_f + ctrl_z).picture() == after_keys(text, "").picture()
}

test "Ctrl-F is refused if the hint that's shown has no fix" {
  (text, keys) = each(
    ("=IF(a,b)", ""),
    ("=MID(a)", ""),
    (`=IF(ISNA(a,b))&"`, ""),
    ("=IF(ISNA(a,b))+MID(a)", ctrl_n + ctrl_n),
  )
  shown = after_keys(text, keys + ctrl_f)
  expect shown.picture() == after_keys(text, keys).picture() and shown.message().contains("no fix")
}

test "Ctrl-F still moves a round bracket beside an array, and Ctrl-P still moves a brace" {
  expect line_after_ctrl_f(`=IFERROR(VLOOKUP(A1,{1,"a";2,"b"},2,0,""))`)
    == `=IFERROR(VLOOKUP(A1,{1,"a";2,"b"},2,0),"")`
  expect after_keys_in(`=SUM({1,2},3)`, "", ctrl_p).line() == `=SUM({1,2,3})`
}

// Returns all but the separators and spaces.
fn skeleton(formula: Formula) -> List<Cell> {
  formula.cells.filter(cell => syntax.unquoted_kind(cell) is not :blank | :line_break | :separator)
}

test "a fix moves just the closer that its hint points to, and keeps every term" (
  pieces: List<Piece>,
) {
  head = each("", "IF(NOT(a,", "F(SUM(a<", "F(AND(a,1,", "MID(a),", "IF(ABS(),")
  start = Editor("{head}{joined(pieces.first_items(12))})").formula
  for hint in hints_in(start) {
    if hint.fix is none { continue }
    var state = editor_with(Formula(start.cells, hint.at))
    state.fix()
    if state.notice == Refusal.loose_semicolon.message { continue }

    after = state.formula
    expect state.notice == "" and after.cells != start.cells
    expect after.cells[after.cursor] == start.cells[hint.at]
    expect skeleton(after.without(after.cursor)) == skeleton(start.without(hint.at))
    expect terms(after.cells) == terms(start.cells)
    expect unpaired_brackets(after) == unpaired_brackets(start)
    expect separators(after) == separators(start) or lacks_separator_after_empty_call(after, start)
  }
}

// A plain model of one call inside another, with the rules written out for just these.
table Call | opening: Str | fewest: Int | most: Int | mark: Char {
  choice   | "IF("        | 2           | 3         | '?'
  either   | "OR("        | 1           | 99        | '?'
  round    | "ROUND("     | 2           | 2         | '!'
  sum      | "SUM("       | 1           | 99        | '!'
  middle   | "MID("       | 3           | 3         | ' '
  unknown  | "F("         | 0           | 99        | ' '
  plain    | "("          | 1           | 1         | ' '
}

table Argument | text: Str {
  cell         | "A1"
  words        | `">,)"`
  number       | "-1.5%"
  comparison   | "A1>=1"
  sheltered    | "T[a<b,1]"
}

type Arguments = List<Argument> where it.size <= 4

fn Call.accepts(self, count: Int) -> Bool { @fewest <= count <= @most }

fn Call.rejects(self, index: Int, argument: Argument) -> Bool {
  if index >= @most or (self is :choice and index > 0) { return false }
  (@mark == '?' and argument is :words | :number) or (@mark == '!' and argument is :comparison)
}

fn listed(arguments: [Argument]) -> Text { arguments.map(argument => ",{argument.text}").join("") }

// The inner call has the first `inside` of the arguments.
fn nested(outer: Call, inner: Call, arguments: [Argument], inside: Size) -> Text {
  "={outer.opening}{inner.opening}{listed(arguments[..inside])[1..]}){listed(arguments[inside..])})"
}

fn expected_fix(outer: Call, inner: Call, arguments: [Argument], inside: Size) -> Text? {
  total = arguments.size + 1  // in both calls
  misfit = List.filled_by(inside, at => at).find_where(at => inner.rejects(at, arguments[at]))
  if misfit is some(at) {
    kept = if inner.mark == '!' { at + 1 } else { at }
    if inner.accepts(kept) and total - kept <= outer.most {
      text = nested(outer, inner, arguments, kept)
      if inner.mark == '?' { return text }
      (before, after) = text.cut_text(">=1)")
      return "{before})>=1{after else panic("there's no comparison")}"
    }
  }

  kept = try List
    .filled_by(arguments.size, at => at + 1)
    .filter(count => inner.accepts(count) and outer.accepts(total - count))
    .min_by(count => (count - inside).abs())
  if kept == inside { return none }
  has_branches = outer is :choice and inner is :either and inside >= 4 and inside == arguments.size
  nested(outer, inner, arguments, if has_branches { inside - 2 } else { kept })
}

test "a fix does to the text what the rules do to lists of arguments" (
  first: Argument,
  inside: Arguments,
  later: Arguments,
) {
  arguments = [first] + inside + later
  for outer in Call.all {
    for inner in Call.all {
      formula = spread_out(nested(outer, inner, arguments, inside.size + 1))
      shape = outline_of(formula)
      offered = hints_in(formula)
        .filter(hint => hint.at == shape.groups[1].end)
        .filter_map(hint => hint.fix)
      results = offered.map(fix => one_line(edits.after_fix(formula, fix, built_in).cells))
      expect results.size <= 1
      expect results.first() == expected_fix(outer, inner, arguments, inside.size + 1)
    }
  }
}
