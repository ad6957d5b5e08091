import ./helpers { Pieces, built_in, hints_in, joined, outline_of }
import ./keyboard {
  backspace, ctrl_e, ctrl_end, ctrl_f, ctrl_h, ctrl_k, ctrl_l, ctrl_n, ctrl_o, ctrl_p, ctrl_u,
  ctrl_x, ctrl_y, ctrl_z, delete, down, end, enter, home, left, pasted, right, shift_tab, tab, up,
}
import ./screen { after_keys, after_keys_in, kept_remark, line_after_ctrl_f, order_warning }

test "Delete and Ctrl-H delete, and leave no space at the start of line 1" {
  expect after_keys("", "= 1" + each("{home}{delete}", home + right + ctrl_h)).row(0) == " 1  1"
}

test "Tab and Shift-Tab move a closer" {
  expect after_keys("F(G(a),b)", "{down}{down}{tab}").picture() == "F(\n  G(a,\n    |b))"
  expect after_keys("F(G(a),b)", "{down}{down}{shift_tab}").picture() == "F(\n  G(a)),\n|b"
}

test "a refusal is explained until the next key" {
  expect after_keys("F(a)", shift_tab).frame.text().contains("no bracket open")
  expect not after_keys("F(a)", "{shift_tab}{right}").frame.text().contains("no bracket open")
}

test "Ctrl-P pulls, Ctrl-O pushes and Ctrl-U unwraps" {
  expect after_keys("F(G(a),b)", down + ctrl_p).picture() == "F(\n  |G(a,\n    b))"
  expect after_keys("F(G(a),b)", ctrl_o).picture() == "|F(\n  G(a)),\nb"
  expect after_keys("F(G(a),b)", down + ctrl_u).picture() == "F(\n  |a,\n  b)"
}

test "the call that the commands would act on is highlighted" {
  expect ui.highlighted_text(after_keys("F(SUM(a),b)", down).frame).lines()[0] == "SUM()"
}

test "a formula can be typed" {
  expect after_keys("", "=IF({enter}ab{backspace},{enter}\"é)\")").picture()
    == "=IF(\n  a,\n  \"é)\")|"
}

test "Ctrl-N shows every hint in order and begins again, and Ctrl-F acts on the one that's shown" (
  pieces: Pieces,
) {
  text = joined(pieces.first_items(8))
  start = Editor(text).formula
  found = hints_in(start)
  if found.size < 2 { return }

  first = if found.find_where(hint => hint.at == 0) is some(index) { index + 1 } else { 0 }
  for presses in 1..=found.size + 1 {
    (keys, index) = (ctrl_n.repeat(presses), (first + presses - 1) % found.size)
    (shown, hint) = (after_keys(text, keys, size: (200, 24)), found[index])
    expect shown.state.formula.cursor == hint.at
    expect shown.message().ends_with("{hint.message} (hint {index + 1} of {found.size})")

    expected = match hint.fix {
      some(fix) => edits.after_fix(start, fix, built_in) catch _ { copy start }
      none => copy start
    }

    expect after_keys(text, keys + ctrl_f).state.formula.cells == expected.cells
  }
}

test "Space at a line's start changes nothing, and is no step to undo" {
  text = `=IF(A1>0,SUM(B1,B2),"n")`
  to_line_4 = pasted(text) + down.repeat(3)
  spaced = after_keys("", "{to_line_4} ")
  expect spaced.picture() == "=IF(\n  A1>0,\n  SUM(B1, B2),\n  |\"n\")" and spaced.message() == ""
  expect after_keys("", "{to_line_4} {tab}").line() == `=IF(A1>0,SUM(B1,B2,"n"))`
  expect after_keys("", "{to_line_4} {tab}{ctrl_z}").line() == text
  expect after_keys("", "{to_line_4} {ctrl_z}").line() == ""
}

test "Ctrl-X clears, Ctrl-Z undoes and Ctrl-Y redoes" {
  expect after_keys("a", ctrl_x).picture() == "|"
  expect after_keys("a", ctrl_x + ctrl_z).picture() == "|a"
  expect after_keys("a", ctrl_x + ctrl_z + ctrl_y).picture() == "|"
}

test "the status line describes the current call" {
  expect after_keys("if(a,b)", "").status_line() == " if: 2 arguments (takes 2 or 3)"
  expect after_keys("F(a,b,c)", "{down}{down}").status_line() == " F: argument 2 of 3"
  expect after_keys("(a)", "").status_line() == " (…): 1 argument"
  expect after_keys("F(\"", "").status_line() == " Paused until the quote is finished"
}

test "a hint is marked and explained, and its bracket can be reached and moved" {
  broken = "=IF(AND(a,b,1,2))"
  shown = after_keys(broken, "")
  expect shown.row(1) == " 2! │ AND(a, b, 1, 2))  condition"
  expect shown.row(20).starts_with("Line 2: AND probably closes too late")

  mended = after_keys(broken, ctrl_n + ctrl_o + ctrl_o)
  expect mended.picture() == "=IF(\n  AND(a, b|), 1, 2)" and mended.row(20) == ""
  expect after_keys("a", ctrl_n).row(20) == "Nothing looks misplaced."
}

test "Ctrl-F makes the fewest pushes or pulls that suit both calls" {
  expect line_after_ctrl_f(`=IF(ISNA(A1,"none",B1))`) == `=IF(ISNA(A1),"none",B1)`
  expect line_after_ctrl_f(`=IFERROR(MID(A1),2,3,"")`) == `=IFERROR(MID(A1,2,3),"")`
  expect line_after_ctrl_f("=MID(a)&b,F(1,2),3") == "=MID(a&b,F(1,2),3)"
  expect line_after_ctrl_f("=IF(ABS(),a,b,c)") == "=IF(ABS(a),b,c)"
  expect line_after_ctrl_f("=IF(ABS()-a,b,c)") == "=IF(ABS(-a),b,c)"
  expect line_after_ctrl_f("=IF(NOT(a,b,c)") == "=IF(NOT(a),b,c"
}

test "an AND or OR with four arguments or more that's all of an IF gives up two" {
  expect line_after_ctrl_f("=IF(AND(A1>0,B1>0,C1,D1))") == "=IF(AND(A1>0,B1>0),C1,D1)"
  expect line_after_ctrl_f("=@if(or(a,b,c,d,e))") == "=@if(or(a,b,c),d,e)"

  expect line_after_ctrl_f("=IF(AND(A1>0,B1>0,C1))") == "=IF(AND(A1>0,B1>0),C1)"
  expect line_after_ctrl_f("=IF(XOR(a,b,c,d))") == "=IF(XOR(a,b,c),d)"
  expect line_after_ctrl_f("=IFERROR(AND(a,b,c,d))") == "=IFERROR(AND(a,b,c),d)"
  expect line_after_ctrl_f("=IF(-AND(a,b,c,d))") == "=IF(-AND(a,b,c),d)"
  expect line_after_ctrl_f("=IF(AND(a,b,c,d)+1)") == "=IF(AND(a,b,c),d+1)"
}

test "Ctrl-F pushes out a condition that's just a value, with all that follows it" {
  text = each(`=IF(AND(A1>0,B1>0,"y"),"n")`, `=IF(AND(A1>0,B1>0,"y","n"))`)
  shown = after_keys("", pasted(text) + ctrl_f)
  expect shown.line() == `=IF(AND(A1>0,B1>0),"y","n")` and shown.message() == ""
  expect after_keys("", pasted(text) + ctrl_f + ctrl_z).line() == text
  expect line_after_ctrl_f("=IF(AND(A1>0;B1>0;0,5);0)") == "=IF(AND(A1>0;B1>0);0,5;0)"
}

test "Ctrl-F moves a comparison out of one call at a time" {
  keys = pasted(`=IF(LEN(TRIM(D2>0)),"y","n")`) + ctrl_f
  expect after_keys("", keys).line() == `=IF(LEN(TRIM(D2)>0),"y","n")`
  expect after_keys("", keys + ctrl_f).line() == `=IF(LEN(TRIM(D2))>0,"y","n")`

  third = after_keys("", keys + ctrl_f + ctrl_f)
  expect third.line() == `=IF(LEN(TRIM(D2))>0,"y","n")` and third.message().contains("no fix")
  expect line_after_ctrl_f(`=IF(OR(WEEKDAY(A2,2>=6,B2="x")),1,0)`)
    == `=IF(OR(WEEKDAY(A2,2)>=6,B2="x"),1,0)`
}

test "Ctrl-N goes to a misfit that has no fix, and Ctrl-F changes nothing" {
  (text, argument, message) = each(
    (`=IF(OR(C2="A","B"),1,0)`, `|"B"`, "Line 2: OR's condition (argument 2) is just text."),
    (`=IF("y",1,0)`, `|"y"`, "Line 2: IF's condition (argument 1) is just text."),
    ("=ROUND(A1>0,2)", "|A1", "Line 2: ROUND's number (argument 1) holds a comparison."),
  )
  shown = after_keys("", pasted(text) + ctrl_n)
  expect shown.picture().contains(argument)
    and shown.message() == message
    and line_after_ctrl_f(text) == text
}

test "a user's list gives its own marks, and takes away the built-in names" {
  list = "MARGIN 2-3: price cost! rate\nIF 2-3"
  expect after_keys("", pasted("=MARGIN(A1,B1>0)") + ctrl_f, list: list).line()
    == "=MARGIN(A1,B1)>0"

  shown = after_keys("", pasted(`=IF("y",ABS(A1),0)`), list: list)
  expect shown.message() == "" and shown.labels() == ["", "", "", ""]
}

test "a fix leaves the cursor at the moved bracket, and is one step to undo" {
  (text, picture) =
    each(("=IF(ISNA(a,b,c))", "=IF(\n  ISNA(a|), b, c)"), ("=MID(a),b,c", "=MID(a,\n  b,\n  c|)"))
  expect after_keys(text, ctrl_f).picture() == picture
  expect after_keys(text, ctrl_f + ctrl_z).picture() == after_keys(text, "").picture()
}

test "Ctrl-F fixes the hint at the cursor, or else the first" {
  text = "=IF(ISNA(a,b))+IF(ISNA(c,d))"
  expect after_keys(text, ctrl_end + ctrl_f).line() == "=IF(ISNA(a),b)+IF(ISNA(c,d))"
  expect after_keys(text, ctrl_n + ctrl_n + ctrl_f).line() == "=IF(ISNA(a,b))+IF(ISNA(c),d)"
}

test "Ctrl-N shows each hint in turn, even those that share a place, and is no step to undo" {
  (count, round, outer) = ("ROUND has 1 argument", "ROUND is never closed", "IF is never closed")
  (text, messages) = each(
    ("=ROUND(A1*1.19", copy [count, round, count][..]),
    ("=IF(A1>0,ROUND(A1*1.19", copy [count, outer, round, count][..]),
  )
  for index, message in messages {
    keys = pasted(text) + ctrl_n.repeat(index + 1)
    expect after_keys("", keys).message().contains(message)
    expect after_keys("", keys + ctrl_z).line() == ""
  }
}

test "the hint that Ctrl-N went to is shown until the formula changes or the cursor moves" {
  (start, to_second) = ("=ROUND(A1*1.19", ctrl_n + ctrl_n)
  idle = each(ctrl_l, ctrl_e + ctrl_l, ctrl_f + ctrl_l, ctrl_y + ctrl_l, up)
  expect after_keys(start, to_second + idle).message().ends_with("(hint 2 of 2)")

  away_and_back = each(left + right, "x{ctrl_z}", ctrl_x + ctrl_z)
  expect after_keys(start, to_second + away_and_back).message().ends_with("(hint 1 of 2)")
}

test "a change that leaves the cursor in its place brings back the first hint there" {
  shown = after_keys("=MID((a", ctrl_n + ctrl_n + delete)
  expect shown.picture() == "=MID|(a" and shown.message().ends_with("(hint 1 of 2)")
}

test "Ctrl-F is refused if the hint that's shown has no fix" {
  (text, keys) = each(
    ("=IF(a,b)", ""),
    ("=MID(a)", ""),
    (`=IF(ISNA(a,b))&"`, ""),
    ("=IF(ISNA(a,b))+MID(a)", ctrl_n + ctrl_n),
  )
  shown = after_keys(text, keys + ctrl_f)
  expect shown.picture() == after_keys(text, keys).picture() and shown.message().contains("no fix")
}

test "a hint about counts doesn't blame an array's brace" {
  (text, message) = each(
    (`=VLOOKUP(A1,{1,"a";2,"b"},2,0,"")`, "Line 6: VLOOKUP has 5 arguments, but takes 3 or 4."),
    (`=INDEX({1,2;3,4})`, "Line 1: INDEX has 1 argument, but takes 2 to 4."),
  )
  expect after_keys("", pasted(text)).message() == message

  refused = after_keys("", pasted(text) + ctrl_f)
  expect refused.line() == text and refused.message().contains("no fix")
}

test "Ctrl-F still moves a round bracket beside an array, and Ctrl-P still moves a brace" {
  expect line_after_ctrl_f(`=IFERROR(VLOOKUP(A1,{1,"a";2,"b"},2,0,""))`)
    == `=IFERROR(VLOOKUP(A1,{1,"a";2,"b"},2,0),"")`
  expect after_keys_in(`=SUM({1,2},3)`, "", ctrl_p).line() == `=SUM({1,2,3})`
}

test "the help fits in 80 columns" {
  expect after_keys("", "").row(22)
    == "Tab indent  Shift-Tab outdent  ^P pull  ^O push  ^U unwrap  ^K keep  ^R spread"
  expect after_keys("", "").row(23)
    == "^N next hint  ^F fix  ^L labels  ^Z undo  ^Y redo  ^X clear  ^E copy  ^Q quit"
}

test "unwrapping drops the name first, and brackets that group only with a warning" {
  once = after_keys_in("=2*ABS(A1+B1)", "ABS", ctrl_u)
  expect once.picture() == "=2*(|A1+B1)" and once.message().contains(kept_remark)

  twice = after_keys_in("=2*ABS(A1+B1)", "ABS", ctrl_u + ctrl_u)
  expect twice.line() == "=2*A1+B1" and twice.message().contains(order_warning)

  undone = after_keys_in("=2*ABS(A1+B1)", "ABS", ctrl_u + ctrl_u + ctrl_z + ctrl_z)
  expect undone.line() == "=2*ABS(A1+B1)" and undone.message() == ""
}

test "brackets that are kept around two arguments get a hint, until one is deleted" {
  margin = "=IFERROR(B2-C2,0)/B2"
  unwrapped = after_keys_in(margin, "IFERROR", ctrl_u)
  expect unwrapped.line() == "=(B2-C2,0)/B2" and unwrapped.message().contains(kept_remark)
  expect unwrapped.message().contains("(…) has 2 arguments, but takes 1.")

  mended = after_keys_in(margin, "IFERROR", "{ctrl_u}{down}{end}{left}{delete.repeat(3)}")
  expect mended.line() == "=(B2-C2)/B2" and mended.message() == ""
}

test "a long hint doesn't crowd out the warning, even on a narrow screen" {
  keys = right.repeat(4) + ctrl_u
  shown = after_keys("=2*(a+b)+IF(AND(a,b,1,2))", keys, size: (each(80, 40), 24))
  expect shown.message().contains(order_warning)
}

test "brackets that don't group go without a message" {
  (text, name, expected) = each(
    ("=ABS(A1+B1)", "ABS", "=A1+B1"),
    ("=IF(C1>0,ABS(A1-B1),0)", "ABS", "=IF(C1>0,A1-B1,0)"),
    ("=2*SUM(A1:A9)", "SUM", "=2*A1:A9"),
    (`=A1&TRIM("a-b")`, "TRIM", `=A1&"a-b"`),
    ("=2*ABS(SUM(A1+B1))", "ABS", "=2*SUM(A1+B1)"),
  )
  shown = after_keys_in(text, name, ctrl_u)
  expect shown.line() == expected and shown.message() == ""
}

test "an inner pair groups once the call around it has gone" {
  expect after_keys_in("=2*ABS(SUM(A1+B1))", "ABS", ctrl_u + ctrl_u).line() == "=2*(A1+B1)"
}

test "operators aren't ranked, and one on either side is enough" {
  (text, expected) = each(
    ("=1+ABS(A1*B1)", "=1+(A1*B1)"),
    ("=-ABS(A1+B1)", "=-(A1+B1)"),
    ("=ABS(A1-B1)%", "=(A1-B1)%"),
    ("=C1=ABS(A1-B1)", "=C1=(A1-B1)"),
  )
  shown = after_keys_in(text, "ABS", ctrl_u)
  expect shown.line() == expected and shown.message().contains(kept_remark)
}

test "a call whose name is joined to quoted text isn't unwrapped, even if its brackets group" {
  text = each("='My Tools.xlam'!MARGIN(A1)", "=2*[1]!MARGIN(A1+B1)", "=[1]!MARGIN(A1+B1)*2")
  shown = after_keys_in(text, "!MARGIN", ctrl_u)
  expect shown.line() == text and shown.message().contains("can't be unwrapped")
}

test "a name with no quotes goes whole, and a quote elsewhere doesn't matter" {
  expect after_keys_in("=Tools.xlam!MARGIN(A1)", "Tools.xlam!MARGIN", ctrl_u).line() == "=A1"
  expect after_keys_in("='Q1'!A1+ABS(B1)", "ABS", ctrl_u).line() == "='Q1'!A1+B1"
}

test "Ctrl-K keeps one argument, and is one step to undo" {
  start = pasted(`=IFERROR(VLOOKUP(A2,S!A:D,4,FALSE),"")`)
  shown = after_keys("", start + ctrl_k)
  expect shown.line() == "=VLOOKUP(A2,S!A:D,4,FALSE)"
  expect shown.picture() == "=|VLOOKUP(A2, S!A:D, 4, FALSE)"
  expect after_keys("", start + ctrl_k + ctrl_z).picture() == after_keys("", start).picture()
  expect after_keys("", start + ctrl_k + ctrl_z + ctrl_y).picture() == shown.picture()
}

test "Ctrl-K leaves the cursor at the argument's start, and Ctrl-U still keeps them all" {
  to_line_3 = pasted("=IF(A1>0,ROUND(B1*C1,2),0)") + down + down
  shown = after_keys("", to_line_3 + ctrl_k)
  expect shown.line() == "=IF(A1>0,B1*C1,0)" and shown.message() == ""
  expect after_keys("", "{to_line_3}{ctrl_k}-").line() == "=IF(A1>0,-B1*C1,0)"
  expect after_keys("", to_line_3 + ctrl_u).line() == "=IF(A1>0,B1*C1,2,0)"
}

test "Ctrl-K keeps the argument that the status line counts, with its lines" {
  to_line_3 = pasted(`=IF(B2>=1000,"Top",IF(ISBLANK(B2),"","Basic"))`) + down + down
  expect after_keys("", to_line_3 + ctrl_k).line() == `="Top"`
  expect after_keys("", to_line_3 + end).status_line().contains("argument 3 of 3")

  shown = after_keys("", to_line_3 + end + ctrl_k)
  expect shown.line() == `=IF(ISBLANK(B2),"","Basic")`
  expect List.filled_by(5, row => shown.row(row))
    == [" 1  =IF(", " 2  │ ISBLANK(B2),  condition", ` 3  │ "",  then`, ` 4  │ "Basic")  else`, ""]
}

test "Ctrl-K leaves what's outside the call, and takes plain brackets for a call" {
  (text, expected) = each(("=IFERROR(SUM(A:A),0)*B2", "=SUM(A:A)*B2"), ("=(A1+B1)", "=A1+B1"))
  shown = after_keys("", pasted(text) + ctrl_k)
  expect shown.line() == expected and shown.message() == ""
}

test "Ctrl-K isn't misled by quoted brackets or decimal commas" {
  (text, expected) = each((`=IF(A1="a,b)","x(","y")`, `="x("`), ("=IF(A1>0;0,5;0)", "=0,5"))
  expect after_keys("", pasted(text) + down + down + ctrl_k).line() == expected
}

test "a refused Ctrl-K says why, changes nothing and is no step to undo" {
  (text, keys, reason) = each(
    ("=A1", "", "no bracket open"),
    ("=TODAY()", "", "no argument to keep"),
    ("=IF(,1,0)", "", "no argument to keep"),
    (`={1,2}`, "", "array's braces"),
    ("=IFERROR(A1,0", "", "no telling where"),
    ("='My Tools.xlam'!MARGIN(A1,B1)", down, "can't be unwrapped"),
  )
  start = pasted(text) + keys
  shown = after_keys("", start + ctrl_k)
  expect shown.picture() == after_keys("", start).picture() and shown.message().contains(reason)
  expect after_keys("", start + ctrl_k + ctrl_z).line() == ""
}

test "Ctrl-K keeps a named call's brackets if they group, and warns if plain ones did" {
  keys = pasted("=IFERROR(B2-C2,0)/B2") + ctrl_k
  once = after_keys("", keys)
  expect once.line() == "=(B2-C2)/B2" and once.message() == "{kept_remark}, as they group."

  twice = after_keys("", keys + ctrl_k)
  expect twice.line() == "=B2-C2/B2" and twice.message().contains(order_warning)
}

test "an operator in an argument that Ctrl-K drops makes the brackets group too" {
  keys = pasted("=2*IF(A1>0,B1,0)") + down + down + ctrl_k
  once = after_keys("", keys)
  expect once.picture() == "=2*(|B1)" and once.message().contains(kept_remark)

  twice = after_keys("", keys + ctrl_k)
  expect twice.picture() == "=2*|B1" and twice.message() == ""
}

// Arithmetic, in which SAME is a function that gives back its argument.
type Term = two | three | plain(Sum) | same(Sum)
type Sum = term(Term) | plus(Term, Sum) | times(Term, Sum)

fn Term.text(self) -> Text {
  match self {
    :two => "2"
    :three => "3"
    :plain(sum) => "({sum.text()})"
    :same(sum) => "SAME({sum.text()})"
  }
}

fn Sum.text(self) -> Text {
  match self {
    :term(term) => term.text()
    :plus(term, rest) => "{term.text()}+{rest.text()}"
    :times(term, rest) => "{term.text()} * {rest.text()}"
  }
}

// Works a Sum's text out as a spreadsheet would, modulo a prime so that it can't overflow.
fn worked_out(text: Str) -> Int {
  if text.find(')') is some(closer) {
    opener = text[..closer].find_last('(') else panic("the brackets don't balance")
    inner = worked_out(text[opener + 1..closer])
    return worked_out("{text[..opener].trim_suffix("SAME")}{inner}{text[closer + 1..]}")
  }

  prime = 1_000_003
  if text.cut('+') is (first, some(rest)) { return (worked_out(first) + worked_out(rest)) % prime }
  if text.cut('*') is (first, some(rest)) { return worked_out(first) * worked_out(rest) % prime }
  text.trim().to_int() else panic("{text} isn't a number")
}

test "unwrapping changes an answer only at plain brackets, and with a warning" (
  sum: Sum,
  place: u16,
) {
  text = "={sum.text()}"
  groups = outline_of(Editor(text).formula).groups
  if groups.is_empty() { return }

  group = groups[place % groups.size]
  shown = after_keys(text, right.repeat(group.opener) + each(ctrl_u, ctrl_k))
  expect worked_out(shown.line()[1..]) == worked_out(text[1..])
    or (not group.is_call() and shown.message().contains(order_warning))
}
