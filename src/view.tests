import ./helpers { outline_of }
import ./keyboard {
  backspace, ctrl_h, ctrl_k, ctrl_o, ctrl_p, ctrl_u, ctrl_x, ctrl_y, ctrl_z, delete, down, end,
  enter, home, left, pasted, right, shift_tab, tab,
}
import ./screen { after_keys, after_keys_in, kept_remark, order_warning }

test "Delete and Ctrl-H delete, and leave no space at the start of line 1" {
  expect after_keys("", "= 1" + each("{home}{delete}", home + right + ctrl_h)).row(0) == " 1  1"
}

test "Tab and Shift-Tab move a closer" {
  expect after_keys("F(G(a),b)", "{down}{down}{tab}").picture() == "F(\n  G(a,\n    |b))"
  expect after_keys("F(G(a),b)", "{down}{down}{shift_tab}").picture() == "F(\n  G(a)),\n|b"
}

test "a refusal is explained until the next key" {
  expect after_keys("F(a)", shift_tab).frame.text().contains("no bracket open")
  expect not after_keys("F(a)", "{shift_tab}{right}").frame.text().contains("no bracket open")
}

test "Ctrl-P pulls, Ctrl-O pushes and Ctrl-U unwraps" {
  expect after_keys("F(G(a),b)", down + ctrl_p).picture() == "F(\n  |G(a,\n    b))"
  expect after_keys("F(G(a),b)", ctrl_o).picture() == "|F(\n  G(a)),\nb"
  expect after_keys("F(G(a),b)", down + ctrl_u).picture() == "F(\n  |a,\n  b)"
}

test "the call that the commands would act on is highlighted" {
  expect ui.highlighted_text(after_keys("F(SUM(a),b)", down).frame).lines()[0] == "SUM()"
}

test "a formula can be typed" {
  expect after_keys("", "=IF({enter}ab{backspace},{enter}\"é)\")").picture()
    == "=IF(\n  a,\n  \"é)\")|"
}

test "Space at a line's start changes nothing, and is no step to undo" {
  text = `=IF(A1>0,SUM(B1,B2),"n")`
  to_line_4 = pasted(text) + down.repeat(3)
  spaced = after_keys("", "{to_line_4} ")
  expect spaced.picture() == "=IF(\n  A1>0,\n  SUM(B1, B2),\n  |\"n\")" and spaced.message() == ""
  expect after_keys("", "{to_line_4} {tab}").line() == `=IF(A1>0,SUM(B1,B2,"n"))`
  expect after_keys("", "{to_line_4} {tab}{ctrl_z}").line() == text
  expect after_keys("", "{to_line_4} {ctrl_z}").line() == ""
}

test "Ctrl-X clears, Ctrl-Z undoes and Ctrl-Y redoes" {
  expect after_keys("a", ctrl_x).picture() == "|"
  expect after_keys("a", ctrl_x + ctrl_z).picture() == "|a"
  expect after_keys("a", ctrl_x + ctrl_z + ctrl_y).picture() == "|"
}

test "the status line describes the current call" {
  expect after_keys("if(a,b)", "").status_line() == " if: 2 arguments (takes 2 or 3)"
  expect after_keys("F(a,b,c)", "{down}{down}").status_line() == " F: argument 2 of 3"
  expect after_keys("(a)", "").status_line() == " (…): 1 argument"
  expect after_keys("F(\"", "").status_line() == " Paused until the quote is finished"
}

test "the help fits in 80 columns" {
  expect after_keys("", "").row(22)
    == "Tab indent  Shift-Tab outdent  ^P pull  ^O push  ^U unwrap  ^K keep  ^R spread"
  expect after_keys("", "").row(23)
    == "^N next hint  ^F fix  ^L labels  ^Z undo  ^Y redo  ^X clear  ^E copy  ^Q quit"
}

test "unwrapping drops the name first, and brackets that group only with a warning" {
  once = after_keys_in("=2*ABS(A1+B1)", "ABS", ctrl_u)
  expect once.picture() == "=2*(|A1+B1)" and once.message().contains(kept_remark)

  twice = after_keys_in("=2*ABS(A1+B1)", "ABS", ctrl_u + ctrl_u)
  expect twice.line() == "=2*A1+B1" and twice.message().contains(order_warning)

  undone = after_keys_in("=2*ABS(A1+B1)", "ABS", ctrl_u + ctrl_u + ctrl_z + ctrl_z)
  expect undone.line() == "=2*ABS(A1+B1)" and undone.message() == ""
}

test "brackets that are kept around two arguments get a hint, until one is deleted" {
  margin = "=IFERROR(B2-C2,0)/B2"
  unwrapped = after_keys_in(margin, "IFERROR", ctrl_u)
  expect unwrapped.line() == "=(B2-C2,0)/B2" and unwrapped.message().contains(kept_remark)
  expect unwrapped.message().contains("(…) has 2 arguments, but takes 1.")

  mended = after_keys_in(margin, "IFERROR", "{ctrl_u}{down}{end}{left}{delete.repeat(3)}")
  expect mended.line() == "=(B2-C2)/B2" and mended.message() == ""
}

test "a long hint doesn't crowd out the warning, even on a narrow screen" {
  keys = right.repeat(4) + ctrl_u
  shown = after_keys("=2*(a+b)+IF(AND(a,b,1,2))", keys, size: (each(80, 40), 24))
  expect shown.message().contains(order_warning)
}

test "brackets that don't group go without a message" {
  (text, name, expected) = each(
    ("=ABS(A1+B1)", "ABS", "=A1+B1"),
    ("=IF(C1>0,ABS(A1-B1),0)", "ABS", "=IF(C1>0,A1-B1,0)"),
    ("=2*SUM(A1:A9)", "SUM", "=2*A1:A9"),
    (`=A1&TRIM("a-b")`, "TRIM", `=A1&"a-b"`),
    ("=2*ABS(SUM(A1+B1))", "ABS", "=2*SUM(A1+B1)"),
  )
  shown = after_keys_in(text, name, ctrl_u)
  expect shown.line() == expected and shown.message() == ""
}

test "an inner pair groups once the call around it has gone" {
  expect after_keys_in("=2*ABS(SUM(A1+B1))", "ABS", ctrl_u + ctrl_u).line() == "=2*(A1+B1)"
}

test "operators aren't ranked, and one on either side is enough" {
  (text, expected) = each(
    ("=1+ABS(A1*B1)", "=1+(A1*B1)"),
    ("=-ABS(A1+B1)", "=-(A1+B1)"),
    ("=ABS(A1-B1)%", "=(A1-B1)%"),
    ("=C1=ABS(A1-B1)", "=C1=(A1-B1)"),
  )
  shown = after_keys_in(text, "ABS", ctrl_u)
  expect shown.line() == expected and shown.message().contains(kept_remark)
}

test "a call whose name is joined to quoted text isn't unwrapped, even if its brackets group" {
  text = each("='My Tools.xlam'!MARGIN(A1)", "=2*[1]!MARGIN(A1+B1)", "=[1]!MARGIN(A1+B1)*2")
  shown = after_keys_in(text, "!MARGIN", ctrl_u)
  expect shown.line() == text and shown.message().contains("can't be unwrapped")
}

test "a name with no quotes goes whole, and a quote elsewhere doesn't matter" {
  expect after_keys_in("=Tools.xlam!MARGIN(A1)", "Tools.xlam!MARGIN", ctrl_u).line() == "=A1"
  expect after_keys_in("='Q1'!A1+ABS(B1)", "ABS", ctrl_u).line() == "='Q1'!A1+B1"
}

test "Ctrl-K keeps one argument, and is one step to undo" {
  start = pasted(`=IFERROR(VLOOKUP(A2,S!A:D,4,FALSE),"")`)
  shown = after_keys("", start + ctrl_k)
  expect shown.line() == "=VLOOKUP(A2,S!A:D,4,FALSE)"
  expect shown.picture() == "=|VLOOKUP(A2, S!A:D, 4, FALSE)"
  expect after_keys("", start + ctrl_k + ctrl_z).picture() == after_keys("", start).picture()
  expect after_keys("", start + ctrl_k + ctrl_z + ctrl_y).picture() == shown.picture()
}

test "Ctrl-K leaves the cursor at the argument's start, and Ctrl-U still keeps them all" {
  to_line_3 = pasted("=IF(A1>0,ROUND(B1*C1,2),0)") + down + down
  shown = after_keys("", to_line_3 + ctrl_k)
  expect shown.line() == "=IF(A1>0,B1*C1,0)" and shown.message() == ""
  expect after_keys("", "{to_line_3}{ctrl_k}-").line() == "=IF(A1>0,-B1*C1,0)"
  expect after_keys("", to_line_3 + ctrl_u).line() == "=IF(A1>0,B1*C1,2,0)"
}

test "Ctrl-K keeps the argument that the status line counts, with its lines" {
  to_line_3 = pasted(`=IF(B2>=1000,"Top",IF(ISBLANK(B2),"","Basic"))`) + down + down
  expect after_keys("", to_line_3 + ctrl_k).line() == `="Top"`
  expect after_keys("", to_line_3 + end).status_line().contains("argument 3 of 3")

  shown = after_keys("", to_line_3 + end + ctrl_k)
  expect shown.line() == `=IF(ISBLANK(B2),"","Basic")`
  expect List.filled_by(5, row => shown.row(row))
    == [" 1  =IF(", " 2  │ ISBLANK(B2),  condition", ` 3  │ "",  then`, ` 4  │ "Basic")  else`, ""]
}

test "Ctrl-K leaves what's outside the call, and takes plain brackets for a call" {
  (text, expected) = each(("=IFERROR(SUM(A:A),0)*B2", "=SUM(A:A)*B2"), ("=(A1+B1)", "=A1+B1"))
  shown = after_keys("", pasted(text) + ctrl_k)
  expect shown.line() == expected and shown.message() == ""
}

test "Ctrl-K isn't misled by quoted brackets or decimal commas" {
  (text, expected) = each((`=IF(A1="a,b)","x(","y")`, `="x("`), ("=IF(A1>0;0,5;0)", "=0,5"))
  expect after_keys("", pasted(text) + down + down + ctrl_k).line() == expected
}

test "a refused Ctrl-K says why, changes nothing and is no step to undo" {
  (text, keys, reason) = each(
    ("=A1", "", "no bracket open"),
    ("=TODAY()", "", "no argument to keep"),
    ("=IF(,1,0)", "", "no argument to keep"),
    (`={1,2}`, "", "array's braces"),
    ("=IFERROR(A1,0", "", "no telling where"),
    ("='My Tools.xlam'!MARGIN(A1,B1)", down, "can't be unwrapped"),
  )
  start = pasted(text) + keys
  shown = after_keys("", start + ctrl_k)
  expect shown.picture() == after_keys("", start).picture() and shown.message().contains(reason)
  expect after_keys("", start + ctrl_k + ctrl_z).line() == ""
}

test "Ctrl-K keeps a named call's brackets if they group, and warns if plain ones did" {
  keys = pasted("=IFERROR(B2-C2,0)/B2") + ctrl_k
  once = after_keys("", keys)
  expect once.line() == "=(B2-C2)/B2" and once.message() == "{kept_remark}, as they group."

  twice = after_keys("", keys + ctrl_k)
  expect twice.line() == "=B2-C2/B2" and twice.message().contains(order_warning)
}

test "an operator in an argument that Ctrl-K drops makes the brackets group too" {
  keys = pasted("=2*IF(A1>0,B1,0)") + down + down + ctrl_k
  once = after_keys("", keys)
  expect once.picture() == "=2*(|B1)" and once.message().contains(kept_remark)

  twice = after_keys("", keys + ctrl_k)
  expect twice.picture() == "=2*|B1" and twice.message() == ""
}

// Arithmetic, in which SAME is a function that gives back its argument.
type Term = two | three | plain(Sum) | same(Sum)
type Sum = term(Term) | plus(Term, Sum) | times(Term, Sum)

fn Term.text(self) -> Text {
  match self {
    :two => "2"
    :three => "3"
    :plain(sum) => "({sum.text()})"
    :same(sum) => "SAME({sum.text()})"
  }
}

fn Sum.text(self) -> Text {
  match self {
    :term(term) => term.text()
    :plus(term, rest) => "{term.text()}+{rest.text()}"
    :times(term, rest) => "{term.text()} * {rest.text()}"
  }
}

// Works a Sum's text out as a spreadsheet would, modulo a prime so that it can't overflow.
fn worked_out(text: Str) -> Int {
  if text.find(')') is some(closer) {
    opener = text[..closer].find_last('(') else panic("the brackets don't balance")
    inner = worked_out(text[opener + 1..closer])
    return worked_out("{text[..opener].trim_suffix("SAME")}{inner}{text[closer + 1..]}")
  }

  prime = 1_000_003
  if text.cut('+') is (first, some(rest)) { return (worked_out(first) + worked_out(rest)) % prime }
  if text.cut('*') is (first, some(rest)) { return worked_out(first) * worked_out(rest) % prime }
  text.trim().to_int() else panic("{text} isn't a number")
}

test "unwrapping changes an answer only at plain brackets, and with a warning" (
  sum: Sum,
  place: u16,
) {
  text = "={sum.text()}"
  groups = outline_of(Editor(text).formula).groups
  if groups.is_empty() { return }

  group = groups[place % groups.size]
  shown = after_keys(text, right.repeat(group.opener) + each(ctrl_u, ctrl_k))
  expect worked_out(shown.line()[1..]) == worked_out(text[1..])
    or (not group.is_call() and shown.message().contains(order_warning))
}
