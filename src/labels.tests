import ./keyboard {
  backspace, ctrl_e, ctrl_end, ctrl_l, ctrl_y, ctrl_z, down, end, enter, pasted, right, tab,
}
import ./screen { after_keys }

const choice = `=IF(A1>0,SUM(B1,B2),"n")`

test "a line that begins a named argument is labeled, and the label follows the brackets" {
  to_line_4 = pasted(choice) + down.repeat(3)
  expect after_keys("", to_line_4).labels() == ["", "condition", "then", "else"]
  expect after_keys("", "{to_line_4}{tab}").labels() == ["", "condition", "then", "number"]
  expect after_keys("", "{to_line_4}{tab}{ctrl_z}").labels() == ["", "condition", "then", "else"]
}

test "repeated arguments are labeled in rounds" {
  expect after_keys("", pasted(`=SWITCH(LEFT(A1),"N",1,"S",2,0)`)).labels()
    == ["", "value", "match", "result", "match", "result", "default"]
  expect after_keys("", pasted("=LET(x,ABS(A1),x*2)")).labels() == ["", "name", "value", "result"]
}

test "an empty argument is labeled, but not a blank line, a further line or an extra argument" {
  expect after_keys("IF(a,,b,c)", "").labels() == ["", "condition", "then", "else", ""]
  expect after_keys("IF(a+b,c)", "{down}{enter}{right}{enter}").labels()
    == ["", "", "condition", "", "then"]
}

test "Ctrl-L hides and shows the labels, and is no step to undo" {
  hidden = pasted(choice) + ctrl_l
  expect after_keys("", hidden).labels() == ["", "", "", ""]
  expect after_keys("", hidden + ctrl_l).labels() == ["", "condition", "then", "else"]
  expect after_keys("", hidden + ctrl_z).line() == ""
  expect after_keys("", "{hidden}{ctrl_z}{ctrl_y}").labels() == ["", "", "", ""]
}

test "no label shows while a quote is unfinished" {
  quoted = pasted(choice) + each(down, ctrl_end) + "\""
  expect after_keys("", quoted).labels() == ["", "", "", ""]
  expect after_keys("", "{quoted}{backspace}").labels() == ["", "condition", "then", "else"]
}

test "a label is shown only if it fits whole" {
  expect after_keys("IF(a,b)", "", size: (19, 24)).row(1) == " 2  │ a,  condition"
  expect after_keys("IF(a,b)", "", size: (18, 24)).row(1) == " 2  │ a,"
}

test "scrolling sideways never leaves part of a label" {
  shown = after_keys("IF(a,{"b".repeat(each(25..45))})", ctrl_end, size: (40, 24))
  expect shown.labels()[1] == if shown.state.left_column <= 6 { "condition" } else { "" }
}

test "the cursor can't enter a label, and none is copied or exported" {
  expect after_keys(choice, "{down}{end}").frame.cursor == (11, 1)
  expect after_keys(choice, "{down}{end}{right}").frame.cursor == (6, 2)

  copied = after_keys("", pasted(choice) + ctrl_e)
  expect copied.state.for_clipboard == choice and copied.line() == choice
}

test "the status line names the cursor's argument, even while labels are hidden" {
  first = each("", ctrl_l)
  expect after_keys(choice, first + down.repeat(3)).status_line()
    == " IF: argument 3 of 3 (takes 2 or 3) - else"
  expect after_keys(choice, first + down.repeat(2)).status_line()
    == " SUM: 2 arguments (takes 1 or more) - IF's then"
}
