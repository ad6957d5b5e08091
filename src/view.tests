// Which key does what, and the lines under the formula.
import ./keyboard {
  backspace, ctrl_e, ctrl_h, ctrl_o, ctrl_p, ctrl_u, ctrl_x, ctrl_y, ctrl_z, delete, down, enter,
  home, pasted, right, shift_tab, tab,
}
import ./screen { after_keys }

test "Delete and Ctrl-H delete, and leave no space at the start of line 1" {
  expect after_keys("", "= 1" + each("{home}{delete}", home + right + ctrl_h)).row(0) == " 1  1"
}

test "Tab and Shift-Tab move a closer" {
  expect after_keys("F(G(a),b)", "{down}{down}{tab}").picture() == "F(\n  G(a,\n    |b))"
  expect after_keys("F(G(a),b)", "{down}{down}{shift_tab}").picture() == "F(\n  G(a)),\n|b"
}

test "a refusal is explained until the next key" {
  expect after_keys("F(a)", shift_tab).frame.text().contains("no bracket open")
  expect not after_keys("F(a)", "{shift_tab}{right}").frame.text().contains("no bracket open")
}

test "Ctrl-P pulls, Ctrl-O pushes and Ctrl-U unwraps" {
  expect after_keys("F(G(a),b)", down + ctrl_p).picture() == "F(\n  |G(a,\n    b))"
  expect after_keys("F(G(a),b)", ctrl_o).picture() == "|F(\n  G(a)),\nb"
  expect after_keys("F(G(a),b)", down + ctrl_u).picture() == "F(\n  |a,\n  b)"
}

test "a formula can be typed" {
  expect after_keys("", "=IF({enter}ab{backspace},{enter}\"é)\")").picture()
    == "=IF(\n  a,\n  \"é)\")|"
}

test "Ctrl-X clears, Ctrl-Z undoes and Ctrl-Y redoes" {
  expect after_keys("a", ctrl_x).picture() == "|"
  expect after_keys("a", ctrl_x + ctrl_z).picture() == "|a"
  expect after_keys("a", ctrl_x + ctrl_z + ctrl_y).picture() == "|"
}

test "the status line describes the current call" {
  expect after_keys("if(a,b)", "").status_line() == " if: 2 arguments (takes 2 or 3)"
  expect after_keys("F(a,b,c)", "{down}{down}").status_line() == " F: argument 2 of 3"
  expect after_keys("(a)", "").status_line() == " (…): 1 argument"
  expect after_keys("F(\"", "").status_line() == " Paused until the quote is finished"
}

test "the status line describes an array, and Ctrl-E says what it copied" {
  on_array = pasted(`=SUM({1,2;3,4},5)`) + down
  expect after_keys("", on_array).status_line() == ` {…}: 4 arguments - SUM's number`

  in_array = on_array + right.repeat(3)
  expect after_keys("", in_array).status_line() == ` {…}: argument 2 of 4`
  expect after_keys("", in_array + ctrl_e).message() == `Sent to the clipboard: =SUM({1,2;3,4},5)`
}

test "the help fits in 80 columns" {
  expect after_keys("", "").row(22)
    == "Tab indent  Shift-Tab outdent  ^P pull  ^O push  ^U unwrap  ^K keep  ^R spread"
  expect after_keys("", "").row(23)
    == "^N next hint  ^F fix  ^L labels  ^Z undo  ^Y redo  ^X clear  ^E copy  ^Q quit"
}
