import ./keyboard { ctrl_end, ctrl_home, down, home, left, page_down, page_up, right, up }
import ./screen { after_keys }

test "the cursor keeps its column across a short line" {
  expect after_keys("F(abcd,e,fghi)", "{down}{right}{right}{right}{down}{down}").picture()
    == "F(\n  abcd,\n  e,\n  fgh|i)"
}

test "the cursor stops at the first and last lines" {
  expect after_keys("F(a,b)", up).picture() == "|F(\n  a,\n  b)"
  expect after_keys("F(a,b)", page_down).picture() == "F(\n  a,\n  |b)"
}

test "the cursor goes back by a character, a line, a page, or to a start" {
  expect after_keys("F(a,bc)", ctrl_end + left).picture() == "F(\n  a,\n  bc|)"
  expect after_keys("F(a,bc)", ctrl_end + home).picture() == "F(\n  a,\n  |bc)"
  expect after_keys("F(a,bc)", ctrl_end + up).picture() == "F(\n  a,|\n  bc)"
  expect after_keys("F(a,bc)", ctrl_end + page_up).picture() == "F(|\n  a,\n  bc)"
  expect after_keys("F(a,bc)", ctrl_end + ctrl_home + left).picture() == "|F(\n  a,\n  bc)"
}
