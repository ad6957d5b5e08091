import ./helpers { drawn, picture_of }

test "a line is indented by the brackets that are open at its start" {
  expect picture_of(drawn("F(\nG(\na),\n      b)\n+1")) == "|F(\n  G(\n    a),\n  b)\n+1"
}

test "brackets in quotes don't indent a line" {
  expect picture_of(drawn("F(\"((\",\n')'!A1,T[(],\nb)")) == "|F(\"((\",\n  ')'!A1,T[(],\n  b)"
}

test "a closer with nothing to close doesn't pull later lines out" {
  expect picture_of(drawn("a))F(\nb)")) == "|a))F(\n  b)"
}

test "the lines stay where they are while a quote is unfinished" {
  expect picture_of(drawn("F(\"a,\n      b)\n  c")) == "|F(\"a,\n      b)\n  c"
}

test "a position's line is found" {
  lines = drawn("F(\n  ab,\n  c)")
  expect (lines.line_start(0), lines.line_end(0), lines.indent_at(0)) == (0, 2, 0)
  position = each(3..=6)
  expect (lines.line_start(position), lines.line_end(position), lines.indent_at(position))
    == (3, 6, 1)
  expect lines.line_end(7) == 9
}
