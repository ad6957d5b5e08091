import ./edits { Command }
import ./helpers { drawn, picture_of }

fn after(command: Command, picture: Str) -> Text {
  picture_of(edits.after_command(drawn(picture), command))
}

// Checks that indenting makes the second picture from the first, and outdenting undoes that.
fn check_indent(out: Str, further_in: Str) {
  expect after(:indent, out) == further_in
  expect after(:outdent, further_in) == out
}

test "indenting a line moves the closer above it to its end" {
  check_indent("IF(\n  AND(\n    a),\n  |b,\n  c)", "IF(\n  AND(\n    a,\n    |b),\n  c)")
  check_indent("IF(\n  AND(a),\n  b|)", "IF(\n  AND(a,\n    b|))")
}

test "the lines nested under a line go with it" {
  check_indent(
    "F(\n  G(a),\n  |H(\n    b,\n    c),\n  d)",
    "F(\n  G(a,\n    |H(\n      b,\n      c)),\n  d)",
  )
}

test "a line goes in by one level at a time" {
  check_indent("F(G(H(a))),\n|b", "F(G(H(a)),\n  |b)")
  check_indent("F(G(H(a)),\n  |b)", "F(G(H(a),\n    |b))")
}

test "outdenting takes the call's later lines out too" {
  expect after(:outdent, "F(\n  G(\n    a,\n    |b,\n    c))") == "F(\n  G(\n    a),\n  |b,\n  c)"
}

test "a closer goes in front of an operator that leads to the next line" {
  check_indent("F(a)\n|+b", "F(a\n  |+b)")
  check_indent("F(a) &\n|b &\nc", "F(a &\n  |b) &\nc")
  check_indent("F(5%)\n|+6%", "F(5%\n  |+6%)")
}

test "a first argument needs no separator" {
  check_indent("F(G(),\n  |a)", "F(G(\n    |a))")
  check_indent("F(1;G();\n  |a)", "F(1;G(\n    |a))")
}

test "an empty line can be indented, ready for typing" { check_indent("F(a),\n|", "F(a,\n  |)") }

test "an array's brace moves as a bracket does" { check_indent("\{1},\n|2", "\{1,\n  |2}") }

test "brackets in quotes stay where they are" {
  check_indent("F(\")\"),\n|\"),(\"", "F(\")\",\n  |\"),(\")")
  expect after(:indent, "\"F(a)\",\n|b") fails :nothing_to_enter
}

test "outdenting supplies a closer that's missing" {
  expect after(:outdent, "F(\n  a\n  |+b") == "F(\n  a)\n|+b"
}

test "a line that has nowhere to go is refused" {
  expect after(:indent, each("|F(a)", "F(\n  |a)", "F(a,\n  |b)", "a)\n|b")) fails :nothing_to_enter
  expect after(:outdent, "F(|a)") fails :outside_brackets
}

test "nothing moves while a quote is unfinished" {
  expect after(each(Command.all), "F(\n  G(a),\n  |b,\n  \"c)") fails :unfinished_quote
}
