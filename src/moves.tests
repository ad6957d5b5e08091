import ./edits { Command }
import ./helpers { after, built_in, one_line, outline_of, spread_out }
import ./spacing
import ./trees { Node, following }

// Checks that indenting makes the second picture from the first, and outdenting undoes that.
fn check_indent(out: Str, further_in: Str) {
  expect after(:indent, out) == further_in
  expect after(:outdent, further_in) == out
}

test "indenting a line moves the closer above it to its end" {
  check_indent("IF(\n  AND(\n    a),\n  |b,\n  c)", "IF(\n  AND(\n    a,\n    |b),\n  c)")
  check_indent("IF(\n  AND(a),\n  b|)", "IF(\n  AND(a,\n    b|))")
}

test "the lines nested under a line go with it" {
  check_indent(
    "F(\n  G(a),\n  |H(\n    b,\n    c),\n  d)",
    "F(\n  G(a,\n    |H(\n      b,\n      c)),\n  d)",
  )
}

test "a line goes in by one level at a time" {
  check_indent("F(G(H(a))),\n|b", "F(G(H(a)),\n  |b)")
  check_indent("F(G(H(a)),\n  |b)", "F(G(H(a),\n    |b))")
}

test "outdenting takes the call's later lines out too" {
  expect after(:outdent, "F(\n  G(\n    a,\n    |b,\n    c))") == "F(\n  G(\n    a),\n  |b,\n  c)"
}

test "a closer goes in front of an operator that leads to the next line" {
  check_indent("F(a)\n|+b", "F(a\n  |+b)")
  check_indent("F(a) &\n|b &\nc", "F(a &\n  |b) &\nc")
  check_indent("F(5%)\n|+6%", "F(5%\n  |+6%)")
}

test "a first argument needs no separator" {
  check_indent("F(G(),\n  |a)", "F(G(\n    |a))")
  check_indent("F(1;G();\n  |a)", "F(1;G(\n    |a))")
}

test "an empty line can be indented, ready for typing" { check_indent("F(a),\n|", "F(a,\n  |)") }

test "an array's brace moves as a bracket does" { check_indent("\{1},\n|2", "\{1,\n  |2}") }

test "brackets in quotes stay where they are" {
  check_indent("F(\")\"),\n|\"),(\"", "F(\")\",\n  |\"),(\")")
  expect after(:indent, "\"F(a)\",\n|b") fails :nothing_to_enter
}

test "outdenting supplies a closer that's missing" {
  expect after(:outdent, "F(\n  a\n  |+b") == "F(\n  a)\n|+b"
}

test "a line that has nowhere to go is refused" {
  expect after(:indent, each("|F(a)", "F(\n  |a)", "F(a,\n  |b)", "a)\n|b")) fails :nothing_to_enter
  expect after(:outdent, "F(|a)") fails :outside_brackets
}

test "nothing moves while a quote is unfinished" {
  expect after(each(Command.all), "F(\n  G(a),\n  |b,\n  \"c)") fails :unfinished_quote
}

// Checks that a pull makes the second picture from the first, and a push undoes that.
fn check_pull(without: Str, with_argument: Str) {
  expect after(:pull, without) == with_argument
  expect after(:push, with_argument) == without
}

test "a pull takes the next argument, and a push gives it back" {
  check_pull("IF(AND(|a), F(b,c), d)", "IF(AND(|a, F(b,c)), d)")
  check_pull("IF(\n  |AND(a),\n  b\n  +c,\n  d)", "IF(\n  |AND(a,\n    b\n    +c),\n  d)")
  check_pull(`F(G(|a),"),",c)`, `F(G(|a,"),"),c)`)
  check_pull("F(G(|a);1,5;c)", "F(G(|a;1,5);c)")
}

test "an empty call can pull, and an empty argument can be pulled" {
  check_pull("F(G(|),a,b)", "F(G(a|),b)")
  check_pull("F(|G(a),,b)", "F(|G(a,),b)")
  expect after(:pull, "F(|G(),)") == "F(|G())"
}

test "a pull finishes the argument that the call is in first" {
  expect after(:pull, "=|IF(a)>5,b") == "=|IF(a>5),b"
}

test "a pull doesn't run two values together" { expect after(:pull, "F(|a)b") == "F(|a b)" }

test "a pull doesn't reach out of the call around it" {
  expect after(:pull, each("F(G(|a)),b", "F(|a)", "F(|a")) fails :nothing_to_pull
}

test "the cursor stays in the call that pushes" {
  expect after(:push, "F(G(a,b,c|))") == "F(G(a,b|),c)"
  expect after(:push, "F(| )") fails :nothing_to_push
}

// Spreads the formula out, and runs the command with the cursor on `target`.
fn collapsed_after(command: Command, text: Str, target: Str) -> Text {
  cursor = text.find_bytes(target) else panic("the formula has no {target}")
  changed = edits.after_command(spread_out(text, cursor), command, built_in).formula
  one_line(changed.cells)
}

test "each command does to the text what it would to a tree" (
  before: List<Node>,
  inside: List<Node>,
  next: Node,
  later: List<Node>,
) {
  head = "=OUTER(0{following(before)},"
  kept = "1{following(inside)}"
  moved = "NEXT({next.text()})"
  tail = "{following(later)})"
  apart = "{head}INNER({kept}),{moved}{tail}"
  together = "{head}INNER({kept},{moved}){tail}"
  expect collapsed_after(:pull, apart, "INNER") == together
  expect collapsed_after(:indent, apart, "NEXT") == together
  expect collapsed_after(:push, together, "INNER") == apart
  expect collapsed_after(:outdent, together, "NEXT") == apart
  expect collapsed_after(:unwrap, apart, "INNER") == "{head}{kept},{moved}{tail}"
}

test "a command on one call or array leaves another call its arguments" (node: Node, place: u16) {
  start = spread_out("=OUTER({node.text()},0)+OTHER(1,2,3)")
  here = Formula(start.cells, place % (outline_of(start).groups[0].end + 1))
  changed = edits.after_command(here, each(Command.all), built_in).formula catch _ { return }
  expect outline_of(changed).groups.last()?.argument_count() == 3
}

test "a pull takes back any push, and only an array's row may be refused" (node: Node, place: u16) {
  start = spread_out("=OUTER({node.text()},1,2)")
  groups = outline_of(start).groups
  group = groups[place % groups.size]
  pushed = edits.after_command(
    Formula(start.cells, group.opener),
    :push,
    built_in,
  ).formula catch _ {
    expect group.separators.last() is some(at) and start.cells[at] is :char(';')
    return
  }

  pulled = edits.after_command(pushed, :pull, built_in).formula
  expect spacing.collapsed(pulled.cells) == spacing.collapsed(start.cells)
}
