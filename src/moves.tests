import ./edits { Command }
import ./grouping { Remark }
import ./helpers {
  Piece, after, built_in, call_and_argument, drawn, joined, one_line, outline_of, spread_out,
}

// Checks that indenting makes the second picture from the first, and outdenting undoes that.
fn check_indent(out: Str, further_in: Str) {
  expect after(:indent, out) == further_in
  expect after(:outdent, further_in) == out
}

test "indenting a line moves the closer above it to its end" {
  check_indent("IF(\n  AND(\n    a),\n  |b,\n  c)", "IF(\n  AND(\n    a,\n    |b),\n  c)")
  check_indent("IF(\n  AND(a),\n  b|)", "IF(\n  AND(a,\n    b|))")
}

test "the lines nested under a line go with it" {
  check_indent(
    "F(\n  G(a),\n  |H(\n    b,\n    c),\n  d)",
    "F(\n  G(a,\n    |H(\n      b,\n      c)),\n  d)",
  )
}

test "a line goes in by one level at a time" {
  check_indent("F(G(H(a))),\n|b", "F(G(H(a)),\n  |b)")
  check_indent("F(G(H(a)),\n  |b)", "F(G(H(a),\n    |b))")
}

test "outdenting takes the call's later lines out too" {
  expect after(:outdent, "F(\n  G(\n    a,\n    |b,\n    c))") == "F(\n  G(\n    a),\n  |b,\n  c)"
}

test "a closer goes in front of an operator that leads to the next line" {
  check_indent("F(a)\n|+b", "F(a\n  |+b)")
  check_indent("F(a) &\n|b &\nc", "F(a &\n  |b) &\nc")
  check_indent("F(5%)\n|+6%", "F(5%\n  |+6%)")
}

test "a first argument needs no separator" {
  check_indent("F(G(),\n  |a)", "F(G(\n    |a))")
  check_indent("F(1;G();\n  |a)", "F(1;G(\n    |a))")
}

test "an empty line can be indented, ready for typing" { check_indent("F(a),\n|", "F(a,\n  |)") }

test "an array's brace moves as a bracket does" { check_indent("\{1},\n|2", "\{1,\n  |2}") }

test "brackets in quotes stay where they are" {
  check_indent("F(\")\"),\n|\"),(\"", "F(\")\",\n  |\"),(\")")
  expect after(:indent, "\"F(a)\",\n|b") fails :nothing_to_enter
}

test "outdenting supplies a closer that's missing" {
  expect after(:outdent, "F(\n  a\n  |+b") == "F(\n  a)\n|+b"
}

test "a line that has nowhere to go is refused" {
  expect after(:indent, each("|F(a)", "F(\n  |a)", "F(a,\n  |b)", "a)\n|b")) fails :nothing_to_enter
  expect after(:outdent, "F(|a)") fails :outside_brackets
}

test "nothing moves while a quote is unfinished" {
  expect after(each(Command.all), "F(\n  G(a),\n  |b,\n  \"c)") fails :unfinished_quote
}

// Checks that a pull makes the second picture from the first, and a push undoes that.
fn check_pull(without: Str, with_argument: Str) {
  expect after(:pull, without) == with_argument
  expect after(:push, with_argument) == without
}

test "a pull takes the next argument, and a push gives it back" {
  check_pull("IF(AND(|a), F(b,c), d)", "IF(AND(|a, F(b,c)), d)")
  check_pull("IF(\n  |AND(a),\n  b\n  +c,\n  d)", "IF(\n  |AND(a,\n    b\n    +c),\n  d)")
  check_pull(`F(G(|a),"),",c)`, `F(G(|a,"),"),c)`)
  check_pull("F(G(|a);1,5;c)", "F(G(|a;1,5);c)")
}

test "an empty call can pull, and an empty argument can be pulled" {
  check_pull("F(G(|),a,b)", "F(G(a|),b)")
  check_pull("F(|G(a),,b)", "F(|G(a,),b)")
  expect after(:pull, "F(|G(),)") == "F(|G())"
}

test "a pull finishes the argument that the call is in first" {
  expect after(:pull, "=|IF(a)>5,b") == "=|IF(a>5),b"
}

test "a pull doesn't run two values together" { expect after(:pull, "F(|a)b") == "F(|a b)" }

test "a pull doesn't reach out of the call around it" {
  expect after(:pull, each("F(G(|a)),b", "F(|a)", "F(|a")) fails :nothing_to_pull
}

test "the cursor stays in the call that pushes" {
  expect after(:push, "F(G(a,b,c|))") == "F(G(a,b|),c)"
  expect after(:push, "F(| )") fails :nothing_to_push
}

test "unwrapping leaves the arguments" {
  expect after(:unwrap, "F(\n  |G(\n    a,\n    H(\n      b)),\n  c)")
    == "F(\n  |a,\n  H(\n    b),\n  c)"
  expect after(:unwrap, "A1:INDEX(b|)") == "A1:b|"
  expect after(:unwrap, "2*(a|+b)") == "2*a|+b"
  expect after(:unwrap, "F(a,NO|W())") == "F(a,|)"
  expect after(:unwrap, "|F(a") == "|a"
}

fn remark_on(picture: Str) -> Remark? {
  edits.after_command(drawn(picture), :unwrap, built_in).remark
}

test "any operator makes brackets group, in any argument, and across spaces and lines" {
  operator = each("+", "-", "*", "/", "^", "&", "=", "<", ">", "%")
  expect after(:unwrap, "a{operator} \nF(|b,c{operator}d)") == "a{operator} \n(|b,c{operator}d)"
  expect after(:unwrap, "G|F(H(b){operator}c) \n{operator}d") == "|(H(b){operator}c) \n{operator}d"
}

test "an array doesn't group, and some signs aren't operators that count" {
  expect remark_on(each(`2*{|1+2}`, `2*F(|{-1})`, "a:F(|b+c):d", "\n=F(|a+b)", "2*F(|T[a-b])"))
    is none
}

test "a bracket that's never closed can group too" {
  expect after(:unwrap, "2*F(|a+b") == "2*(|a+b"
  expect remark_on("2*(|a+b") is some(:brackets_removed)
}

test "unwrapping takes only a name, and no value that stands in front of the bracket" {
  expect after(:unwrap, "IF(A1,B1,SUM(|C1;C2))") == "IF(A1,B1,| C1;C2)"
  expect after(:unwrap, "=2(|A1+B1)") == "=2| A1+B1"
  expect after(:unwrap, "=1E5(|A1)") == "=1E5| A1"
  expect after(:unwrap, "=A1×(|B1)") == "=A1×| B1"
}

test "a name that's joined to any kind of quote is refused, but not one that's a space away" {
  quote = each(`"a"`, "'b c'", "[1]", "T[c]")
  expect after(:unwrap, quote + each("!F(|a)", "S!F(|)", "|F(a")) fails :quoted_name
  expect after(:unwrap, "{quote} F(|a)") == "{quote} |a"
}

test "unwrapping doesn't run two quotes together" {
  expect after(:unwrap, `"a"(|"b")"c"`) == `"a"| "b" "c"`
}

test "two comparisons don't become one when the bracket between them goes" {
  expect after(:unwrap, "=A1<|TODAY()=TRUE") == "=A1<| =TRUE"
  expect after(:pull, "F(|a<)>b") == "F(|a< >b)"
}

test "operators that can't be read as one get no space" {
  expect after(:unwrap, "=A1*(|-B1)") == "=A1*|-B1"
}

test "the current call is the one that the cursor is on, or else in" {
  expect after(:unwrap, "|=F(G(a))") == "|=G(a)"
  expect after(:unwrap, "F(G|(a))") == "F(|a)"
  expect after(:unwrap, "F(G(a)|)") == "G(a)|"
  expect after(each(:pull, :push, :unwrap), "F(a)+|b") fails :outside_brackets
}

// A plain model of a formula, on which each command is a change to a list of arguments.
type Value = Int where 0 <= it <= 3
type Node = leaf(Value) | call(Node, List<Node>) | array(Node, List<Node>)

const leaves = ["A1", `"),("`, "'(x'!B2>T[y)]", "-5%"]

fn Node.text(self) -> Text {
  match self {
    :leaf(value) => leaves[value]
    :call(first, rest) => "G({first.text()}{following(rest)})"
    :array(first, rest) => "\{{first.text()}{following(rest, ";")}}"
  }
}

fn following(nodes: [Node], separator: Str = ",") -> Text {
  nodes.map(node => "{separator}{node.text()}").join("")
}

// Spreads the formula out, and runs the command with the cursor on `target`.
fn collapsed_after(command: Command, text: Str, target: Str) -> Text {
  cursor = text.find_bytes(target) else panic("the formula has no {target}")
  changed = edits.after_command(spread_out(text, cursor), command, built_in).formula
  one_line(changed.cells)
}

test "each command does to the text what it would to a tree" (
  before: List<Node>,
  inside: List<Node>,
  next: Node,
  later: List<Node>,
) {
  head = "=OUTER(0{following(before)},"
  kept = "1{following(inside)}"
  moved = "NEXT({next.text()})"
  tail = "{following(later)})"
  apart = "{head}INNER({kept}),{moved}{tail}"
  together = "{head}INNER({kept},{moved}){tail}"
  expect collapsed_after(:pull, apart, "INNER") == together
  expect collapsed_after(:indent, apart, "NEXT") == together
  expect collapsed_after(:push, together, "INNER") == apart
  expect collapsed_after(:outdent, together, "NEXT") == apart
  expect collapsed_after(:unwrap, apart, "INNER") == "{head}{kept},{moved}{tail}"
}

test "a command on one call or array leaves another call its arguments" (node: Node, place: u16) {
  start = spread_out("=OUTER({node.text()},0)+OTHER(1,2,3)")
  here = Formula(start.cells, place % (outline_of(start).groups[0].end + 1))
  changed = edits.after_command(here, each(Command.all), built_in).formula catch _ { return }
  expect outline_of(changed).groups.last()?.argument_count() == 3
}

test "a pull takes back any push, and only an array's row may be refused" (node: Node, place: u16) {
  start = spread_out("=OUTER({node.text()},1,2)")
  groups = outline_of(start).groups
  group = groups[place % groups.size]
  pushed = edits.after_command(
    Formula(start.cells, group.opener),
    :push,
    built_in,
  ).formula catch _ {
    expect group.separators.last() is some(at) and start.cells[at] is :char(';')
    return
  }

  pulled = edits.after_command(pushed, :pull, built_in).formula
  expect spacing.collapsed(pulled.cells) == spacing.collapsed(start.cells)
}

test "keeping an argument leaves its own line breaks, and no empty line" {
  expect after(:keep, "F(\n  G(\n    a,\n\n    b\n\n    +|c\n    ,d\n  ),\n  e)")
    == "F(\n  |b\n  \n  +c,\n  e)"
  expect after(:keep, "F(\n  a,\n  b|+c\n)\n*2") == "(|b+c)\n*2"
}

test "the argument to keep is the first on the call's name, and changes after a separator" {
  expect after(:keep, each("|=FG(a, b)", "=F|G(a, b)", "=FG|(a, b)", "=FG(a|, b)")) == "=|a"
  expect after(:keep, each("=FG(a,| b)", "=FG(a, b|)")) == "=|b"
  expect after(:keep, "F(a,G|(b,c))") == "F(a,|b)"
}

test "only the argument to keep has to be there, and only its call has to be closed" {
  expect after(:keep, "F(,|a,)") == "|a"
  expect after(:keep, each("F(a,| \n,b)", "F(a,|)", "F(| )")) fails :nothing_to_keep
  expect after(:keep, "F(G(|a,b),c") == "F(|a,c"
  expect after(:keep, "F(G(a,b),|c") fails :never_closed
  expect after(:keep, "F(|a,b})") == "|a)"
}

test "an array can be kept, and a call in one can be unwrapped" {
  expect after(:keep, `F(G({1;2}|,3),4)`) == `F(|{1;2},4)`
  expect after(:keep, `{F(a,|b);c}`) == `{|b;c}`
  expect after(:keep, `F({|1},2)`) fails :keeping_in_array
}

test "a kept argument doesn't run into its neighbors, and the cursor is still at its start" {
  expect after(:keep, "2(a,|b)c") == "2 |b c"
  expect after(:keep, `"a"(|"b",1)"c"`) == `"a" |"b" "c"`
  expect after(:keep, "F(|a,b)(c)") == "|a (c)"
}

test "keeping does to the text what it would to a tree" (
  before: List<Node>,
  kept: Node,
  later: List<Node>,
) {
  (head, tail) = (`=OUTER("a(",`, ",'b)'!C1)")
  argument = "KEPT({kept.text()})"
  call = "INNER(0{following(before)},{argument}{following(later)})"
  start = spread_out(head + call + tail)
  inner = outline_of(start).groups[1]

  // The cursor is at the argument's end, or else just after the separator in front of it.
  index = before.size + 1
  cursor = each(inner.argument_start(index), inner.argument_end(index))
  changed = edits.after_command(Formula(start.cells, cursor), :keep, built_in).formula
  expect one_line(changed.cells) == head + argument + tail
  expect syntax.text_of(changed.cells[changed.cursor..]).starts_with("KEPT(")
}

fn is_refused(command: Command, here: Formula) -> Bool {
  _ = edits.after_command(here, command, built_in) catch _ { return true }
  false
}

test "keeping is refused wherever unwrapping is, and for an array, an open call or no argument" (
  pieces: List<Piece>,
) {
  cells = spread_out(joined(pieces.first_items(10)) + each("", "))")).cells
  for cursor in 0..=cells.size {
    here = Formula(cells, cursor)
    if is_refused(:unwrap, here) {
      expect is_refused(:keep, here)
      continue
    }

    (call, argument) = call_and_argument(here)
    is_empty = syntax.text_of(argument).is_blank()
    expect is_refused(:keep, here)
      == (cells[call.opener] is :char('{') or not call.is_closed or is_empty)
  }
}
