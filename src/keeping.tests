// Ctrl-K, which unwraps a call and keeps one argument.
import ./edits { Command }
import ./formula { Formula }
import ./helpers {
  Piece, after, built_in, call_and_argument, joined, one_line, outline_of, spread_out,
}
import ./keyboard { ctrl_k, ctrl_u, ctrl_y, ctrl_z, down, end, pasted }
import ./screen { after_keys }
import ./syntax
import ./trees { Node, following }

test "Ctrl-K keeps one argument, and is one step to undo" {
  start = pasted(`=IFERROR(VLOOKUP(A2,S!A:D,4,FALSE),"")`)
  shown = after_keys("", start + ctrl_k)
  expect shown.line() == "=VLOOKUP(A2,S!A:D,4,FALSE)"
  expect shown.picture() == "=|VLOOKUP(A2, S!A:D, 4, FALSE)"
  expect after_keys("", start + ctrl_k + ctrl_z).picture() == after_keys("", start).picture()
  expect after_keys("", start + ctrl_k + ctrl_z + ctrl_y).picture() == shown.picture()
}

test "Ctrl-K leaves the cursor at the argument's start, and Ctrl-U still keeps them all" {
  to_line_3 = pasted("=IF(A1>0,ROUND(B1*C1,2),0)") + down + down
  shown = after_keys("", to_line_3 + ctrl_k)
  expect shown.line() == "=IF(A1>0,B1*C1,0)" and shown.message() == ""
  expect after_keys("", "{to_line_3}{ctrl_k}-").line() == "=IF(A1>0,-B1*C1,0)"
  expect after_keys("", to_line_3 + ctrl_u).line() == "=IF(A1>0,B1*C1,2,0)"
}

test "Ctrl-K keeps the argument that the status line counts, with its lines" {
  to_line_3 = pasted(`=IF(B2>=1000,"Top",IF(ISBLANK(B2),"","Basic"))`) + down + down
  expect after_keys("", to_line_3 + ctrl_k).line() == `="Top"`
  expect after_keys("", to_line_3 + end).status_line().contains("argument 3 of 3")

  shown = after_keys("", to_line_3 + end + ctrl_k)
  expect shown.line() == `=IF(ISBLANK(B2),"","Basic")`
  expect List.filled_by(5, row => shown.row(row))
    == [" 1  =IF(", " 2  │ ISBLANK(B2),  condition", ` 3  │ "",  then`, ` 4  │ "Basic")  else`, ""]
}

test "Ctrl-K leaves what's outside the call, and takes plain brackets for a call" {
  (text, expected) = each(("=IFERROR(SUM(A:A),0)*B2", "=SUM(A:A)*B2"), ("=(A1+B1)", "=A1+B1"))
  shown = after_keys("", pasted(text) + ctrl_k)
  expect shown.line() == expected and shown.message() == ""
}

test "Ctrl-K isn't misled by quoted brackets or decimal commas" {
  (text, expected) = each((`=IF(A1="a,b)","x(","y")`, `="x("`), ("=IF(A1>0;0,5;0)", "=0,5"))
  expect after_keys("", pasted(text) + down + down + ctrl_k).line() == expected
}

test "a refused Ctrl-K says why, changes nothing and is no step to undo" {
  (text, keys, reason) = each(
    ("=A1", "", "no bracket open"),
    ("=TODAY()", "", "no argument to keep"),
    ("=IF(,1,0)", "", "no argument to keep"),
    (`={1,2}`, "", "array's braces"),
    ("=IFERROR(A1,0", "", "no telling where"),
    ("='My Tools.xlam'!MARGIN(A1,B1)", down, "can't be unwrapped"),
  )
  start = pasted(text) + keys
  shown = after_keys("", start + ctrl_k)
  expect shown.picture() == after_keys("", start).picture() and shown.message().contains(reason)
  expect after_keys("", start + ctrl_k + ctrl_z).line() == ""
}

test "keeping an argument leaves its own line breaks, and no empty line" {
  expect after(:keep, "F(\n  G(\n    a,\n\n    b\n\n    +|c\n    ,d\n  ),\n  e)")
    == "F(\n  |b\n  \n  +c,\n  e)"
  expect after(:keep, "F(\n  a,\n  b|+c\n)\n*2") == "(|b+c)\n*2"
}

test "the argument to keep is the first on the call's name, and changes after a separator" {
  expect after(:keep, each("|=FG(a, b)", "=F|G(a, b)", "=FG|(a, b)", "=FG(a|, b)")) == "=|a"
  expect after(:keep, each("=FG(a,| b)", "=FG(a, b|)")) == "=|b"
  expect after(:keep, "F(a,G|(b,c))") == "F(a,|b)"
}

test "only the argument to keep has to be there, and only its call has to be closed" {
  expect after(:keep, "F(,|a,)") == "|a"
  expect after(:keep, each("F(a,| \n,b)", "F(a,|)", "F(| )")) fails :nothing_to_keep
  expect after(:keep, "F(G(|a,b),c") == "F(|a,c"
  expect after(:keep, "F(G(a,b),|c") fails :never_closed
  expect after(:keep, "F(|a,b})") == "|a)"
}

test "an array can be kept, and a call in one can be unwrapped" {
  expect after(:keep, `F(G({1;2}|,3),4)`) == `F(|{1;2},4)`
  expect after(:keep, `{F(a,|b);c}`) == `{|b;c}`
  expect after(:keep, `F({|1},2)`) fails :keeping_in_array
}

test "a kept argument doesn't run into its neighbors, and the cursor is still at its start" {
  expect after(:keep, "2(a,|b)c") == "2 |b c"
  expect after(:keep, `"a"(|"b",1)"c"`) == `"a" |"b" "c"`
  expect after(:keep, "F(|a,b)(c)") == "|a (c)"
}

test "keeping does to the text what it would to a tree" (
  before: List<Node>,
  kept: Node,
  later: List<Node>,
) {
  (head, tail) = (`=OUTER("a(",`, ",'b)'!C1)")
  argument = "KEPT({kept.text()})"
  call = "INNER(0{following(before)},{argument}{following(later)})"
  start = spread_out(head + call + tail)
  inner = outline_of(start).groups[1]

  // The cursor is at the argument's end, or else just after the separator in front of it.
  index = before.size + 1
  cursor = each(inner.argument_start(index), inner.argument_end(index))
  changed = edits.after_command(Formula(start.cells, cursor), :keep, built_in).formula
  expect one_line(changed.cells) == head + argument + tail
  expect syntax.text_of(changed.cells[changed.cursor..]).starts_with("KEPT(")
}

fn is_refused(command: Command, here: Formula) -> Bool {
  _ = edits.after_command(here, command, built_in) catch _ { return true }
  false
}

test "keeping is refused wherever unwrapping is, and for an array, an open call or no argument" (
  pieces: List<Piece>,
) {
  cells = spread_out(joined(pieces.first_items(10)) + each("", "))")).cells
  for cursor in 0..=cells.size {
    here = Formula(cells, cursor)
    if is_refused(:unwrap, here) {
      expect is_refused(:keep, here)
      continue
    }

    (call, argument) = call_and_argument(here)
    is_empty = syntax.text_of(argument).is_blank()
    expect is_refused(:keep, here)
      == (cells[call.opener] is :char('{') or not call.is_closed or is_empty)
  }
}
