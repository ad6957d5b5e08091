import ./helpers { Piece, built_in, drawn, joined, outline_of, picture_of, spread_out }
import ./keyboard { ctrl_z, down, pasted, tab }
import ./screen { after_keys }

fn typed_into(start: Formula, text: Str) -> Formula {
  var current = copy start
  for char in text.chars {
    current = after_typing(current, if char == '\n' { :enter } else { :char(char) }, built_in)
  }

  current
}

fn typed(picture: Str, text: Str) -> Text { picture_of(typed_into(drawn(picture), text)) }

fn pressed(picture: Str, key: Typing) -> Text {
  picture_of(after_typing(drawn(picture), key, built_in))
}

test "an opener brings its closer, at the end of its line" {
  expect typed("|", "=IF(") == "=IF(|)"
  expect typed("F(\n  |a+b,\n  c)", "G(") == "F(\n  G(|a+b),\n  c)"
  expect typed("F(|1)", "\{") == "F(\{|1})"
}

test "an opener takes in the lines nested under its own" {
  expect typed("F(\n  |G(\n    a),\n  c)", "H(") == "F(\n  H(|G(\n      a)),\n  c)"
}

test "a typed closer moves the one that's there, and the indentation follows" {
  expect typed("F(\n  G(\n    a|,\n    b),\n  c)", ")") == "F(\n  G(\n    a)|,\n  b,\n  c)"
  expect typed("F(a|)", ")") == "F(a)|"
}

test "a closer that would close nothing is refused" {
  expect typed("F(a)|", ")") fails :outside_brackets
  expect typed("F(a|)", "}") fails :wrong_closer
}

test "a new line is indented by its brackets" {
  expect typed("|", "IF(\nAND(\na,\nb),\nc)") == "IF(\n  AND(\n    a,\n    b),\n  c)|"
  expect typed("F(a,| b)", "\n") == "F(a,\n  |b)"
  expect typed(`"a|b"`, "\n") fails :inside_quote
}

test "the first line never begins with a space" {
  expect pressed("|= 1", :delete) == "|1"
  expect pressed("=|  1", :backspace) == "|1"
  expect pressed("|( a)", :delete) == "|a"
  expect picture_of(after_typing(Formula(syntax.cells_of(` "a`), 3), :char('"'), built_in))
    == `"a"|`
}

test "at the start of a line, Space changes nothing and Backspace outdents" {
  expect typed("F(a),\n|b", " ") == "F(a),\n|b"
  expect pressed("F(a,\n  |b)", :backspace) == "F(a),\n|b"
}

test "Backspace joins a line that's empty or not indented, and Delete joins any" {
  expect pressed("F(G(a\n    |)),\nb", :backspace) == "F(G(a|)),\nb"
  expect pressed("a\n|+b", :backspace) == "a|+b"
  expect pressed("F(a,|\n  b)", :delete) == "F(a,|b)"
}

test "deleting an opener deletes its closer, and a closer is stepped over" {
  expect pressed("2*(|\n  a+b)", :backspace) == "2*|\na+b"
  expect pressed("|(a)", :delete) == "|a"
  expect pressed("F(a)|", :backspace) == "F(a|)"
  expect pressed("F(a|)", :delete) == "F(a)|"
}

test "the closer that goes with a deleted opener doesn't leave two values joined" {
  expect pressed("=|(A1)B1", :delete) == "=|A1 B1"
  expect pressed(`(|"a")"b"`, :backspace) == `|"a" "b"`
}

test "there's nothing to delete past either end" {
  expect pressed("|a", :backspace) == "|a" and pressed("a|", :delete) == "a|"
}

test "brackets that don't balance are mended one at a time" {
  expect typed("F(\n  G(a|,\n    b)", ")") == "F(\n  G(a)|,\n  b)"
  expect pressed("F(\n  G(a))|,\nb)", :backspace) == "F(\n  G(a)|,\n  b)"
  expect typed("F|a,\nb)", "(") == "F(|a,\n  b)"
}

test "a bracket in a quote is typed and deleted like any character" {
  expect typed("F(\"|\",\n  b)", "))(") == "F(\"))(|\",\n  b)"
  expect pressed(`F("(|)")`, :backspace) == `F("|)")`
  expect pressed(`F("(|)")`, :delete) == `F("(|")`
}

test "nothing moves until an unfinished quote is finished" {
  expect typed("F(\n  G(|a),\n  b)", `"(`) == "F(\n  G(\"(|a),\n  b)"
  expect typed("F(\n  \"a,\n  |b)", " )(") == "F(\n  \"a,\n   )(|b)"
  expect typed("F(\n  G(\"a),|\n  b)", `"`) == "F(\n  G(\"a),\"|\n    b)"
}

test "lines aren't split, joined or outdented while a quote is unfinished" {
  expect pressed("F(\"a,\n  |b)", each(:enter, :backspace)) fails :unfinished_quote
  expect pressed("F(\"a,|\n  b)", :delete) fails :unfinished_quote
}

test "typing a whole value anywhere adds just what was typed" (pieces: List<Piece>, place: u16) {
  start = spread_out("F({joined(pieces)})")
  cursor = place % (start.cells.size + 1)
  here = Formula(start.cells, cursor)
  if here.is_in_quote() or not outline_of(here).is_balanced() { return }

  value = `+G(H(1),"a)",{2},T[(])+`
  expected = here.with_inserted(syntax.cells_of(value))
  expect spacing.collapsed(typed_into(here, value).cells) == spacing.collapsed(expected.cells)
}

test "Space at a line's start changes nothing, and is no step to undo" {
  text = `=IF(A1>0,SUM(B1,B2),"n")`
  to_line_4 = pasted(text) + down.repeat(3)
  spaced = after_keys("", "{to_line_4} ")
  expect spaced.picture() == "=IF(\n  A1>0,\n  SUM(B1, B2),\n  |\"n\")" and spaced.message() == ""
  expect after_keys("", "{to_line_4} {tab}").line() == `=IF(A1>0,SUM(B1,B2,"n"))`
  expect after_keys("", "{to_line_4} {tab}{ctrl_z}").line() == text
  expect after_keys("", "{to_line_4} {ctrl_z}").line() == ""
}
