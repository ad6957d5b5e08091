// Pastes, whether or not the terminal marks them.
import ./editor { Editor, type_text }
import ./helpers { Piece, Pieces, picture_of }
import ./keyboard { ctrl_r, pasted }
import ./screen { after_keys }
import ./syntax

test "a paste is spread out, and so is typing after Ctrl-R" {
  expect after_keys("", "").row(0) == " 1  Paste or type a formula."
  expect after_keys("", pasted("=F(a,\r\tb)\r")).picture() == "|=F(\n  a,\n  b)"
  expect after_keys("", "=F(a,b){ctrl_r}").picture() == "=F(\n  a,\n  b)|"
}

test "a small paste leaves the layout alone, and a call is spread" {
  var state = Editor("")
  type_text(edit state, "F(a,")
  state.paste("B1\r")
  expect picture_of(state.formula) == "F(a,B1|)"
  state.paste("+G(1)")
  expect picture_of(state.formula) == "F(\n  a,\n  B1+G(1)|)"
}

test "a paste or an unwrap leaves no space at the start of the first line" {
  var state = Editor("F() +a")
  state.run(:unwrap)
  expect picture_of(state.formula) == "|+a"
  state.paste(" \t1")
  expect picture_of(state.formula) == "1|+a"
}

test "a paste into a quote is only text" {
  var state = Editor("")
  type_text(edit state, `F(a,"`)
  state.paste("G(1,\r\n2\"")
  expect picture_of(state.formula) == "F(a,\"G(1,\n2\"|)"
}

test "a paste with an unfinished quote goes in as it is" {
  var state = Editor("")
  state.paste(`=IF(F(a),  "b,c)`)
  expect picture_of(state.formula) == `|=IF(F(a),  "b,c)`
}

test "a paste that isn't marked keeps its brackets where they were" {
  keys = "=IF(\r  A1>0,\r  SUM(B1,B2),\r  \"n\"\r)"
  expect after_keys("", keys).line() == `=IF(A1>0,SUM(B1,B2),"n")`
}

test "a line feed in a paste that isn't marked keeps two values apart" {
  expect after_keys("", "=SUM(A1:B5\nB2:C9)").line() == "=SUM(A1:B5 B2:C9)"
}

// Joins the pieces into a formula whose brackets balance, whichever closers were drawn.
fn balanced(pieces: [Piece]) -> Text {
  var text = "", owed = List<Str>()
  for piece in pieces {
    if piece is :call | :other_call | :open { owed.push(")") }
    if piece is :array { owed.push("}") }
    text.add(
      if piece is :close | :close_too | :array_end {
        (owed.pop() else "") + piece.text[1..]
      } else {
        piece.text
      }
    )
  }

  text + owed.reversed().join("")
}

test "a formula that's indented with spaces is the same whether or not its paste is marked" (
  pieces: Pieces,
) {
  formula = balanced(pieces)
  own_layout = syntax.text_of(Editor(formula).formula.cells)
  text = each(formula, formula.replace("\n", "\n   "), own_layout)
  keys = text.replace("\n", each("\r", "\n", "\r\n"))
  expect after_keys("", keys).line() == after_keys("", pasted(keys)).line()
}
