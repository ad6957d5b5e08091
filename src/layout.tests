import ./helpers { Piece, built_in, drawn, joined, picture_of, spread_out }

fn spread_text(text: Str) -> Text { syntax.text_of(spread_out(text).cells) }

test "a call that holds calls gets a line for each argument" {
  expect spread_text(`=IF(AND(A1>0,B1<TODAY()),"a, (b",IF(OR(C1,D1),1,2))`) == """
    =IF(
      AND(A1>0, B1<TODAY()),
      "a, (b",
      IF(
        OR(C1, D1),
        1,
        2))
    """
}

test "what follows a spread call begins a line, so that the closer ends one" {
  expect spread_text("=(F(a,G(b))+1)/MAX(b,c) > 2")
    == "=(\n  F(\n    a,\n    G(b))\n  +1)\n/MAX(\n  b,\n  c)\n> 2"
}

test "a short call with one argument stays on one line" {
  expect spread_text("IF(LEN(TRIM(a))>0,(SUM(b)+1)/2)") == "IF(\n  LEN(TRIM(a))>0,\n  (SUM(b)+1)/2)"
}

test "an empty argument has its own line" {
  expect spread_text("IF(a,,b,)") == "IF(\n  a,\n  ,\n  b,)"
}

test "a decimal comma doesn't break a line" {
  expect spread_text("ROUND(1,5;2)") == "ROUND(\n  1,5;\n  2)"
}

test "a long line breaks at an operator, but not inside a range, a number or an error" {
  name = "x".repeat(50)
  value = each("A1:B2", "1E+9", "#N/A", "#DIV/0!")
  expect spread_text("{name}!{value}&b") == "{name}!{value}\n&b"
}

test "brackets that don't balance are left as they are" {
  expect spread_text("IF(AND(a,b,c)") == "IF(\n  AND(a, b, c)"
  expect spread_text("F(a)),b") == "F(a)),\nb"
}

test "a formula with an unfinished quote isn't spread" {
  expect spread_text(`IF(F(a), "b, c)`) == `IF(F(a), "b, c)`
}

test "the cursor stays with its token" {
  before = drawn("F(a,  G(b|c))")
  expect picture_of(spread(before, built_in)) == "F(\n  a,\n  G(b|c))"
}

test "spreading and collapsing gives what collapsing alone does" (pieces: List<Piece>) {
  text = joined(pieces)
  expect spacing.collapsed(spread_out(text).cells) == spacing.collapsed(syntax.cells_of(text))
}

test "a formula with no spaces comes back exactly" (pieces: List<Piece>) {
  text = joined(pieces.filter(piece => piece is not :space | :newline))
  expect spacing.collapsed(spread_out(text).cells) == syntax.cells_of(text)
}

test "spreading a second time changes nothing" (pieces: List<Piece>) {
  once = spread_out(joined(pieces))
  expect spread(once, built_in).cells == once.cells
}
