import ./helpers { space_separators }

// Returns the formula with a dot in place of each quoted character.
fn masked(formula: Str) -> Text {
  cells = cells_of(formula)
  kinds = kinds_of(cells)
  text_of(List.filled_by(cells.size, at => if kinds[at] is :quoted {
    :char('.')
  } else {
    cells[at]
  }))
}

test "text, sheet names and column names are quoted" {
  expect masked(`F("a)",1)`) == "F(....,1)"
  expect masked(`F("a"")",1)`) == "F(......,1)"
  expect masked(`F('Q(1'!A1)`) == "F(.....!A1)"
  expect masked(`F(T[a (b)],1)`) == "F(T.......,1)"
  expect masked(`F(T[[a)],[b]],1)`) == "F(T..........,1)"
}

test "one kind of quote mark means nothing inside another" {
  expect masked(`F("it's [",1)`) == "F(........,1)"
  expect masked(`F('6" ['!A1)`) == "F(......!A1)"
  expect masked(`F(T[6"],1)`) == "F(T....,1)"
}

test "an apostrophe escapes a character of a column name" {
  expect masked(`F(T[a'])],1)`) == "F(T......,1)"
  expect masked(`F(T[[a''],[']]],1)`) == "F(T............,1)"
}

test "an unfinished quote is found where it begins" {
  expect unfinished_quote(cells_of(`F("a","b")`)) is none
  expect unfinished_quote(cells_of(`F("a","b)`)) == 6
  expect unfinished_quote(cells_of(`F(T[a)`)) == 3
}

test "a quote can hold a newline, but can't run on to the next line of the layout" {
  expect unfinished_quote(cells_of("\"a\nb\"")) is none
  expect unfinished_quote(cells_of(`1&"a`) + [Cell.line_break(0)] + cells_of(`b"`)) == 2
}

test "text is written out as it was read" (text: Text) { expect text_of(cells_of(text)) == text }

test "outside quotes, Unicode's space separators are blank, as are just tabs and line endings" {
  for code in 0..0x110000 {
    char = Char.of(u32(code)) else continue
    expect (unquoted_kind(:char(char)) is :blank)
      == (space_separators.has(char) or char is '\t' | '\n' | '\r')
  }
}
