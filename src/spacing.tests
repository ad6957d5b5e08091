import ./helpers { one_line }
import ./syntax { cells_of }

test "collapsing drops the spaces and newlines that mean nothing" {
  expect one_line(cells_of("= IF(\r\n\tA1 > 5 ,\n  B1 , 2 )\n")) == "=IF(A1>5,B1,2)"
}

test "collapsing leaves quoted text as it is" {
  expect one_line(cells_of("F( \"a ,  (\n\" , 'b  c'!A1 , T[ d ] )"))
    == "F(\"a ,  (\n\",'b  c'!A1,T[ d ])"
}

test "collapsing keeps a space that holds two tokens apart" {
  expect one_line(cells_of("SUM(A1:B5\n   B2:C9)")) == "SUM(A1:B5 B2:C9)"
  expect one_line(cells_of("(A1:B5)  (B2:C9)")) == "(A1:B5) (B2:C9)"
  expect one_line(cells_of(`"a"  "b"`)) == `"a" "b"`
  expect one_line(cells_of("a <  = b")) == "a< =b"
}

test "a gap is never put inside a token" {
  cells = cells_of(`AB("x""y"<=1)`)
  spaced = respaced(cells, List.filled(cells.size, Gap.space))
  expect syntax.text_of(spaced) == ` AB( "x""y" <= 1 )`
}
