import ./helpers { drawn, outline_of }

// Returns the name and the number of arguments of each group.
fn calls(formula: Str) -> Text {
  outline_of(drawn(formula)).groups
    .map(group => "{group.name(drawn(formula).cells)}/{group.argument_count()}")
    .join(" ")
}

test "each call has its own arguments" {
  expect calls("=IF(AND(a,b),(1+2)*3,TODAY( ))") == "IF/3 AND/2 /1 TODAY/0"
  expect calls("A1:INDEX(B:B,2)") == "INDEX/2"
}

test "a name can have digits, dots, accents and a prefix, but isn't a number" {
  name = each("LOG10", "_xlfn.T.TEST", "ZÄHLEN", "ZA\u{308}HLEN", "СУММ", "@SUM", "Book.xlam!F")
  expect calls("=1+{name}(a)") == "{name}/1"
  expect calls(each("2(a)", ".5(a)", "$A$1(a)", "a×(b)")) == "/1"
  expect calls("F(a,\u{a0}G(b))") == "F/2 G/1"
}

test "an empty argument counts" {
  expect calls("IF(a,,)") == "IF/3"
  expect calls("F(,)") == "F/2"
}

test "brackets and commas in quotes and arrays aren't a call's" {
  expect calls(`IF("a,(",'b,)'!A1,T[c,(])`) == "IF/3"
  expect calls(`SUM({1,2;3,4},5)`) == "SUM/2 /4"
}

test "where semicolons divide the arguments, a comma is a decimal point" {
  expect calls("ROUND(ABS(1,5);2)") == "ROUND/2 ABS/1"
  expect calls(`F(";",2)`) == "F/2"
}

test "brackets that don't balance are found" {
  expect outline_of(drawn(`F(G(")"),{1})`)).is_balanced()
  expect not outline_of(drawn(each("F(G(a)", "F(a))", ")(", "F(a}"))).is_balanced()
  expect outline_of(drawn("F(a),b)")).stray_closers == [6]
  expect outline_of(drawn("F(a),b)")).loose_separators == [4]
  expect outline_of(drawn("F(G(a)")).groups.map(group => group.is_closed) == [false, true]
}

test "a position is in the innermost group around it" {
  outline = outline_of(drawn("F(G(a),b)"))
  openers = List.filled_by(10, position => outline.group_around(position)?.opener else -1)
  expect openers == [-1, -1, 1, 1, 3, 3, 1, 1, 1, -1]
}
