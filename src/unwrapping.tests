// Ctrl-U. keeping.tests has Ctrl-K, and grouping.tests has what both do with brackets that group.
import ./helpers { after }
import ./keyboard { ctrl_u }
import ./screen { after_keys_in }

test "unwrapping leaves the arguments" {
  expect after(:unwrap, "F(\n  |G(\n    a,\n    H(\n      b)),\n  c)")
    == "F(\n  |a,\n  H(\n    b),\n  c)"
  expect after(:unwrap, "A1:INDEX(b|)") == "A1:b|"
  expect after(:unwrap, "2*(a|+b)") == "2*a|+b"
  expect after(:unwrap, "F(a,NO|W())") == "F(a,|)"
  expect after(:unwrap, "|F(a") == "|a"
}

test "unwrapping takes only a name, and no value that stands in front of the bracket" {
  expect after(:unwrap, "IF(A1,B1,SUM(|C1;C2))") == "IF(A1,B1,| C1;C2)"
  expect after(:unwrap, "=2(|A1+B1)") == "=2| A1+B1"
  expect after(:unwrap, "=1E5(|A1)") == "=1E5| A1"
  expect after(:unwrap, "=A1×(|B1)") == "=A1×| B1"
}

test "a name that's joined to any kind of quote is refused, but not one that's a space away" {
  quote = each(`"a"`, "'b c'", "[1]", "T[c]")
  expect after(:unwrap, quote + each("!F(|a)", "S!F(|)", "|F(a")) fails :quoted_name
  expect after(:unwrap, "{quote} F(|a)") == "{quote} |a"
}

test "unwrapping doesn't run two quotes together" {
  expect after(:unwrap, `"a"(|"b")"c"`) == `"a"| "b" "c"`
}

test "two comparisons don't become one when the bracket between them goes" {
  expect after(:unwrap, "=A1<|TODAY()=TRUE") == "=A1<| =TRUE"
  expect after(:pull, "F(|a<)>b") == "F(|a< >b)"
}

test "operators that can't be read as one get no space" {
  expect after(:unwrap, "=A1*(|-B1)") == "=A1*|-B1"
}

test "a call whose name is joined to quoted text isn't unwrapped, even if its brackets group" {
  text = each("='My Tools.xlam'!MARGIN(A1)", "=2*[1]!MARGIN(A1+B1)", "=[1]!MARGIN(A1+B1)*2")
  shown = after_keys_in(text, "!MARGIN", ctrl_u)
  expect shown.line() == text and shown.message().contains("can't be unwrapped")
}

test "a name with no quotes goes whole, and a quote elsewhere doesn't matter" {
  expect after_keys_in("=Tools.xlam!MARGIN(A1)", "Tools.xlam!MARGIN", ctrl_u).line() == "=A1"
  expect after_keys_in("='Q1'!A1+ABS(B1)", "ABS", ctrl_u).line() == "='Q1'!A1+B1"
}
