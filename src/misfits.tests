import ./edits
import ./formula { Formula }
import ./helpers { built_in, drawn, outline_of, picture_of }

fn misfits_in(formula: Formula) -> List<Misfit> {
  misfits(Survey(formula.cells, outline_of(formula), built_in))
}

fn oddity_in(text: Str) -> Oddity? { misfits_in(drawn(text)).first()?.oddity }

test "a condition is a misfit if it's just one text or one number" {
  expect oddity_in("NOT({each(`"y"`, `""`, ` "a""b(," `, `""""`)})") is some(:text)
  expect oddity_in("NOT({each("0", "-1", "+1.5", ".5", "5.", "-12.5%", " -\n5 % ")})")
    is some(:number)
  expect oddity_in("AND(a;-0,5%)") is some(:number)
}

test "anything else may be a condition" {
  argument = each(
    "",
    " ",
    "A1",
    "TRUE",
    "F(1)",
    "(1)",
    `{1}`,
    "1+1",
    "1 2",
    "1:1",
    "--1",
    "+-1",
    "-",
    ".",
    "%",
    "1%%",
    "1.2.3",
    "1E5",
    `"a"&"b"`,
    `"a" "b"`,
    `"a"="b"`,
    `-"a"`,
    `"a"'b'"c"`,
    "'a'",
    "[a]",
  )
  expect oddity_in("AND(a,{argument})") is none
}

test "a comparison is a misfit only if it stands directly in a marked argument" {
  expect oddity_in("SUM(F(a=b){each("=", "<", ">", "<>", ">=")}c=d)") is some(:comparison(10))
  expect oddity_in("SUM({each("(a>b)", `{a>b}`, `">"`, "'a>b'!C1", "T[a>b]", "a+b")})") is none
  expect oddity_in(each("SUMPRODUCT(a>b)", "ABS(a,b>c)", "SUM(F(a>b")) is none
}

// Returns the formula after its first misfit's fix, if that has one.
fn after_first_fix(text: Str) -> Text? {
  formula = drawn(text)
  picture_of(edits.after_fix(formula, try misfits_in(formula)[0].fix, built_in))
}

test "a fix closes the call after the last value that it keeps" {
  expect after_first_fix("IF(\n  AND(a ,\n    1),\n  2)") == "IF(\n  AND(a|) ,\n  1,\n  2)"
  expect after_first_fix("LEN(a\n  <>0)") == "LEN(a|)\n<>0"
}

test "an array or an unknown function has room for any arguments" {
  expect after_first_fix("F(AND(a,1,2,3))") == "F(AND(a|),1,2,3)"
  expect after_first_fix(`{SUM(a>1,b)}`) == `{SUM(a|)>1,b}`
}

test "only the greatest count of what's around the call matters" {
  expect after_first_fix("REPLACE(AND(a,1))") == "REPLACE(AND(a|),1)"
  expect after_first_fix("IFS(AND(a,1),b)") == "IFS(AND(a|),1,b)"
  expect after_first_fix(
    each("AND(a,1)", "(AND(a,1))", "IF(AND(a,1),b,c)", "N(LEN(a>0),b)", "LEN(a>0),b")
  ) is none
}

test "there's no fix if the call has no round closer, or would lose its count or its first argument" {
  expect after_first_fix(
    each("LEN(a>0", "F(MOD(a>0,b))", "F(IFS(a,b,1,c", "F(COUNTIFS(a,b,c>0,d))")
  ) is none
  expect after_first_fix(each(`{1,LEN(a>0}`, `F(AND(a,1})`)) is none
  expect after_first_fix(each("F(AND(1,a))", "F(AND( ,1))", "F(LEN( >0))")) is none
}
