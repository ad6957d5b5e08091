import ./editor { Editor }
import ./edits
import ./helpers { after, built_in, drawn, outline_of }
import ./keyboard { ctrl_k, ctrl_u, ctrl_z, delete, down, end, left, pasted, right }
import ./screen { after_keys, after_keys_in, kept_remark, order_warning }

test "unwrapping drops the name first, and brackets that group only with a warning" {
  once = after_keys_in("=2*ABS(A1+B1)", "ABS", ctrl_u)
  expect once.picture() == "=2*(|A1+B1)" and once.message().contains(kept_remark)

  twice = after_keys_in("=2*ABS(A1+B1)", "ABS", ctrl_u + ctrl_u)
  expect twice.line() == "=2*A1+B1" and twice.message().contains(order_warning)

  undone = after_keys_in("=2*ABS(A1+B1)", "ABS", ctrl_u + ctrl_u + ctrl_z + ctrl_z)
  expect undone.line() == "=2*ABS(A1+B1)" and undone.message() == ""
}

test "brackets that are kept around two arguments get a hint, until one is deleted" {
  margin = "=IFERROR(B2-C2,0)/B2"
  unwrapped = after_keys_in(margin, "IFERROR", ctrl_u)
  expect unwrapped.line() == "=(B2-C2,0)/B2" and unwrapped.message().contains(kept_remark)
  expect unwrapped.message().contains("(…) has 2 arguments, but takes 1.")

  mended = after_keys_in(margin, "IFERROR", "{ctrl_u}{down}{end}{left}{delete.repeat(3)}")
  expect mended.line() == "=(B2-C2)/B2" and mended.message() == ""
}

test "a long hint doesn't crowd out the warning, even on a narrow screen" {
  keys = right.repeat(4) + ctrl_u
  shown = after_keys("=2*(a+b)+IF(AND(a,b,1,2))", keys, size: (each(80, 40), 24))
  expect shown.message().contains(order_warning)
}

test "brackets that don't group go without a message" {
  (text, name, expected) = each(
    ("=ABS(A1+B1)", "ABS", "=A1+B1"),
    ("=IF(C1>0,ABS(A1-B1),0)", "ABS", "=IF(C1>0,A1-B1,0)"),
    ("=2*SUM(A1:A9)", "SUM", "=2*A1:A9"),
    (`=A1&TRIM("a-b")`, "TRIM", `=A1&"a-b"`),
    ("=2*ABS(SUM(A1+B1))", "ABS", "=2*SUM(A1+B1)"),
  )
  shown = after_keys_in(text, name, ctrl_u)
  expect shown.line() == expected and shown.message() == ""
}

test "an inner pair groups once the call around it has gone" {
  expect after_keys_in("=2*ABS(SUM(A1+B1))", "ABS", ctrl_u + ctrl_u).line() == "=2*(A1+B1)"
}

test "operators aren't ranked, and one on either side is enough" {
  (text, expected) = each(
    ("=1+ABS(A1*B1)", "=1+(A1*B1)"),
    ("=-ABS(A1+B1)", "=-(A1+B1)"),
    ("=ABS(A1-B1)%", "=(A1-B1)%"),
    ("=C1=ABS(A1-B1)", "=C1=(A1-B1)"),
  )
  shown = after_keys_in(text, "ABS", ctrl_u)
  expect shown.line() == expected and shown.message().contains(kept_remark)
}

fn remark_on(picture: Str) -> Remark? {
  edits.after_command(drawn(picture), :unwrap, built_in).remark
}

test "any operator makes brackets group, in any argument, and across spaces and lines" {
  operator = each("+", "-", "*", "/", "^", "&", "=", "<", ">", "%")
  expect after(:unwrap, "a{operator} \nF(|b,c{operator}d)") == "a{operator} \n(|b,c{operator}d)"
  expect after(:unwrap, "G|F(H(b){operator}c) \n{operator}d") == "|(H(b){operator}c) \n{operator}d"
}

test "an array doesn't group, and some signs aren't operators that count" {
  expect remark_on(each(`2*{|1+2}`, `2*F(|{-1})`, "a:F(|b+c):d", "\n=F(|a+b)", "2*F(|T[a-b])"))
    is none
}

test "a bracket that's never closed can group too" {
  expect after(:unwrap, "2*F(|a+b") == "2*(|a+b"
  expect remark_on("2*(|a+b") is some(:brackets_removed)
}

test "Ctrl-K keeps a named call's brackets if they group, and warns if plain ones did" {
  keys = pasted("=IFERROR(B2-C2,0)/B2") + ctrl_k
  once = after_keys("", keys)
  expect once.line() == "=(B2-C2)/B2" and once.message() == "{kept_remark}, as they group."

  twice = after_keys("", keys + ctrl_k)
  expect twice.line() == "=B2-C2/B2" and twice.message().contains(order_warning)
}

test "an operator in an argument that Ctrl-K drops makes the brackets group too" {
  keys = pasted("=2*IF(A1>0,B1,0)") + down + down + ctrl_k
  once = after_keys("", keys)
  expect once.picture() == "=2*(|B1)" and once.message().contains(kept_remark)

  twice = after_keys("", keys + ctrl_k)
  expect twice.picture() == "=2*|B1" and twice.message() == ""
}

// Arithmetic, in which SAME is a function that gives back its argument.
type Term = two | three | plain(Sum) | same(Sum)
type Sum = term(Term) | plus(Term, Sum) | times(Term, Sum)

fn Term.text(self) -> Text {
  match self {
    :two => "2"
    :three => "3"
    :plain(sum) => "({sum.text()})"
    :same(sum) => "SAME({sum.text()})"
  }
}

fn Sum.text(self) -> Text {
  match self {
    :term(term) => term.text()
    :plus(term, rest) => "{term.text()}+{rest.text()}"
    :times(term, rest) => "{term.text()} * {rest.text()}"
  }
}

// Works a Sum's text out as a spreadsheet would, modulo a prime so that it can't overflow.
fn worked_out(text: Str) -> Int {
  if text.find(')') is some(closer) {
    opener = text[..closer].find_last('(') else panic("the brackets don't balance")
    inner = worked_out(text[opener + 1..closer])
    return worked_out("{text[..opener].trim_suffix("SAME")}{inner}{text[closer + 1..]}")
  }

  prime = 1_000_003
  if text.cut('+') is (first, some(rest)) { return (worked_out(first) + worked_out(rest)) % prime }
  if text.cut('*') is (first, some(rest)) { return worked_out(first) * worked_out(rest) % prime }
  text.trim().to_int() else panic("{text} isn't a number")
}

test "unwrapping changes an answer only at plain brackets, and with a warning" (
  sum: Sum,
  place: u16,
) {
  text = "={sum.text()}"
  groups = outline_of(Editor(text).formula).groups
  if groups.is_empty() { return }

  group = groups[place % groups.size]
  shown = after_keys(text, right.repeat(group.opener) + each(ctrl_u, ctrl_k))
  expect worked_out(shown.line()[1..]) == worked_out(text[1..])
    or (not group.is_call() and shown.message().contains(order_warning))
}
