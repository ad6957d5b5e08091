// No-break spaces, and the other kinds that Unicode has.
import ./helpers { space_separators, with_spaces }
import ./keyboard { Inputs, ctrl_k, ctrl_u, down, left, pasted, right }
import ./screen { after_keys, after_keys_in, kept_remark, line_after_ctrl_f, order_warning }

test "a no-break space doesn't hide the operator that makes brackets group" {
  text = with_spaces("=IFERROR(B2-C2,0)·/·B2", each("\u{a0}", "\u{202f}", "\u{3000}"))
  shown = after_keys("", pasted(text) + ctrl_k)
  expect shown.line() == "=(B2-C2)/B2" and shown.message().contains(kept_remark)

  plain = after_keys_in(with_spaces("=2·*·(A1+B1)"), "", ctrl_u)
  expect plain.line() == "=2*A1+B1" and plain.message().contains(order_warning)
}

test "a no-break space doesn't hide a misfit" {
  expect line_after_ctrl_f(with_spaces(`=IF(AND(A1>0,·B1>0,·"y"),·"n")`))
    == `=IF(AND(A1>0,B1>0),"y","n")`
  expect line_after_ctrl_f(with_spaces("=IF(AND(A1>0,-·5·%),0)")) == "=IF(AND(A1>0),-5%,0)"
}

test "a no-break space is exported as a plain one if it matters, and as itself in quotes" {
  expect after_keys("", pasted(with_spaces(`=SUM(A1:B5·B1:C9)·&·"a·b"`))).line()
    == with_spaces(`=SUM(A1:B5 B1:C9)&"a·b"`)
  expect after_keys("", with_spaces("=a·{left}\"{right}\"")).line() == with_spaces(`=a"·"`)
}

test "a formula that's indented with no-break spaces can be pasted, loaded or typed" {
  text = with_spaces("=B2*\n····IFERROR(\n········1-C2,\n········1)")
  shown = each(after_keys("", pasted(text)), after_keys(text, ""), after_keys("", text))
  expect shown.line() == "=B2*IFERROR(1-C2,1)"
  expect after_keys("", pasted(text) + down + ctrl_k).line() == "=B2*(1-C2)"
}

// A key's escape sequence has a [ of its own.
fn has_quote_mark(keys: Str) -> Bool { keys.has('"') or keys.has('\'') or keys.has(']') }

test "outside quotes, no kind of space makes a difference to the screen or the export" (
  inputs: Inputs,
  pick: u8,
) {
  space = "{space_separators[pick % space_separators.size]}"
  start = each("", " = IF( AND( a > 1 ,\n  - 5 % ) , 2 * ABS( b + c ) , F( ) d:e  f:g ) ")
  keys = inputs.map(input => input.bytes()).filter(sent => not has_quote_mark(sent)).join("")
  plain = after_keys(start, keys)
  other = after_keys(start.replace(" ", space), keys.replace(" ", space))
  expect other.frame.runs() == plain.frame.runs() and other.frame.cursor == plain.frame.cursor
  expect other.line() == plain.line()
}
