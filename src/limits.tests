// What README.md says that the editor gets wrong.
import ./helpers { drawn, hints_in }
import ./keyboard { ctrl_end, ctrl_f, ctrl_k, ctrl_u, down, left, pasted }
import ./screen { after_keys }

test "the gaps that README.md gives are as it says" {
  (text, keys, expected) = each(
    ("=IF(AND(A1>0,B1>0,C1*2,0))", ctrl_f, "=IF(AND(A1>0,B1>0,C1*2),0)"),
    ("=ABS(A1*1,19)", ctrl_k, "=A1*1"),
    ("=SUM(A:N (2:2))", "{ctrl_end}{left}{left}{ctrl_u}", "=SUM(A:2:2)"),
    ("=IF(A1>0,ROUND(B1*C1,2,0)", down + down + ctrl_k, "=IF(A1>0,B1*C1"),
    ("=IF(A1>0,B1+C1)*2,0)", "{down}{down}ABS(D1)+", "=IF(A1>0,ABS(D1)+B1+C1*2,0)"),
    ("=IFERROR(A1,B1).Price", ctrl_k, "=A1 .Price"),
    ("A1:.INDEX(A:A,9)", ctrl_end + left + ctrl_k, "A1:.INDEX 9"),
    ("=IF(A1>0,\n\"y\"\n\"n\")", "", `=IF(A1>0,"y" "n")`),
  )
  expect after_keys("", pasted(text) + keys).line() == expected
}

test "the guesses miss and mistake what README.md says they do" {
  for missed in [
    "IF(AND(A1>0,SUM(B:B)),0)",
    "INT(A1>0)",
    "SUM(A1,B1*2)",
    `IF(AND(A1>0),B1>0,"y")`,
  ] {
    expect hints_in(drawn(missed)).is_empty()
  }

  for mistaken in ["MAX(A1>0,B1)", "IF(1,A1,B1)", `IF(OR(C2="A","B"),1)`] {
    expect hints_in(drawn(mistaken)).size == 1
  }
}
