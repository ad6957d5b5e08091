import extra/term_ui as ui
import ./helpers { after }
import ./keyboard { down }
import ./screen { after_keys }

test "the current call is the one that the cursor is on, or else in" {
  expect after(:unwrap, "|=F(G(a))") == "|=G(a)"
  expect after(:unwrap, "F(G|(a))") == "F(|a)"
  expect after(:unwrap, "F(G(a)|)") == "G(a)|"
  expect after(each(:pull, :push, :unwrap), "F(a)+|b") fails :outside_brackets
}

test "the call that the commands would act on is highlighted" {
  expect ui.highlighted_text(after_keys("F(SUM(a),b)", down).frame).lines()[0] == "SUM()"
}
