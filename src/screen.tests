// Runs the view with no terminal, and reads back what it shows.
import extra/term_ui as ui
import extra/tui { Style }
import ./editor { Editor }
import ./functions { Functions }
import ./helpers { outline_of, picture_of }
import ./keyboard { ctrl_f, pasted, right }
import ./motion
import ./view

pub data Outcome { state: Editor, frame: tui.Frame }

// Opens the formula, and then types the keys.
pub fn after_keys(text: Str, keys: Str, size: (Int, Int) = (80, 24), list: Str = "") -> Outcome {
  var known = Functions.built_in()
  known.add_list(list)
  var state = Editor(text, known), session = ui.Session.new(size)
  _ = session.render((edit provider) => with ui.View = edit provider { view.show(edit state) })
  session.send_keys(keys)
  frame = session.render((edit provider) => with ui.View = edit provider { view.show(edit state) })
  Outcome { state, frame }
}

// Pastes the formula, puts the cursor just inside the named call's bracket, and types the keys.
pub fn after_keys_in(text: Str, name: Str, keys: Str) -> Outcome {
  formula = Editor(text).formula
  call = outline_of(formula).groups.first_where(group => group.name(formula.cells) == name)
    else panic("the formula has no {name}")
  after_keys("", pasted(text) + right.repeat(call.opener + 1) + keys)
}

pub fn line_after_ctrl_f(text: Str) -> Text { after_keys("", pasted(text) + ctrl_f).line() }

pub fn Outcome.picture(self) -> Text { picture_of(@state.formula) }

// Returns what Ctrl-Q would print.
pub fn Outcome.line(self) -> Text { @state.one_line() }

pub fn Outcome.row(self, number: Size) -> Text { @frame.text().lines()[number].trim_end() }

// Returns the dim text that ends each line of the formula, or "" where there's none.
pub fn Outcome.labels(self) -> List<Text> {
  rows = motion.row_of(@state.formula, @state.formula.cells.size) + 1
  @frame.runs()[..rows].map(runs => match runs.last_where(run => not run.text.is_blank()) {
    some(run) if run.style == Style { dim: true } and run.text.trim().to_int() is none =>
      copy run.text.trim()
    else => copy ""
  })
}

// These two read a screen of 24 rows.
pub fn Outcome.status_line(self) -> Text { @row(19) }

pub fn Outcome.message(self) -> Text { "{@row(20)} {@row(21)}".trim() }

// Parts of the two messages about brackets that group.
pub const kept_remark = "The brackets were kept"
pub const order_warning = "order of working may have changed"
