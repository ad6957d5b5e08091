// What the screen shows, and what each key does.
import extra/term_ui as ui
import extra/tui { Key, Mods, Style }
import ./editor { Editor }
import ./edits { Command }
import ./highlight { current_group }
import ./hints { Hint }
import ./labels
import ./motion { Motion }
import ./outline { Group, Outline }
import ./paint
import ./typing { Typing }

table motion_for(key: Key, mods: Mods, page_rows: Int) -> Motion? {
  :left      | _     | _ => :left
  :right     | _     | _ => :right
  :up        | _     | _ => :rows(-1)
  :down      | _     | _ => :rows(1)
  :page_up   | _     | _ => :rows(-page_rows)
  :page_down | _     | _ => :rows(page_rows)
  :home      | :ctrl | _ => :top
  :end       | :ctrl | _ => :bottom
  :home      | _     | _ => :line_start
  :end       | _     | _ => :line_end
  _          | _     | _ => none
}

table command_for(key: Key, mods: Mods) -> Command? {
  :tab       | :plain => :indent
  :tab       | :shift => :outdent
  :char('p') | :ctrl  => :pull
  :char('o') | :ctrl  => :push
  :char('u') | :ctrl  => :unwrap
  :char('k') | :ctrl  => :keep
  :char('r') | :ctrl  => :spread
  _          | _      => none
}

table typing_for(key: Key, mods: Mods) -> Typing? {
  :char(char) | :plain => :char(char)
  :enter      | _      => :enter
  :char('j')  | :ctrl  => :enter  // a line feed, in a paste that isn't marked
  :backspace  | _      => :backspace
  :char('h')  | :ctrl  => :backspace  // as some terminals send it
  :delete     | _      => :delete
  _           | _      => none
}

const key_help: List<List<(Str, Str)>> = [
  [
    ("Tab", "indent"),
    ("Shift-Tab", "outdent"),
    ("^P", "pull"),
    ("^O", "push"),
    ("^U", "unwrap"),
    ("^K", "keep"),
    ("^R", "spread"),
  ],
  [
    ("^N", "next hint"),
    ("^F", "fix"),
    ("^L", "labels"),
    ("^Z", "undo"),
    ("^Y", "redo"),
    ("^X", "clear"),
    ("^E", "copy"),
    ("^Q", "quit"),
  ],
]

fn help_runs(entry: (Str, Str)) -> List<tui.Run> {
  (key, meaning) = entry
  [
    tui.Run { text: key, style: Style { bold: true } },
    tui.Run { text: " {meaning}  ", style: Style { dim: true } },
  ]
}

// This runs again after every key, so only a handler may change the formula.
pub fn show(edit state: Editor) {
  ui.intercept_keys(event => handle(edit state, event))

  found = state.findings()
  ui.with_size((columns, rows) => {
    state.page_rows = rows
    paint.scroll_to_cursor(edit state, columns, rows)
    ui.canvas((edit frame) => paint.draw(edit frame, state, found))
  })

  ui.label(status_line(state, found.shape), style: Style { reverse: true })
  ui.column(height: :fixed(2), () => message(state, found.hints))
  for line in key_help { ui.styled_text(line.flat_map(help_runs), wraps: false) }
}

// Describes the call that the commands would act on.
fn status_line(state: Editor, shape: Outline) -> Text {
  formula = state.formula
  if formula.has_unfinished_quote() { return " Paused until the quote is finished" }
  group = current_group(formula, shape) else return " "

  count = group.argument_count()
  place = if formula.cursor > group.opener and count > 0 {
    "argument {group.argument_index(formula.cursor) + 1} of {count}"
  } else {
    count.with_noun("argument", "arguments")
  }

  arity = state.known.arity_of(group.name(formula.cells))
  takes = if arity is some(known) { " (takes {known.description()})" } else { "" }
  " {group.display_name(formula.cells)}: {place}{takes}{cursor_argument(state, shape, group) else ""}"
}

// On the current call's name, the cursor is in an argument of the call around that.
fn cursor_argument(state: Editor, shape: Outline, current: Group) -> Text? {
  formula = state.formula
  call = try shape.group_around(formula.cursor)
  name = try labels.name_at(formula.cells, state.known.value, call, formula.cursor)
  if call.opener == current.opener { " - {name}" } else { " - {call.name(formula.cells)}'s {name}" }
}

fn message(state: Editor, found: [Hint]) {
  if not state.notice.is_empty() {
    return ui.text(state.notice, style: Style { color: :yellow })
  }

  // A remark leaves the hint in view, since an unwrap may have left too many arguments.
  if state.remark is some(remark) { ui.text(remark.message, style: Style { color: :yellow }) }

  index = hints.shown_index(found, state.formula, state.visited_hint)
  hint = found.get(index) else return
  line = motion.row_of(state.formula, hint.at) + 1
  others = if found.size > 1 { " (hint {index + 1} of {found.size})" } else { "" }
  ui.text("Line {line}: {hint.message}{others}", style: Style { color: :red })
}

// Returns false for an event that means nothing here.
fn handle(edit state: Editor, event: tui.Event) -> Bool {
  if event is :key(_, _) | :paste(_) { (state.notice, state.remark) = ("", none) }
  match event {
    :paste(text) => state.paste(text)
    :key(:char('n'), :ctrl) => state.go_to_next_hint()
    :key(:char('f'), :ctrl) => state.fix()
    :key(:char('l'), :ctrl) => toggle_labels(edit state)
    :key(:char('z'), :ctrl) => state.undo()
    :key(:char('y'), :ctrl) => state.redo()
    :key(:char('x'), :ctrl) => state.clear()
    :key(:char('e'), :ctrl) => state.copy_one_line()
    :key(:char('q'), :ctrl) => quit_if_exportable(edit state)
    :key(key, mods) if motion_for(key, mods, state.page_rows) is some(step) => state.move(step)
    :key(key, mods) if command_for(key, mods) is some(command) => state.run(command)
    :key(key, mods) if typing_for(key, mods) is some(typed) => state.press(typed)
    else => return false
  }

  true
}

fn toggle_labels(edit state: Editor) {
  state.shows_labels = not state.shows_labels
  ui.repaint()  // Ctrl-L is also the usual way to mend a garbled screen.
}

fn quit_if_exportable(edit state: Editor) {
  _ = state.one_line() catch refusal {
    state.notice = refusal.message
    return
  }

  ui.quit()
}
