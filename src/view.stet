// What the screen shows, and what each key does.
import extra/term_ui as ui
import extra/tui { Style }
import ./syntax { Cell }

pub fn show(cells: [Cell]) {
  ui.canvas((edit frame) => {
    var row = 0
    for at, kind in syntax.kinds_of(cells) {
      if cells[at] is :line_break(indent) {
        row += 1
        frame.put(0, row, "  ".repeat(indent), Style {})
        continue
      }

      style = Style { color: if kind is :quoted { :green } else { :usual } }
      frame.append(syntax.text_of(cells[at..=at]), style)
    }
  })

  if ui.is_pressed(:char('q'), mods: :ctrl, help: "quit") { ui.quit() }
  ui.key_help()
}
