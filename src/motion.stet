// Where things are on the screen, and where the cursor keys go.
import extra/tui
import ./formula { Formula }
import ./syntax { Cell }

pub const columns_per_level = 2

// `rows` goes down by that many, or up if it's negative.
pub type Motion = left | right | rows(Int) | line_start | line_end | top | bottom

// Returns the line that has this position, as far as that, with the spaces that are drawn.
pub fn line_until(formula: Formula, position: Size) -> List<Cell> {
  syntax.with_plain_spaces(formula.cells[formula.line_start(position)..position])
}

// Returns how some cells of such a line are shown.
pub fn shown_text(cells: [Cell]) -> Text {
  syntax.text_of(cells).replace("\n", "↵").replace("\r", "↵").replace("\t", "→")
}

pub fn row_of(formula: Formula, position: Size) -> Size {
  formula.cells[..position].count(cell => cell is :line_break(_))
}

pub fn column_of(formula: Formula, position: Size) -> Int {
  before = shown_text(line_until(formula, position))
  formula.indent_at(position) * columns_per_level + tui.display_width(before)
}

// Going up or down lands as near to `goal_column` as the line allows.
pub fn destination(formula: Formula, motion: Motion, goal_column: Int) -> Size {
  cursor = formula.cursor
  match motion {
    :left => max(cursor - 1, 0)
    :right => min(cursor + 1, formula.cells.size)
    :rows(count) => position_near(formula, start_of_row_below(formula, count), goal_column)
    :line_start => formula.line_start(cursor)
    :line_end => formula.line_end(cursor)
    :top => 0
    :bottom => formula.cells.size
  }
}

fn start_of_row_below(formula: Formula, count: Int) -> Size {
  var start = formula.line_start(formula.cursor)
  for _ in 0..count.abs() {
    end = formula.line_end(start)
    if count < 0 and start > 0 { start = formula.line_start(start - 1) }
    if count > 0 and end < formula.cells.size { start = end + 1 }
  }

  start
}

fn position_near(formula: Formula, line_start: Size, goal_column: Int) -> Size {
  line_end = formula.line_end(line_start)
  var column = column_of(formula, line_start)
  for offset, cell in line_until(formula, line_end) {
    column += tui.display_width(shown_text([cell]))
    if column > goal_column { return line_start + offset }
  }

  line_end
}
