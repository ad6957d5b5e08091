// Draws the formula, with line numbers, indentation guides, colors and labels.
import extra/tui { Color, Frame, Style }
import ./editor { Editor }
import ./formula { Formula }
import ./highlight { current_group }
import ./hints { Findings, Hint }
import ./labels
import ./motion { columns_per_level }
import ./outline { Outline }
import ./syntax

// A pair of brackets has the same color as the guide beside the lines that it holds.
const level_colors: [Color; 4] = [:cyan, :yellow, :magenta, :blue]

const hint_style = Style { color: :red, bold: true, reverse: true, underline: true }

const columns_before_label = 2

fn level_color(level: Size) -> Color { level_colors[level % level_colors.size] }

fn last_row(formula: Formula) -> Size { motion.row_of(formula, formula.cells.size) }

fn gutter_width(formula: Formula) -> Int { max("{last_row(formula) + 1}".size, 2) + 2 }

// Scrolls no further than it takes to show the cursor in a frame of this size.
pub fn scroll_to_cursor(edit state: Editor, columns: Size, rows: Size) {
  row = motion.row_of(state.formula, state.formula.cursor)
  column = motion.column_of(state.formula, state.formula.cursor)
  width = columns - gutter_width(state.formula)
  lowest_top = max(last_row(state.formula) - rows + 1, 0)
  state.top_row = min(scrolled(state.top_row, rows, row), lowest_top)
  state.left_column = if column < width { 0 } else { scrolled(state.left_column, width, column) }
}

// Leaves some room on each side of the target, so that what's around it can be read.
fn scrolled(first: Int, size: Int, target: Int) -> Int {
  margin = max(size, 0) / 6
  max(min(max(first, target + margin - size + 1), target - margin), 0)
}

// A line that's in view. `row` counts from the top of the frame, and `number` is as it's shown.
data Line { row: Int, number: Int, start: Size, end: Size, indent: Size }

// `origin` is the column where a line begins. Scrolling sideways takes it under the gutter, and
// then off the screen.
data Margins { gutter: Int, origin: Int }

pub fn draw(edit frame: Frame, state: Editor, found: Findings) {
  formula = state.formula
  gutter = gutter_width(formula)
  margins = Margins { gutter, origin: gutter - state.left_column }
  styles = styles_of(formula, found)
  has_labels = state.shows_labels and not formula.has_unfinished_quote()
  for line in lines_in_view(formula, state.top_row, frame.rows) {
    draw_text(edit frame, formula, styles, line, margins)
    if has_labels { draw_label(edit frame, state, found.shape, line, margins) }

    // The gutter comes last, to cover whatever has scrolled under it.
    draw_gutter(edit frame, formula, found.hints, line, margins)
  }

  if formula.cells.is_empty() {
    frame.put(margins.origin, 0, "Paste or type a formula.", Style { dim: true })
  }

  frame.cursor = (
    margins.origin + motion.column_of(formula, formula.cursor),
    motion.row_of(formula, formula.cursor) - state.top_row,
  )
}

fn lines_in_view(formula: Formula, top_row: Int, rows: Size) -> List<Line> {
  var lines = List<Line>(), start: Size = 0, indent: Size = 0
  for row in 0..top_row + rows {
    end = formula.line_end(start)
    if row >= top_row {
      lines.push(Line { row: row - top_row, number: row + 1, start, end, indent })
    }

    some(:line_break(next_indent)) = formula.cells.get(end) else break
    (start, indent) = (end + 1, next_indent)
  }

  lines
}

fn draw_text(edit frame: Frame, formula: Formula, styles: [Style], line: Line, margins: Margins) {
  // This draws nothing. It sets where the appended text begins, as only `put` can.
  frame.put(margins.origin, line.row, "", Style {})
  append_guides(edit frame, line.indent)
  append_cells(edit frame, motion.line_until(formula, line.end), styles[line.start..line.end])
}

// A label is drawn whole or not at all.
fn draw_label(edit frame: Frame, state: Editor, shape: Outline, line: Line, margins: Margins) {
  label = labels.for_line(state.formula.cells, shape, state.known.value, line.start) else return
  column = margins.origin + motion.column_of(state.formula, line.end) + columns_before_label
  fits = margins.gutter <= column <= frame.columns - tui.display_width(label)
  if fits { frame.put(column, line.row, label, Style { dim: true }) }
}

fn draw_gutter(edit frame: Frame, formula: Formula, hints: [Hint], line: Line, margins: Margins) {
  has_cursor = line.start <= formula.cursor <= line.end
  number = "{line.number}".pad_start(margins.gutter - 2)
  frame.put(0, line.row, number, Style { dim: not has_cursor })
  has_hint = hints.any(hint => line.start <= hint.at < line.end)
  frame.append(if has_hint { "! " } else { "  " }, Style { color: :red, bold: true })
}

fn append_guides(edit frame: Frame, indent: Size) {
  guide = "│".pad_end(columns_per_level)
  for level in 0..indent {
    frame.append(guide, Style { color: level_color(level), dim: true })
  }
}

// Cells of one style are written together, so that an accent stays on its letter.
fn append_cells(edit frame: Frame, cells: [syntax.Cell], styles: [Style]) {
  var start: Size = 0
  for run in styles.chunks_by(style => style) {
    frame.append(motion.shown_text(cells[start..start + run.size]), run[0])
    start += run.size
  }
}

fn styles_of(formula: Formula, found: Findings) -> List<Style> {
  shape = found.shape
  var styles =
    shape.kinds.map(kind => Style { color: if kind is :quoted { :green } else { :usual } })
  var levels = List<Size>()
  for group in shape.groups {
    level = if group.parent is some(parent) { levels[parent] + 1 } else { 0 }
    levels.push(level)
    style = Style { color: level_color(level), bold: true }
    styles[group.start..=group.opener].fill(style)
    if group.is_closed { styles[group.end] = style }
  }

  if syntax.unfinished_quote(formula.cells) is some(start) {
    styles[start..].fill(Style {})
    styles[start..formula.line_end(start)].fill(Style { color: :red })
  } else if current_group(formula, shape) is some(group) {
    for edit style in styles[group.start..=group.opener] { style.reverse = true }
    if group.is_closed { styles[group.end].reverse = true }
  }

  for hint in found.hints { styles[hint.at] = hint_style }
  styles
}
