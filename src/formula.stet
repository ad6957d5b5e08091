// The formula that's being edited. Its indentation is always worked out from its brackets, so the
// two can't disagree.
import ./balance { bracket_count, nesting }
import ./semicolons { semicolons }
import ./spacing { reading, reads_the_same, tokens }
import ./syntax { Cell, is_white_space, quoted_text, quoting_at_end }
import ./values { values }

// How many brackets are open after these cells. A closer with nothing to close is ignored.
pub spec fn depth_at_end(cells: [Cell]) -> Int {
  last = cells.last() else return 0
  before = cells[..cells.size - 1]
  if quoting_at_end(before) is not :outside { return depth_at_end(before) }
  match last {
    :char('(') | :char('{') => depth_at_end(before) + 1
    :char(')') | :char('}') => max(depth_at_end(before) - 1, 0)
    else => depth_at_end(before)
  }
}

// Each line is indented by the brackets that are open at its start, and by no spaces of its own.
// That goes for the first line too, where none is open.
pub spec fn indentation_agrees(cells: [Cell]) -> Bool {
  not is_blank_at(cells, 0) and every at in 0..cells.size {
    if cells[at] is :line_break(indent) {
      indent == depth_at_end(cells[..at]) and not is_blank_at(cells, at + 1)
    }
  }
}

pub spec fn is_blank_at(cells: [Cell], at: Int) -> Bool {
  cells.get(at) is some(cell) and is_white_space(cell)
}

pub type Formula {
  pub readonly cells: List<Cell>,
  pub readonly cursor: Size,               // the gap before the cell with that index
  pub readonly remembers_semicolon: Bool,  // as commas.stet explains
} where cursor <= cells.size
  claim if @cells.is_empty() { not @remembers_semicolon }
  claim if quoting_at_end(@cells) is :outside { indentation_agrees(@cells) }

// Begins a formula that has no past. An edit has to use `with_cells`, so that it can't forget a
// semicolon, and package.stet sees to that.
pub fn Formula.new(take cells: List<Cell>, cursor: Size) -> Formula {
  require cursor <= cells.size
  claim not result.remembers_semicolon

  Formula { cells: [], cursor: 0, remembers_semicolon: false }.with_cells(cells, cursor)
}

// Returns this formula's next version, indented by its brackets. While a quote is unfinished
// there's no telling which brackets count, so the lines stay where they were.
pub fn Formula.with_cells(self, take cells: List<Cell>, cursor: Size) -> Formula {
  require cursor <= cells.size
  claim result.remembers_as(self)
  claim reads_the_same(result.cells, cells)
  claim bracket_count(result.cells) == bracket_count(cells)
  claim semicolons(result.cells) == semicolons(cells)
  claim if quoting_at_end(cells) is not :outside { result.cells == cells }
  claim if cursor < cells.size and not is_blank_at(cells, cursor) {
    result.cursor < result.cells.size
  }

  if syntax.open_quote(cells) is not :outside {
    return Formula { cells, cursor, remembers_semicolon: @remembers_semicolon }
  }

  var out = List<Cell>(), new_cursor: Size = 0, quoting = syntax.Quoting.outside, depth: Size = 0
  for at, cell in cells {
    invariant depth == depth_at_end(out) and new_cursor <= out.size
    invariant quoting == quoting_at_end(cells[..at]) and quoting == quoting_at_end(out)
    invariant quoting is :cut_off or indentation_agrees(out)
    invariant tokens(out) == tokens(cells[..at]) and reading(out).last == reading(cells[..at]).last
    invariant out.is_empty() or reading(out).has_space == reading(cells[..at]).has_space
    invariant quoted_text(out) == quoted_text(cells[..at]) and values(out) == values(cells[..at])
    invariant if cursor < at and not is_blank_at(cells, cursor) { new_cursor < out.size }
    invariant nesting(out) == nesting(cells[..at]) and semicolons(out) == semicolons(cells[..at])
    invariant bracket_count(out) == bracket_count(cells[..at])

    kind = quoting.kind_of(cell)
    is_leading_blank = kind is :blank and out.last() is none | some(:line_break(_))
    if not is_leading_blank {
      out.push(if cell is :line_break(_) { :line_break(depth) } else { cell })
    }

    if at < cursor { new_cursor = out.size }

    if kind is :opener { depth += 1 }
    if kind is :closer and depth > 0 { depth -= 1 }
    quoting = quoting.after(cell)
  }

  Formula {
    remembers_semicolon: @remembers_semicolon and not out.is_empty(),
    cells: out,
    cursor: new_cursor,
  }
}

// Returns whether this remembers a semicolon just if the earlier one did, unless it's now empty.
pub spec fn Formula.remembers_as(self, earlier: Formula) -> Bool {
  @remembers_semicolon == (earlier.remembers_semicolon and not @cells.is_empty())
}

pub fn Formula.remember_semicolon(edit self) { @remembers_semicolon = not @cells.is_empty() }

// Returns the formula with these cells in front of the cursor.
pub fn Formula.with_inserted(self, added: [Cell]) -> Formula {
  @with_cells(@cells[..@cursor] + added + @cells[@cursor..], @cursor + added.size)
}

// Returns the formula with one cell left out, and the cursor in its place.
pub fn Formula.without(self, at: Size) -> Formula {
  require at < @cells.size

  @with_cells(@cells[..at] + @cells[at + 1..], at)
}

pub fn Formula.move_cursor(edit self, position: Size) {
  require position <= @cells.size

  @cursor = position
}

pub fn Formula.has_unfinished_quote(self) -> Bool { syntax.open_quote(@cells) is not :outside }

// An unfinished quote hides which spaces are quoted, so none is made plain then.
pub fn Formula.plain_cells(self) -> List<Cell> {
  claim syntax.differs_only_by_plain_spaces(result, @cells)
  claim if quoting_at_end(@cells) is not :outside { result == @cells }

  if @has_unfinished_quote() { @cells } else { syntax.with_plain_spaces(@cells) }
}

pub fn Formula.is_in_quote(self) -> Bool { syntax.open_quote(@cells[..@cursor]) is not :outside }

pub fn Formula.is_at_line_start(self) -> Bool { @cursor == 0 or is_line_break(@cells[@cursor - 1]) }

// Returns the position just after the indentation of the line that has this position.
pub fn Formula.line_start(self, position: Size) -> Size {
  require position <= @cells.size
  claim result <= position
  claim if quoting_at_end(@cells) is :outside { syntax.is_outside_quotes(@cells, result) }

  prove every at in 0..@cells.size {
    if quoting_at_end(@cells) is :outside and @cells[at] is :line_break(_) {
      syntax.is_outside_quotes(@cells, at)
    }
  } by {
    if quoting_at_end(@cells[..at]) is not :outside { syntax.no_quote_spans_lines(@cells, at) }
  }

  if @cells[..position].find_last_where(is_line_break) is some(at) { at + 1 } else { 0 }
}

pub fn Formula.line_end(self, position: Size) -> Size {
  if @cells[position..].find_where(is_line_break) is some(at) { position + at } else { @cells.size }
}

pub fn Formula.indent_at(self, position: Size) -> Size {
  require position <= @cells.size

  if @cells[..position].last_where(is_line_break) is some(:line_break(indent)) { indent } else { 0 }
}

fn is_line_break(cell: Cell) -> Bool { cell is :line_break(_) }
