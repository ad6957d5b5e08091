// The formula that's being edited. Its indentation is always worked out from its brackets, so the
// two can't disagree.
import ./spacing { reading, tokens }
import ./syntax { Cell, quoted_text, quoting_at_end }

// How many brackets are open after these cells. A closer with nothing to close is ignored.
pub spec fn depth_at_end(cells: [Cell]) -> Int {
  last = cells.last() else return 0
  before = cells[..cells.size - 1]
  if quoting_at_end(before) is not :outside { return depth_at_end(before) }
  match last {
    :char('(') | :char('{') => depth_at_end(before) + 1
    :char(')') | :char('}') => max(depth_at_end(before) - 1, 0)
    else => depth_at_end(before)
  }
}

pub spec fn indentation_agrees(cells: [Cell]) -> Bool {
  every at in 0..cells.size {
    if cells[at] is :line_break(indent) { indent == depth_at_end(cells[..at]) }
  }
}

// The cursor is the gap before the cell with that index.
pub type Formula { pub readonly cells: List<Cell>, pub readonly cursor: Size }
  where cursor <= cells.size
  claim if quoting_at_end(@cells) is :outside { indentation_agrees(@cells) }

// While a quote is unfinished there's no telling which brackets count, so the lines stay where they
// were.
pub fn Formula.new(take cells: List<Cell>, cursor: Size) -> Formula {
  require cursor <= cells.size
  claim tokens(result.cells) == tokens(cells) and quoted_text(result.cells) == quoted_text(cells)
  claim quoting_at_end(result.cells) == quoting_at_end(cells)
  claim if quoting_at_end(cells) is not :outside { result.cells == cells }

  is_finished = syntax.open_quote(cells) is :outside
  Formula { cells: if is_finished { indented(cells) } else { cells }, cursor }
}

fn indented(cells: [Cell]) -> List<Cell> {
  claim result.size == cells.size and indentation_agrees(result)
  claim quoting_at_end(result) == quoting_at_end(cells) and tokens(result) == tokens(cells)
  claim quoted_text(result) == quoted_text(cells)

  var out = List<Cell>(), quoting = syntax.Quoting.outside, depth: Size = 0
  for at, cell in cells {
    invariant out.size == at and indentation_agrees(out) and depth == depth_at_end(out)
    invariant quoting == quoting_at_end(cells[..at]) and quoting == quoting_at_end(out)
    invariant reading(out) == reading(cells[..at]) and quoted_text(out) == quoted_text(cells[..at])

    out.push(if cell is :line_break(_) { :line_break(depth) } else { cell })
    kind = quoting.kind_of(cell)
    if kind is :opener { depth += 1 }
    if kind is :closer and depth > 0 { depth -= 1 }
    quoting = quoting.after(cell)
  }

  out
}

pub fn Formula.move_cursor(edit self, position: Size) {
  require position <= @cells.size

  @cursor = position
}

pub fn Formula.has_unfinished_quote(self) -> Bool { syntax.open_quote(@cells) is not :outside }

// Returns the position just after the indentation of the line that has this position.
pub fn Formula.line_start(self, position: Size) -> Size {
  if @cells[..position].find_last_where(is_line_break) is some(at) { at + 1 } else { 0 }
}

pub fn Formula.line_end(self, position: Size) -> Size {
  if @cells[position..].find_where(is_line_break) is some(at) { position + at } else { @cells.size }
}

pub fn Formula.indent_at(self, position: Size) -> Size {
  if @cells[..position].last_where(is_line_break) is some(:line_break(indent)) { indent } else { 0 }
}

fn is_line_break(cell: Cell) -> Bool { cell is :line_break(_) }
