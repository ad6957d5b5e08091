// What a user's values are, for the claims that commands keep them.
import ./syntax { Cell, is_white_space, quoting_at_end }

pub spec fn is_punctuation(cell: Cell) -> Bool {
  is_white_space(cell) or cell is :line_break(_) | :char('(' | ')' | '{' | '}' | ',' | ';')
}

pub spec fn is_value_at(cells: [Cell], at: Int) -> Bool {
  cells.get(at) is some(:char(_))
    and (quoting_at_end(cells[..at]) is not :outside or not is_punctuation(cells[at]))
}

// All that's quoted, and all else but spacing, brackets, commas and semicolons, in order.
pub spec fn values(cells: [Cell]) -> List<Cell> {
  last = cells.last() else return []
  before = values(cells[..cells.size - 1])
  if is_value_at(cells, cells.size - 1) { before + [last] } else { before }
}
