// What it is for brackets to balance, for the claims that commands keep them so.
import ./levels { is_whole, kinds_agree, level, stays_inside }
import ./syntax { Cell, Kind, is_outside_quotes }

// The closers that are still owed, innermost last, and whether any has come that wasn't.
pub spec data Nesting { owed: List<Cell>, is_broken: Bool }

pub spec fn is_bracket(cell: Cell) -> Bool { cell is :char('(' | ')' | '{' | '}') }

// Those in quotes are counted too.
pub spec fn bracket_count(cells: [Cell]) -> Int { cells.count(cell => is_bracket(cell)) }

pub spec fn Nesting.after(self, cell: Cell) -> Nesting {
  match cell {
    :char('(') => Nesting { ..self, owed: @owed + [Cell.char(')')] }
    :char('{') => Nesting { ..self, owed: @owed + [Cell.char('}')] }
    :char(')' | '}') if @owed.last() == cell => Nesting { ..self, owed: @owed[..@owed.size - 1] }
    :char(')' | '}') => Nesting { ..self, is_broken: true }
    else => self
  }
}

pub spec fn Nesting.after_all(self, cells: [Cell]) -> Nesting {
  last = cells.last() else return self
  @after_all(cells[..cells.size - 1]).after(last)
}

pub spec fn Nesting.is_settled(self) -> Bool { @owed.is_empty() and not @is_broken }

pub spec fn is_bracket_at(cells: [Cell], at: Int) -> Bool {
  at < cells.size and is_outside_quotes(cells, at) and is_bracket(cells[at])
}

pub spec fn nesting(cells: [Cell]) -> Nesting {
  last = cells.last() else return Nesting { owed: [], is_broken: false }
  before = nesting(cells[..cells.size - 1])
  if is_bracket_at(cells, cells.size - 1) { before.after(last) } else { before }
}

// Outside quotes, each opener has a closer of its own kind, and each closer has an opener.
pub spec fn is_balanced(cells: [Cell]) -> Bool { nesting(cells).is_settled() }

// Where the brackets balance, a position's level is the number of closers that are owed there.
pub proof fn levels_count_owed(cells: [Cell], kinds: [Kind]) {
  require kinds_agree(kinds, cells), is_balanced(cells)
  claim is_whole(kinds, 0, kinds.size)
  claim every at in 0..=cells.size {
    not nesting(cells[..at]).is_broken and nesting(cells[..at]).owed.size == level(kinds, at)
  }

  prove every at in 0..=cells.size {
    not nesting(cells[..at]).is_broken and nesting(cells[..at]).owed.size == level(kinds, at)
  } by {
    unbroken_before(cells, at)
  }
}

proof fn unbroken_before(cells: [Cell], at: Int) {
  require 0 <= at <= cells.size, not nesting(cells).is_broken
  decreases cells.size - at
  claim not nesting(cells[..at]).is_broken

  if at < cells.size { unbroken_before(cells, at + 1) }
}

// What's owed at the start of a stretch stays owed, beneath what the stretch itself opens.
pub proof fn stays_owed(cells: [Cell], kinds: [Kind], start: Int, end: Int) {
  require kinds_agree(kinds, cells), is_balanced(cells), stays_inside(kinds, start, end)
  decreases end
  claim nesting(cells[..start]).owed.is_prefix_of(nesting(cells[..end]).owed)

  levels_count_owed(cells, kinds)
  if end > start { stays_owed(cells, kinds, start, end - 1) }
}
