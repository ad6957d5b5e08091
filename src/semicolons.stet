// What a loose semicolon is, for the claim that spreading can't change how commas are read.
import ./syntax { Cell, quoting_at_end }

// The brackets that are open, innermost last, and whether a semicolon has stood outside quotes and
// not directly in braces.
pub spec data Semicolons { open: List<Cell>, has_loose: Bool }

pub spec fn semicolons(cells: [Cell]) -> Semicolons {
  last = cells.last() else return Semicolons { open: [], has_loose: false }
  before = semicolons(cells[..cells.size - 1])
  if quoting_at_end(cells[..cells.size - 1]) is not :outside { return before }
  match last {
    :char('(' | '{') => Semicolons { ..before, open: before.open + [last] }
    :char(')' | '}') if not before.open.is_empty() => Semicolons {
      ..before,
      open: before.open[..before.open.size - 1],
    }
    :char(';') if before.open.last() is not some(:char('{')) => Semicolons {
      ..before,
      has_loose: true,
    }
    else => before
  }
}
