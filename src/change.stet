// Every bracket that the editor itself moves, adds or removes goes through `applied`, which is what
// keeps quoted text out of reach.
import ./formula { Formula }
import ./syntax { Cell, quoted_text, quoting_at_end }

// All the positions are in the formula as it was before the change.
pub data Change {
  removed: Set<Size> = Set(),
  added: Map<Size, List<Cell>> = Map(),
  cursor: Size,  // It stays in front of anything that's added there.
}

pub fn Change.add(edit self, position: Size, cell: Cell) {
  @added.get_or_insert(position, []).push(cell)
}

pub fn applied(before: Formula, change: Change) -> Formula {
  require not before.has_unfinished_quote()
  claim quoted_text(result.cells) == quoted_text(before.cells)
  claim quoting_at_end(result.cells) is :outside

  cells = before.cells
  var out = List<Cell>(), quoting = syntax.Quoting.outside, cursor: Size = 0
  for at, cell in cells {
    invariant quoting == quoting_at_end(cells[..at]) and quoting == quoting_at_end(out)
    invariant quoted_text(out) == quoted_text(cells[..at])

    if at == change.cursor { cursor = out.size }
    if change.added.get(at) is some(added) { append_unquoted(edit out, quoting, added) }
    if not change.removed.has(at) {
      out.push(cell)
    } else if quoting.kind_of(cell) is :quoted {
      panic("a change tried to remove quoted text")
    }

    quoting = quoting.after(cell)
  }

  if change.cursor == cells.size { cursor = out.size }
  if change.added.get(cells.size) is some(added) { append_unquoted(edit out, quoting, added) }
  Formula(out, cursor)
}

fn append_unquoted(edit out: List<Cell>, quoting: syntax.Quoting, added: [Cell]) {
  proved require quoting == quoting_at_end(out)
  claim quoted_text(out) == quoted_text(old out) and quoting_at_end(out) == quoting

  for cell in added {
    invariant quoted_text(out) == quoted_text(old out) and quoting_at_end(out) == quoting

    if quoting.kind_of(cell) is :quoted { panic("a change tried to add to quoted text") }
    out.push(cell)
  }
}
