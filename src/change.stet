// Every bracket that the editor itself moves, adds or removes goes through `applied`. Its callers
// have to prove that each quote stays or goes whole.
part change_rules, change_balance

import ./balance {
  Nesting, bracket_count, is_balanced, is_bracket, is_bracket_at, levels_count_owed, nesting,
  stays_owed,
}
import ./formula { Formula }
import ./grouping { Remark }
import ./levels { is_whole, kinds_agree, level, stays_inside }
import ./outline { Group, Outline }
import ./spacing { reads_the_same }
import ./syntax { Cell, Kind, is_outside_quotes, kind_at, quoted_text, quoting_at_end }
import ./values { is_punctuation, is_value_at, values }

// All the positions are in the formula as it was before the change.
pub data Change {
  removed: Set<Size> = Set(),
  added: Map<Size, List<Cell>> = Map(),
  cursor: Size,  // It stays in front of anything that's added there.
  remark: Remark? = none,
}

pub fn Change.add(edit self, position: Size, cell: Cell) {
  @added.get_or_insert(position, []).push(cell)
}

pub fn Change.remove(edit self, start: Size, end: Size) {
  require start <= end
  claim every at: Size {
    @removed.has(at) == ((old @removed).has(at) or start <= at < end)
  }

  for at in start..end { @removed.add(at) }
}

// Removes the cells from `start` to `end`, leaving a space if their neighbors would run together.
pub fn remove_keeping_apart(
  edit change: Change,
  formula: Formula,
  shape: Outline,
  start: Size,
  end: Size,
) {
  require start <= end
  claim every at: Size {
    change.removed.has(at) == ((old change).removed.has(at) or start <= at < end)
  }

  claim every at: Size {
    change.added_at(at) == (old change).added_at(at)
      or (at == end and change.added_at(at) == (old change).added_at(at) + [Cell.char(' ')])
  }

  change.remove(start, end)
  if would_run_together(formula, shape, start - 1, end) { change.add(end, :char(' ')) }
}

// Returns whether these two cells would be read as one value, one call or one comparison.
pub fn would_run_together(formula: Formula, shape: Outline, left: Int, right: Int) -> Bool {
  match (shape.kinds.get(left), formula.cells.get(left)) {
    (some(:word | :quoted), _) => shape.kinds.get(right) is some(:word | :quoted | :opener)
    (_, some(:char('<'))) => formula.cells.get(right) is some(:char('>' | '='))
    (_, some(:char('>'))) => formula.cells.get(right) is some(:char('='))
    else => false
  }
}

pub fn applied(before: Formula, change: Change) -> Formula {
  require not before.has_unfinished_quote()
  proved require change.splits_no_quote(before.cells)
  claim if change.spares_quotes(before.cells) {
    quoted_text(result.cells) == quoted_text(before.cells)
  }

  claim reads_the_same(result.cells, change.made_after(before.cells, before.cells.size))
  claim quoting_at_end(result.cells) is :outside and result.remembers_as(before)
  claim values(result.cells) == change.values_left(before.cells, before.cells.size)
  claim if change.keeps_values(before.cells) { values(result.cells) == values(before.cells) }
  claim nesting(result.cells) == change.nesting_after(before.cells, before.cells.size)
  claim if change.touches_no_bracket(before.cells) {
    bracket_count(result.cells) == bracket_count(before.cells)
  }

  claim if change.cursor <= before.cells.size and change.adds_bracket_first(change.cursor) {
    result.cursor < result.cells.size
  }

  cells = before.cells
  var out = List<Cell>(), cursor: Size = 0
  for at, cell in cells {
    invariant quoting_at_end(out)
      == if at > 0 and change.removed.has(at - 1) { :outside } else { quoting_at_end(cells[..at]) }
    invariant if change.spares_quotes(cells) { quoted_text(out) == quoted_text(cells[..at]) }
    invariant out == change.made_before(cells, at)
    invariant values(out) == change.values_left(cells, at)
    invariant nesting(out) == change.nesting_before(cells, at)
    invariant if change.touches_no_bracket(cells) {
      bracket_count(out) == bracket_count(cells[..at])
    }

    invariant cursor <= out.size
    invariant if change.cursor < at and change.adds_bracket_first(change.cursor) {
      out.get(cursor) is some(added) and is_bracket(added)
    }

    if at == change.cursor { cursor = out.size }
    if change.added.get(at) is some(added) { append_punctuation(edit out, added) }
    if not change.removed.has(at) { out.push(cell) }
  }

  if change.cursor == cells.size { cursor = out.size }
  if change.added.get(cells.size) is some(added) { append_punctuation(edit out, added) }
  proof if change.keeps_values(cells) { all_but_dropped_are_left(change, cells, 0, 0, cells.size) }
  before.with_cells(out, cursor)
}

fn append_punctuation(edit out: List<Cell>, added: [Cell]) {
  proved require added.is_empty()
    or (quoting_at_end(out) is :outside and added.all(cell => is_punctuation(cell)))
  claim quoted_text(out) == quoted_text(old out) and quoting_at_end(out) == quoting_at_end(old out)
  claim out == old out + added and values(out) == values(old out)
  claim nesting(out) == nesting(old out).after_all(added.filter(cell => is_bracket(cell)))

  for at, cell in added {
    invariant quoted_text(out) == quoted_text(old out)
      and quoting_at_end(out) == quoting_at_end(old out)
    invariant nesting(out)
      == nesting(old out).after_all(added[..at].filter(each => is_bracket(each)))

    out.push(cell)
  }
}
