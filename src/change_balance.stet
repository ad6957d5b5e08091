// Which changes keep the brackets balanced: one that moves a closer past whole pairs, one that
// removes a pair, one that trims a whole stretch to a smaller one, and one that touches no bracket.
part of change

pub spec fn Change.brackets_added_at(self, position: Int) -> List<Cell> {
  @added_at(position).filter(cell => is_bracket(cell))
}

pub spec fn Change.adds_bracket_first(self, position: Int) -> Bool {
  @added_at(position).first() is some(cell) and is_bracket(cell)
}

pub spec fn Change.removes_bracket(self, cells: [Cell], at: Int) -> Bool {
  is_bracket_at(cells, at) and @removed.has(at)
}

// The nesting of the changed formula at `position`, in front of anything that's added there.
pub spec fn Change.nesting_before(self, cells: [Cell], position: Int) -> Nesting {
  decreases position

  if not 0 < position <= cells.size { return Nesting { owed: [], is_broken: false } }
  at = position - 1
  so_far = @nesting_before(cells, at).after_all(@brackets_added_at(at))
  if is_bracket_at(cells, at) and not @removed.has(at) { so_far.after(cells[at]) } else { so_far }
}

// The same, with anything that's added there.
pub spec fn Change.nesting_after(self, cells: [Cell], position: Int) -> Nesting {
  @nesting_before(cells, position).after_all(@brackets_added_at(position))
}

pub spec fn Change.keeps_balance(self, cells: [Cell]) -> Bool {
  opaque
  not is_balanced(cells) or @nesting_after(cells, cells.size).is_settled()
}

pub spec fn Change.moves_bracket(self, cells: [Cell], from: Int, to: Int) -> Bool {
  0 <= from < cells.size and 0 <= to <= cells.size and every at in 0..=cells.size {
    @removes_bracket(cells, at) == (at == from)
      and @brackets_added_at(at) == if at == to { [cells[from]] } else { [] }
  }
}

pub spec fn Change.removes_pair(self, cells: [Cell], opener: Int, closer: Int) -> Bool {
  every at in 0..=cells.size {
    @removes_bracket(cells, at) == (at == opener or at == closer)
      and @brackets_added_at(at).is_empty()
  }
}

// It adds and removes no bracket anywhere, not even a quoted one.
pub spec fn Change.touches_no_bracket(self, cells: [Cell]) -> Bool {
  (every at in 0..cells.size { not (@removed.has(at) and is_bracket(cells[at])) })
    and every at in 0..=cells.size { @brackets_added_at(at).is_empty() }
}

// In this stretch it removes no bracket that counts, and adds none except at the start.
spec fn Change.spares_brackets_between(self, cells: [Cell], start: Int, end: Int) -> Bool {
  every at in start..end {
    not @removes_bracket(cells, at) and (at == start or @brackets_added_at(at).is_empty())
  }
}

// A stretch whose brackets are left alone opens and closes the same ones, whatever is owed beneath.
proof fn replays(change: Change, cells: [Cell], kinds: [Kind], start: Int, end: Int) {
  require kinds_agree(kinds, cells),
    is_balanced(cells),
    stays_inside(kinds, start, end),
    start < end
  require change.spares_brackets_between(cells, start, end)
  decreases end

  spec beneath = change.nesting_after(cells, start)
  spec owed = nesting(cells[..end]).owed
  claim 0 <= level(kinds, start) <= owed.size
    and change.nesting_before(cells, end)
      == Nesting { ..beneath, owed: beneath.owed + owed[level(kinds, start)..] }

  levels_count_owed(cells, kinds)
  if end > start + 1 { replays(change, cells, kinds, start, end - 1) }
}

// A stretch whose brackets are left alone ends as it did, if it begins as it did.
proof fn stays_in_step(change: Change, cells: [Cell], start: Int, end: Int) {
  require 0 <= start < end <= cells.size, change.spares_brackets_between(cells, start, end)
  require change.nesting_after(cells, start) == nesting(cells[..start])
  decreases end
  claim change.nesting_before(cells, end) == nesting(cells[..end])

  if end > start + 1 { stays_in_step(change, cells, start, end - 1) }
}

pub proof fn touching_no_bracket_balances(change: Change, cells: [Cell]) {
  require change.touches_no_bracket(cells)
  claim change.keeps_balance(cells)

  if cells.size > 0 { stays_in_step(change, cells, 0, cells.size) }
}

// A closer can move either way past whole pairs.
pub proof fn moving_balances(change: Change, cells: [Cell], shape: Outline, group: Group, to: Int) {
  require shape.describes(cells), shape.groups.has(group)
  require not group.is_closed or change.moves_bracket(cells, group.end, to)
  claim if is_whole(shape.kinds, group.end + 1, to) or is_whole(shape.kinds, to, group.end) {
    change.keeps_balance(cells)
  }

  if is_balanced(cells) and is_whole(shape.kinds, group.end + 1, to) {
    moving_right_balances(change, cells, shape.kinds, group.end, to)
  }

  if is_balanced(cells) and is_whole(shape.kinds, to, group.end) {
    moving_left_balances(change, cells, shape.kinds, group.end, to)
  }
}

proof fn moving_right_balances(change: Change, cells: [Cell], kinds: [Kind], from: Int, to: Int) {
  require kinds_agree(kinds, cells), is_balanced(cells), change.moves_bracket(cells, from, to)
  require kinds[from] is :closer, is_whole(kinds, from + 1, to)
  claim change.keeps_balance(cells)

  levels_count_owed(cells, kinds)
  if from > 0 { stays_in_step(change, cells, 0, from) }
  if to > from + 1 { replays(change, cells, kinds, from + 1, to) }
  stays_owed(cells, kinds, from + 1, to)
  prove nesting(cells[..to]) == nesting(cells[..from + 1])
  prove change.nesting_after(cells, to) == nesting(cells[..to])
  if to < cells.size { stays_in_step(change, cells, to, cells.size) }
}

proof fn moving_left_balances(change: Change, cells: [Cell], kinds: [Kind], from: Int, to: Int) {
  require kinds_agree(kinds, cells), is_balanced(cells), change.moves_bracket(cells, from, to)
  require kinds[from] is :closer, is_whole(kinds, to, from)
  claim change.keeps_balance(cells)

  levels_count_owed(cells, kinds)
  if to > 0 { stays_in_step(change, cells, 0, to) }
  stays_owed(cells, kinds, to, from)
  prove nesting(cells[..to]) == nesting(cells[..from])
  prove change.nesting_after(cells, to) == nesting(cells[..from + 1])
  if to < from { replays(change, cells, kinds, to, from) }
  prove change.nesting_after(cells, from + 1) == nesting(cells[..from + 1])
  if from + 1 < cells.size { stays_in_step(change, cells, from + 1, cells.size) }
}

pub proof fn removing_balances(
  change: Change,
  cells: [Cell],
  kinds: [Kind],
  opener: Int,
  closer: Int,
) {
  require kinds_agree(kinds, cells), is_balanced(cells), change.removes_pair(cells, opener, closer)
  require 0 <= opener < closer < cells.size, is_whole(kinds, opener + 1, closer)
  require kinds[opener] is :opener, kinds[closer] is :closer
  claim change.keeps_balance(cells)

  levels_count_owed(cells, kinds)
  if opener > 0 { stays_in_step(change, cells, 0, opener) }
  if closer > opener + 1 { replays(change, cells, kinds, opener + 1, closer) }
  stays_owed(cells, kinds, opener + 1, closer)
  prove change.nesting_before(cells, closer) == nesting(cells[..opener])
  prove nesting(cells[..closer]) == nesting(cells[..opener + 1])
  prove change.nesting_after(cells, closer + 1) == nesting(cells[..closer + 1])
  if closer + 1 < cells.size { stays_in_step(change, cells, closer + 1, cells.size) }
}

// The brackets that it removes are those from `from` to `to`, but for those from `start` to `end`.
spec fn Change.trims_brackets(
  self,
  cells: [Cell],
  from: Int,
  start: Int,
  end: Int,
  to: Int,
) -> Bool {
  every at in 0..=cells.size {
    @removes_bracket(cells, at)
        == (is_bracket_at(cells, at) and (from <= at < start or end <= at < to))
      and @brackets_added_at(at).is_empty()
  }
}

// A stretch that loses all its brackets opens and closes none.
proof fn skips(change: Change, cells: [Cell], start: Int, end: Int) {
  require 0 <= start <= end <= cells.size
  require every at in start..end {
    change.removes_bracket(cells, at) == is_bracket_at(cells, at)
  }

  require every at in start..=end { change.brackets_added_at(at).is_empty() }
  decreases end
  claim change.nesting_after(cells, end) == change.nesting_after(cells, start)

  if end > start { skips(change, cells, start, end - 1) }
}

pub proof fn trimming_balances(
  change: Change,
  cells: [Cell],
  kinds: [Kind],
  from: Int,
  start: Int,
  end: Int,
  to: Int,
) {
  require kinds_agree(kinds, cells), is_balanced(cells), from <= start < end <= to
  require is_whole(kinds, from, to), is_whole(kinds, start, end)
  require change.trims_brackets(cells, from, start, end, to)
  claim change.keeps_balance(cells)

  levels_count_owed(cells, kinds)
  if from > 0 { stays_in_step(change, cells, 0, from) }
  skips(change, cells, from, start)
  replays(change, cells, kinds, start, end)
  skips(change, cells, end, to)
  stays_owed(cells, kinds, from, to)
  if to < cells.size { stays_in_step(change, cells, to, cells.size) }
}
