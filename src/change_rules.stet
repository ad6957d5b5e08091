// What a change has to be like, to keep quoted text and values.
part of change

// No quote is unfinished, and the outline is this formula's.
pub spec fn is_ready(formula: Formula, shape: Outline) -> Bool {
  quoting_at_end(formula.cells) is :outside and shape.describes(formula.cells)
}

pub spec fn Change.added_at(self, position: Int) -> List<Cell> {
  if position >= 0 and @added.get(position) is some(cells) { cells } else { [] }
}

// It adds only punctuation, outside quotes.
pub spec fn Change.adds_only_punctuation(self, cells: [Cell]) -> Bool {
  every at in 0..=cells.size {
    @added_at(at).is_empty()
      or (is_outside_quotes(cells, at) and @added_at(at).all(cell => is_punctuation(cell)))
  }
}

// Each quote stays or goes whole.
pub spec fn Change.splits_no_quote(self, cells: [Cell]) -> Bool {
  @adds_only_punctuation(cells) and every at in 1..cells.size {
    is_outside_quotes(cells, at) or @removed.has(at) == @removed.has(at - 1)
  }
}

// Each quote stays.
pub spec fn Change.spares_quotes(self, cells: [Cell]) -> Bool {
  @adds_only_punctuation(cells) and every at in 0..cells.size {
    if @removed.has(at) { kind_at(cells, at) is not :quoted }
  }
}

// The values that it removes are those from `start` to `end`.
pub spec fn Change.drops_values(self, cells: [Cell], start: Int, end: Int) -> Bool {
  every at in 0..cells.size {
    (@removed.has(at) and is_value_at(cells, at)) == (start <= at < end)
  }
}

pub spec fn Change.keeps_values(self, cells: [Cell]) -> Bool { @drops_values(cells, 0, 0) }

pub spec fn is_harmless(change: Change, formula: Formula) -> Bool {
  change.spares_quotes(formula.cells) and change.keeps_values(formula.cells)
}

// The values in front of `end` that it doesn't remove.
pub spec fn Change.values_left(self, cells: [Cell], end: Int) -> List<Cell> {
  decreases end

  if not 0 < end <= cells.size { return [] }
  before = @values_left(cells, end - 1)
  if is_value_at(cells, end - 1) and not @removed.has(end - 1) {
    before + [cells[end - 1]]
  } else {
    before
  }
}

pub proof fn all_but_dropped_are_left(
  change: Change,
  cells: [Cell],
  start: Int,
  end: Int,
  read: Int,
) {
  require 0 <= start <= end <= cells.size, 0 <= read <= cells.size
  require change.drops_values(cells, start, end), is_outside_quotes(cells, end)
  decreases read
  claim if read <= end {
    change.values_left(cells, read) == values(cells[..min(read, start)])
  }

  claim if read >= end {
    change.values_left(cells, read) == values(cells[..start]) + values(cells[end..read])
      and quoting_at_end(cells[end..read]) == quoting_at_end(cells[..read])
  }

  if read > 0 {
    all_but_dropped_are_left(change, cells, start, end, read - 1)
  }
}

// The changed formula as far as `position`, in front of anything that's added there.
pub spec fn Change.made_before(self, cells: [Cell], position: Int) -> List<Cell> {
  decreases position

  if not 0 < position <= cells.size { return [] }
  at = position - 1
  so_far = @made_before(cells, at) + @added_at(at)
  if @removed.has(at) { so_far } else { so_far + [cells[at]] }
}

// The same, with anything that's added there.
pub spec fn Change.made_after(self, cells: [Cell], position: Int) -> List<Cell> {
  @made_before(cells, position) + @added_at(position)
}

// A stretch that it leaves alone is copied.
pub proof fn copies(change: Change, cells: [Cell], start: Int, end: Int) {
  require 0 <= start < end <= cells.size
  require every at in start..end {
    not change.removed.has(at) and (at == start or change.added_at(at).is_empty())
  }

  decreases end
  claim change.made_before(cells, end) == change.made_after(cells, start) + cells[start..end]

  if end > start + 1 { copies(change, cells, start, end - 1) }
}

// A stretch that it removes leaves nothing.
pub proof fn omits(change: Change, cells: [Cell], start: Int, end: Int) {
  require 0 <= start < end <= cells.size
  require every at in start..end {
    change.removed.has(at) and (at == start or change.added_at(at).is_empty())
  }

  decreases end
  claim change.made_before(cells, end) == change.made_after(cells, start)

  if end > start + 1 { omits(change, cells, start, end - 1) }
}
