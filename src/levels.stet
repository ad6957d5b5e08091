// How deep each position of a formula is, for claims about which brackets pair up.
import ./syntax { Cell, Kind, kind_at }

// Each kind is that of its cell, except that a comma may be a decimal point.
pub spec fn kinds_agree(kinds: [Kind], cells: [Cell]) -> Bool {
  kinds.size == cells.size and every at in 0..cells.size {
    kinds[at] == kind_at(cells, at) or (kinds[at] is :word and kind_at(cells, at) is :separator)
  }
}

// The openers before this position, less the closers.
pub spec fn level(kinds: [Kind], position: Int) -> Int {
  decreases position

  if not 0 < position <= kinds.size { return 0 }
  match kinds[position - 1] {
    :opener => level(kinds, position - 1) + 1
    :closer => level(kinds, position - 1) - 1
    else => level(kinds, position - 1)
  }
}

// No bracket that's open at `start` closes before `end`.
pub spec fn stays_inside(kinds: [Kind], start: Int, end: Int) -> Bool {
  0 <= start <= end <= kinds.size
    and every position in start..=end { level(kinds, position) >= level(kinds, start) }
}

// Each bracket from `start` to `end` has its partner there too.
pub spec fn is_whole(kinds: [Kind], start: Int, end: Int) -> Bool {
  stays_inside(kinds, start, end) and level(kinds, end) == level(kinds, start)
}

pub spec fn only_spaces(kinds: [Kind], start: Int, end: Int) -> Bool {
  0 <= start <= end <= kinds.size and every at in start..end { kinds[at] is :blank | :line_break }
}

// Returns where the innermost bracket that's open at `position` is, searching back from `end`.
pub spec fn opener_around(kinds: [Kind], position: Int, end: Int) -> Int {
  require 0 <= end <= position <= kinds.size
  decreases end
  claim -1 <= result < end
  claim every between in result + 1..end { level(kinds, between) >= level(kinds, position) }
  claim result < 0 or level(kinds, result) < level(kinds, position)

  if end == 0 or level(kinds, end - 1) < level(kinds, position) {
    end - 1
  } else {
    opener_around(kinds, position, end - 1)
  }
}

// The level changes only at a bracket.
pub proof fn is_flat(kinds: [Kind], start: Int, end: Int) {
  require 0 <= start <= end <= kinds.size,
    every at in start..end { kinds[at] is not :opener | :closer }
  decreases end
  claim every position in start..=end { level(kinds, position) == level(kinds, start) }

  if start < end { is_flat(kinds, start, end - 1) }
}
