// What keeping one argument leaves of a formula.
part of unwrapping

// What takes the call's place: the argument from `start` to `end`, in the call's brackets if they
// stay.
pub spec fn kept_part(
  cells: [Cell],
  call: Group,
  start: Int,
  end: Int,
  has_brackets: Bool,
) -> List<Cell> {
  if not call.opener < start < end <= call.end < cells.size { return [] }
  if has_brackets {
    [cells[call.opener]] + cells[start..end] + [cells[call.end]]
  } else {
    cells[start..end]
  }
}

pub spec fn space_if(is_needed: Bool) -> List<Cell> {
  if is_needed { [Cell.char(' ')] } else { [] }
}

// All that's outside the call is still there, and the most that's added is a space on each side.
pub spec fn has_call_replaced(after: [Cell], before: [Cell], call: Group, kept: [Cell]) -> Bool {
  call.start <= call.end < before.size and any in_front: Bool {
    any behind: Bool {
      reads_the_same(
        after,
        before[..call.start]
          + space_if(in_front)
          + kept
          + space_if(behind)
          + before[call.end + 1..],
      )
    }
  }
}

proof fn leaves_kept_part(
  change: Change,
  cells: [Cell],
  call: Group,
  start: Int,
  end: Int,
  has_brackets: Bool,
  in_front: Bool,
  behind: Bool,
) {
  require call.start <= call.opener < start < end <= call.end < cells.size
  require every at in 0..cells.size {
    change.removed.has(at)
      == (call.start <= at <= call.end
        and not start <= at < end
        and not (has_brackets and (at == call.opener or at == call.end)))
  }

  require every at in 0..=cells.size {
    change.added_at(at)
      == space_if((in_front and at == call.start) or (behind and at == call.end + 1))
  }

  spec kept = kept_part(cells, call, start, end, has_brackets)
  claim has_call_replaced(change.made_after(cells, cells.size), cells, call, kept)

  if call.start > 0 { copies(change, cells, 0, call.start) }
  spec head = cells[..call.start] + space_if(in_front)
  prove change.made_after(cells, call.start) == head
  copies(change, cells, start, end)
  if has_brackets {
    if call.start < call.opener { omits(change, cells, call.start, call.opener) }
    if call.opener + 1 < start { omits(change, cells, call.opener + 1, start) }
    prove change.made_after(cells, start) == head + [cells[call.opener]]
    if end < call.end { omits(change, cells, end, call.end) }
  } else {
    omits(change, cells, call.start, start)
    omits(change, cells, end, call.end + 1)
  }

  prove change.made_before(cells, call.end + 1) == head + kept
  if call.end + 1 < cells.size { copies(change, cells, call.end + 1, cells.size) }
  prove change.made_after(cells, cells.size)
    == head + kept + space_if(behind) + cells[call.end + 1..]
}
