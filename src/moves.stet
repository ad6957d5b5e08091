// Works out where a closer has to move to indent, outdent, pull or push. Fixes and typed brackets
// move theirs by the same steps. Nothing here touches the indentation, which follows the brackets.
import ./balance { is_balanced }
import ./change { Change, is_harmless, is_ready, moving_balances, remove_keeping_apart }
import ./commas
import ./formula { Formula }
import ./highlight { current_group }
import ./levels { is_whole }
import ./outline { Group, Outline }
import ./refusal { Refusal }
import ./syntax { is_outside_quotes }

// The bracket that ends the line above moves to the end of this line and those nested under it.
pub fn indent(formula: Formula, shape: Outline) -> Change {
  proved require is_ready(formula, shape)
  claim if succeeds {
    is_harmless(result, formula) and result.keeps_balance(formula.cells)
  }

  start = start_of_line(formula, shape)
  above = end_of_value(formula, shape, 0, start)
  group = shape.groups.first_where(group => group.is_closed and group.end + 1 == above)
    else fail Refusal.nothing_to_enter
  block_end = shape.next_at_same_depth(start, :line_break)
  end = end_of_value(formula, shape, start, block_end)

  // The closer passes only whole pairs: none up to this line, and then those of its block.
  prove is_whole(shape.kinds, group.end + 1, start)
    and if is_balanced(formula.cells) { is_whole(shape.kinds, start, end) }
  extended(formula, shape, group, end)
}

// The bracket that closes around this line moves to the end of the line above. The lines between
// this one and that bracket come out too, since a call can't have a hole in it.
pub fn outdent(formula: Formula, shape: Outline) -> Change {
  proved require is_ready(formula, shape)
  claim if succeeds {
    is_harmless(result, formula) and result.keeps_balance(formula.cells)
  }

  start = start_of_line(formula, shape)
  group = shape.group_around(start) else fail Refusal.outside_brackets
  shortened(formula, shape, group, end_of_value(formula, shape, group.opener + 1, start))
}

// Returns where the cursor's line begins. A call's name and its bracket count as being on one line,
// so that no closer comes between them.
fn start_of_line(formula: Formula, shape: Outline) -> Size {
  proved require is_ready(formula, shape)
  claim is_outside_quotes(formula.cells, result)

  var start = formula.line_start(formula.cursor)
  while shape.call_split_at(start) is some(call) { start = formula.line_start(call.start) }
  start
}

// The current call takes in the rest of the argument that it's in, or else the next argument.
pub fn pull(formula: Formula, shape: Outline) -> Change {
  proved require is_ready(formula, shape)
  claim if succeeds {
    is_harmless(result, formula) and result.keeps_balance(formula.cells)
  }

  group = current_group(formula, shape) else fail Refusal.outside_brackets
  if not group.is_closed { fail Refusal.nothing_to_pull }
  end = end_of_pull(formula, shape, group.end + 1)
  var change = extended(formula, shape, group, end)
  if formula.cursor == group.end { change.cursor = end }
  change
}

// Returns where one pull takes a closer that's in front of this position.
pub fn end_of_pull(formula: Formula, shape: Outline, position: Size) -> Size {
  proved require is_ready(formula, shape), position <= shape.kinds.size
  claim if succeeds { is_outside_quotes(formula.cells, result) }
  claim if succeeds and is_balanced(formula.cells) and shape.before_spaces(position) == position {
    is_whole(shape.kinds, position, result)
  }

  next = shape.after_spaces(position)
  start = match shape.kinds.get(next) {
    none | some(:closer) => fail Refusal.nothing_to_pull
    some(:separator) => next + 1
    else => next
  }

  shape.before_spaces(shape.next_at_same_depth(start, :separator))
}

// The current call gives up its last argument. The cursor stays in the call, ready for another
// push.
pub fn push(formula: Formula, shape: Outline) -> Change {
  proved require is_ready(formula, shape)
  claim if succeeds {
    is_harmless(result, formula) and result.keeps_balance(formula.cells)
  }

  group = current_group(formula, shape) else fail Refusal.outside_brackets
  if group.is_empty { fail Refusal.nothing_to_push }
  end = shape.before_spaces(group.separators.last() else group.opener + 1)
  Change { ..shortened(formula, shape, group, end), cursor: min(formula.cursor, end) }
}

// Returns where a closer belongs after the cells from `start` to `end`, which is in front of any
// separator or operator that leads on to the next line.
pub fn end_of_value(formula: Formula, shape: Outline, start: Size, end: Size) -> Size {
  require end <= shape.kinds.size, shape.kinds.size == formula.cells.size
  claim if start <= end {
    start <= result <= end and is_whole(shape.kinds, result, end)
  }

  claim every at in result..end {
    shape.kinds[at] is :blank | :line_break | :separator | :operator
  }

  var position = max(shape.before_spaces(end), start)
  if position > start and shape.kinds[position - 1] is :separator {
    position -= 1
  } else {
    while position > start
        and shape.kinds[position - 1] is :operator
        and formula.cells[position - 1] is not :char('%') {
      position -= 1
    }
  }

  while position > start and shape.kinds[position - 1] is :blank { position -= 1 }
  position
}

// Moves the group's closer to the right. An empty call doesn't keep the separator that followed it,
// which would give it an empty first argument.
pub fn extended(formula: Formula, shape: Outline, group: Group, position: Size) -> Change {
  proved require is_ready(formula, shape), shape.groups.has(group)
  proved require is_outside_quotes(formula.cells, position)
  claim is_harmless(result, formula)
  claim if group.is_closed { result.moves_bracket(formula.cells, group.end, position) }
  claim if is_whole(shape.kinds, group.end + 1, position) { result.keeps_balance(formula.cells) }

  var change = closer_moved(formula, shape, group, position)
  next = shape.after_spaces(group.end + 1)
  if group.is_empty and next < position and shape.kinds[next] is :separator {
    change.removed.add(next)
    if shape.kinds.get(next + 1) is some(:blank) { change.removed.add(next + 1) }
  }

  proof moving_balances(change, formula.cells, shape, group, position)
  change
}

// Moves the group's closer to the left. A first argument that's left outside gets a separator.
pub fn shortened(formula: Formula, shape: Outline, group: Group, position: Size) -> Change {
  proved require is_ready(formula, shape), shape.groups.has(group)
  proved require is_outside_quotes(formula.cells, position)
  claim is_harmless(result, formula)
  claim if group.is_closed { result.moves_bracket(formula.cells, group.end, position) }
  claim if is_whole(shape.kinds, position, group.end) { result.keeps_balance(formula.cells) }

  var change = closer_moved(formula, shape, group, position)
  next = shape.after_spaces(position)
  becomes_empty = shape.before_spaces(position) == group.opener + 1
  if becomes_empty and next < group.end and shape.kinds[next] is not :separator {
    change.add(position, commas.separator_for(formula))
  }

  proof moving_balances(change, formula.cells, shape, group, position)
  change
}

// Puts the group's closer at this position, or a new one if it has none.
pub fn closer_moved(formula: Formula, shape: Outline, group: Group, position: Size) -> Change {
  proved require is_ready(formula, shape), shape.groups.has(group)
  proved require is_outside_quotes(formula.cells, position)
  claim is_harmless(result, formula)
  claim if group.is_closed { result.moves_bracket(formula.cells, group.end, position) }
  claim result.cursor == formula.cursor and result.adds_bracket_first(position)

  var change = Change { cursor: formula.cursor }
  if not group.is_closed {
    change.add(position, outline.closer_for(formula.cells[group.opener]))
    return change
  }

  change.add(position, formula.cells[group.end])
  if position == group.end {
    change.removed.add(group.end)  // It's put back in its own place, so no space is needed there.
  } else {
    remove_keeping_apart(edit change, formula, shape, group.end, group.end + 1)
  }

  change
}
