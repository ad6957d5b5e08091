// Works out which brackets have to move for each command. Nothing here touches the indentation,
// which follows once they have.
part keep_rules

import ./balance { is_balanced }
import ./change {
  Change, all_but_dropped_are_left, copies, keeping_balances, moving_balances, omits,
  removing_balances, trimming_balances,
}
import ./commas
import ./formula { Formula }
import ./grouping
import ./highlight { current_group }
import ./levels { is_whole }
import ./outline { Group, Outline }
import ./refusal { Refusal }
import ./spacing { reads_the_same }
import ./syntax { Cell, is_outside_quotes, quoting_at_end }
import ./values { values }

// How a hint would move a closer: back to a separator or an operator that stands directly in its
// group, or on by some pulls.
pub type Fix = close_before(at: Size) | pull(closer: Size, times: Int)

// No quote is unfinished, and the outline is this formula's.
pub spec fn is_ready(formula: Formula, shape: Outline) -> Bool {
  quoting_at_end(formula.cells) is :outside and shape.describes(formula.cells)
}

pub spec fn is_harmless(change: Change, formula: Formula) -> Bool {
  change.spares_quotes(formula.cells) and change.keeps_values(formula.cells)
}

// The bracket that ends the line above moves to the end of this line and those nested under it.
pub fn indent(formula: Formula, shape: Outline) -> Change {
  proved require is_ready(formula, shape)
  claim if succeeds {
    is_harmless(result, formula) and result.keeps_balance(formula.cells)
  }

  start = start_of_line(formula, shape)
  above = end_of_value(formula, shape, 0, start)
  group = shape.groups.first_where(group => group.is_closed and group.end + 1 == above)
    else fail Refusal.nothing_to_enter
  block_end = shape.next_at_same_depth(start, :line_break)
  end = end_of_value(formula, shape, start, block_end)

  // The closer passes only whole pairs: none up to this line, and then those of its block.
  prove is_whole(shape.kinds, group.end + 1, start)
    and if is_balanced(formula.cells) { is_whole(shape.kinds, start, end) }
  extended(formula, shape, group, end)
}

// The bracket that closes around this line moves to the end of the line above. The lines between
// this one and that bracket come out too, since a call can't have a hole in it.
pub fn outdent(formula: Formula, shape: Outline) -> Change {
  proved require is_ready(formula, shape)
  claim if succeeds {
    is_harmless(result, formula) and result.keeps_balance(formula.cells)
  }

  start = start_of_line(formula, shape)
  group = shape.group_around(start) else fail Refusal.outside_brackets
  shortened(formula, shape, group, end_of_value(formula, shape, group.opener + 1, start))
}

// Returns where the cursor's line begins. A call's name and its bracket count as being on one line,
// so that no closer comes between them.
fn start_of_line(formula: Formula, shape: Outline) -> Size {
  proved require is_ready(formula, shape)
  claim is_outside_quotes(formula.cells, result)

  var start = formula.line_start(formula.cursor)
  while shape.call_split_at(start) is some(call) { start = formula.line_start(call.start) }
  start
}

// The current call takes in the rest of the argument that it's in, or else the next argument.
pub fn pull(formula: Formula, shape: Outline) -> Change {
  proved require is_ready(formula, shape)
  claim if succeeds {
    is_harmless(result, formula) and result.keeps_balance(formula.cells)
  }

  group = current_group(formula, shape) else fail Refusal.outside_brackets
  if not group.is_closed { fail Refusal.nothing_to_pull }
  end = end_of_pull(formula, shape, group.end + 1)
  var change = extended(formula, shape, group, end)
  if formula.cursor == group.end { change.cursor = end }
  change
}

// Returns where one pull takes a closer that's in front of this position.
fn end_of_pull(formula: Formula, shape: Outline, position: Size) -> Size {
  proved require is_ready(formula, shape), position <= shape.kinds.size
  claim if succeeds { is_outside_quotes(formula.cells, result) }
  claim if succeeds and is_balanced(formula.cells) and shape.before_spaces(position) == position {
    is_whole(shape.kinds, position, result)
  }

  next = shape.after_spaces(position)
  start = match shape.kinds.get(next) {
    none | some(:closer) => fail Refusal.nothing_to_pull
    some(:separator) => next + 1
    else => next
  }

  shape.before_spaces(shape.next_at_same_depth(start, :separator))
}

// The current call gives up its last argument. The cursor stays in the call, ready for another
// push.
pub fn push(formula: Formula, shape: Outline) -> Change {
  proved require is_ready(formula, shape)
  claim if succeeds {
    is_harmless(result, formula) and result.keeps_balance(formula.cells)
  }

  group = current_group(formula, shape) else fail Refusal.outside_brackets
  if group.is_empty { fail Refusal.nothing_to_push }
  end = shape.before_spaces(group.separators.last() else group.opener + 1)
  Change { ..shortened(formula, shape, group, end), cursor: min(formula.cursor, end) }
}

// One closer moves as the fix says, and the cursor goes to it.
pub fn make_fix(formula: Formula, shape: Outline, fix: Fix) -> Change {
  proved require is_ready(formula, shape)
  require if fix is :close_before(at) { shape.kinds.get(at) is some(:separator | :operator) }
  claim if succeeds {
    is_harmless(result, formula) and result.keeps_balance(formula.cells)
  }

  // It moves one closer, which isn't a brace and doesn't close one.
  claim if succeeds {
    any group in shape.groups {
      group.is_closed
        and formula.cells[group.opener] is :char('(')
        and formula.cells[group.end] is :char(')')
        and result.moves_bracket(formula.cells, group.end, result.cursor)
    }
  }

  match fix {
    :close_before(at) => {
      end = shape.before_spaces(at)
      Change {
        ..shortened(formula, shape, round_pair_around(formula, shape, at), end),
        cursor: end,
      }
    }
    :pull(closer, times) => {
      group = round_pair_around(formula, shape, closer)
      var end: Size = group.end + 1
      for _ in 0..times {
        invariant is_outside_quotes(formula.cells, end) and shape.before_spaces(end) == end
        invariant if is_balanced(formula.cells) { is_whole(shape.kinds, group.end + 1, end) }

        end = end_of_pull(formula, shape, end)
      }

      Change { ..extended(formula, shape, group, end), cursor: end }
    }
  }
}

fn round_pair_around(formula: Formula, shape: Outline, position: Size) -> Group {
  if shape.group_around(position) is some(group) and group.is_round_pair(formula.cells) {
    return group
  }

  panic("only a pair of round brackets has a fix")
}

// The current call's name and brackets go, and its arguments take its place. If the brackets group,
// only the name goes, unless there's none.
pub fn unwrap(formula: Formula, shape: Outline) -> Change {
  proved require is_ready(formula, shape)
  claim if succeeds {
    result.spares_quotes(formula.cells) and result.keeps_balance(formula.cells)
  }

  claim if succeeds {
    any group in shape.groups {
      not has_quoted_name(shape, group)
        and result.values_left(formula.cells, formula.cells.size)
          == values(formula.cells[..group.start]) + values(formula.cells[group.name_end..])
    }
  }

  claim if succeeds {
    current_group(formula, shape) is some(group)
      and result.remark == grouping.remark_for(formula.cells, shape, group)
  }

  claim if succeeds and result.remark is some(:brackets_kept) {
    result.keeps_brackets(formula.cells)
  }

  group = group_to_unwrap(formula, shape)
  end = if group.is_closed { group.end + 1 } else { group.end }
  remark = grouping.remark_for(formula.cells, shape, group)
  var change = Change { cursor: formula.cursor, remark }
  if remark is some(:brackets_kept) {
    remove_keeping_apart(edit change, formula, shape, group.start, group.opener)
  } else if group.is_empty {
    remove_keeping_apart(edit change, formula, shape, group.start, end)
  } else {
    remove_keeping_apart(
      edit change,
      formula,
      shape,
      group.start,
      shape.after_spaces(group.opener + 1),
    )
    remove_keeping_apart(edit change, formula, shape, shape.before_spaces(group.end), end)
  }

  proof if remark is some(:brackets_kept) {
    keeping_balances(change, formula.cells)
  } else if is_balanced(formula.cells) {
    removing_balances(change, formula.cells, shape.kinds, group.opener, group.end)
  }

  proof all_but_dropped_are_left(
    change, formula.cells, group.start, group.name_end, formula.cells.size,
  )
  change
}

// The cursor's argument takes the current call's place, and the cursor goes to its start. A named
// call's brackets stay around it if they group.
pub fn keep(formula: Formula, shape: Outline) -> Change {
  proved require is_ready(formula, shape)
  claim if succeeds {
    result.splits_no_quote(formula.cells) and result.keeps_balance(formula.cells)
  }

  claim if succeeds {
    current_group(formula, shape) is some(call)
      and call.is_closed
      and result.remark == grouping.remark_for(formula.cells, shape, call)
      and argument_at(shape, call, formula.cursor) is (from, to)
      and call.opener < from < to <= call.end
      and has_call_replaced(
        result.made_until(formula.cells, formula.cells.size),
        formula.cells,
        call,
        kept_part(formula.cells, call, from, to, result.remark is some(:brackets_kept)),
      )
  }

  group = group_to_unwrap(formula, shape)
  if formula.cells[group.opener] is :char('{') { fail Refusal.keeping_in_array }
  if not group.is_closed { fail Refusal.never_closed }
  (start, end) = argument_at(shape, group, formula.cursor)
  if start >= end { fail Refusal.nothing_to_keep }

  remark = grouping.remark_for(formula.cells, shape, group)
  has_brackets = remark is some(:brackets_kept)
  (first, last) = if has_brackets { (group.opener, group.end) } else { (start, end - 1) }

  // Of the call, only the argument stays, and the cells at `first` and `last`.
  var change = Change { cursor: start, remark }
  change.remove(group.start, first)
  change.remove(first + 1, start)
  change.remove(end, last)
  change.remove(last + 1, group.end + 1)

  // A space in front goes where the call began, so that the cursor comes after it.
  joins_left = would_run_together(formula, shape, group.start - 1, first)
  joins_right = would_run_together(formula, shape, last, group.end + 1)
  if joins_left { change.add(group.start, :char(' ')) }
  if joins_right { change.add(group.end + 1, :char(' ')) }

  proof leaves_kept_part(
    change, formula.cells, group, start, end, has_brackets, joins_left, joins_right,
  )
  proof if is_balanced(formula.cells) and has_brackets {
    trimming_balances(change, formula.cells, shape.kinds, group.opener + 1, start, end, group.end)
  } else if is_balanced(formula.cells) {
    levels.is_flat(shape.kinds, group.start, group.opener)
    trimming_balances(change, formula.cells, shape.kinds, group.start, start, end, group.end + 1)
  }

  change
}

// Returns the start and end of the argument that has this position, without the spaces around it.
// In front of the opener, that's the first argument.
pub fn argument_at(shape: Outline, group: Group, position: Size) -> (Size, Size) {
  proved require group.is_right_until(shape.kinds, shape.kinds.size), group.is_closed
  claim if result.0 < result.1 {
    group.opener < result.0
      and result.1 <= group.end
      and is_whole(shape.kinds, result.0, result.1)
      and shape.kinds[result.0 - 1] is not :quoted
      and shape.kinds[result.1] is not :quoted
  }

  index = group.argument_index(position)
  (shape.after_spaces(group.argument_start(index)), shape.before_spaces(group.argument_end(index)))
}

fn group_to_unwrap(formula: Formula, shape: Outline) -> Group {
  group = current_group(formula, shape) else fail Refusal.outside_brackets
  if has_quoted_name(shape, group) { fail Refusal.quoted_name }
  group
}

// The name in 'My Tools.xlam'!MARGIN(a) can't go whole, since unwrapping leaves that quote alone.
fn has_quoted_name(shape: Outline, group: Group) -> Bool {
  group.is_call() and shape.kinds.get(group.start - 1) is some(:quoted)
}

// Returns where a closer belongs after the cells from `start` to `end`, which is in front of any
// separator or operator that leads on to the next line.
pub fn end_of_value(formula: Formula, shape: Outline, start: Size, end: Size) -> Size {
  require end <= shape.kinds.size, shape.kinds.size == formula.cells.size
  claim if start <= end {
    start <= result <= end and is_whole(shape.kinds, result, end)
  }

  claim every at in result..end {
    shape.kinds[at] is :blank | :line_break | :separator | :operator
  }

  var position = max(shape.before_spaces(end), start)
  if position > start and shape.kinds[position - 1] is :separator {
    position -= 1
  } else {
    while position > start
        and shape.kinds[position - 1] is :operator
        and formula.cells[position - 1] is not :char('%') {
      position -= 1
    }
  }

  while position > start and shape.kinds[position - 1] is :blank { position -= 1 }
  position
}

// Moves the group's closer to the right. An empty call doesn't keep the separator that followed it,
// which would give it an empty first argument.
fn extended(formula: Formula, shape: Outline, group: Group, position: Size) -> Change {
  proved require is_ready(formula, shape), shape.groups.has(group)
  proved require is_outside_quotes(formula.cells, position)
  claim is_harmless(result, formula)
  claim if group.is_closed { result.moves_bracket(formula.cells, group.end, position) }
  claim if is_whole(shape.kinds, group.end + 1, position) { result.keeps_balance(formula.cells) }

  var change = closer_moved(formula, shape, group, position)
  next = shape.after_spaces(group.end + 1)
  if group.is_empty and next < position and shape.kinds[next] is :separator {
    change.removed.add(next)
    if shape.kinds.get(next + 1) is some(:blank) { change.removed.add(next + 1) }
  }

  proof moving_balances(change, formula.cells, shape, group, position)
  change
}

// Moves the group's closer to the left. A first argument that's left outside gets a separator.
fn shortened(formula: Formula, shape: Outline, group: Group, position: Size) -> Change {
  proved require is_ready(formula, shape), shape.groups.has(group)
  proved require is_outside_quotes(formula.cells, position)
  claim is_harmless(result, formula)
  claim if group.is_closed { result.moves_bracket(formula.cells, group.end, position) }
  claim if is_whole(shape.kinds, position, group.end) { result.keeps_balance(formula.cells) }

  var change = closer_moved(formula, shape, group, position)
  next = shape.after_spaces(position)
  becomes_empty = shape.before_spaces(position) == group.opener + 1
  if becomes_empty and next < group.end and shape.kinds[next] is not :separator {
    change.add(position, commas.separator_for(formula))
  }

  proof moving_balances(change, formula.cells, shape, group, position)
  change
}

// A group that has no closer gets one.
pub fn closer_moved(formula: Formula, shape: Outline, group: Group, position: Size) -> Change {
  proved require is_ready(formula, shape), shape.groups.has(group)
  proved require is_outside_quotes(formula.cells, position)
  claim is_harmless(result, formula)
  claim if group.is_closed { result.moves_bracket(formula.cells, group.end, position) }
  claim result.cursor == formula.cursor and result.adds_bracket_first(position)

  var change = Change { cursor: formula.cursor }
  if group.is_closed {
    change.add(position, formula.cells[group.end])
    if position != group.end {
      remove_keeping_apart(edit change, formula, shape, group.end, group.end + 1)
    }

    change.removed.add(group.end)
  } else {
    change.add(position, outline.closer_for(formula.cells[group.opener]))
  }

  change
}

// Removes the cells from `start` to `end`, leaving a space if their neighbors would run together.
pub fn remove_keeping_apart(
  edit change: Change,
  formula: Formula,
  shape: Outline,
  start: Size,
  end: Size,
) {
  claim every at: Size {
    change.removed.has(at) == ((old change).removed.has(at) or start <= at < end)
  }

  claim every at: Size {
    change.added_at(at) == (old change).added_at(at)
      or (at == end and change.added_at(at) == (old change).added_at(at) + [Cell.char(' ')])
  }

  change.remove(start, end)
  if would_run_together(formula, shape, start - 1, end) { change.add(end, :char(' ')) }
}

// Returns whether these two cells would be read as one value, one call or one comparison.
fn would_run_together(formula: Formula, shape: Outline, left: Int, right: Int) -> Bool {
  match (shape.kinds.get(left), formula.cells.get(left)) {
    (some(:word | :quoted), _) => shape.kinds.get(right) is some(:word | :quoted | :opener)
    (_, some(:char('<'))) => formula.cells.get(right) is some(:char('>' | '='))
    (_, some(:char('>'))) => formula.cells.get(right) is some(:char('='))
    else => false
  }
}
