// Works out what goes when a call is unwrapped, whether all its arguments stay or just one.
part keep_rules

import ./balance { is_balanced }
import ./change {
  Change, all_but_dropped_are_left, copies, is_ready, touching_no_bracket_balances, omits,
  remove_keeping_apart, removing_balances, trimming_balances, would_run_together,
}
import ./formula { Formula }
import ./grouping
import ./highlight { current_group }
import ./levels { is_whole }
import ./outline { Group, Outline }
import ./refusal { Refusal }
import ./spacing { reads_the_same }
import ./syntax { Cell }
import ./values { values }

// The current call's name and brackets go, and its arguments take its place. If the brackets group,
// only the name goes, unless there's none.
pub fn unwrap(formula: Formula, shape: Outline) -> Change {
  proved require is_ready(formula, shape)
  claim if succeeds {
    result.spares_quotes(formula.cells) and result.keeps_balance(formula.cells)
  }

  claim if succeeds {
    any group in shape.groups {
      not has_quoted_name(shape, group)
        and result.values_left(formula.cells, formula.cells.size)
          == values(formula.cells[..group.start]) + values(formula.cells[group.name_end..])
    }
  }

  claim if succeeds {
    current_group(formula, shape) is some(group)
      and result.remark == grouping.remark_for(formula.cells, shape, group)
  }

  claim if succeeds and result.remark is some(:brackets_kept) {
    result.touches_no_bracket(formula.cells)
  }

  group = group_to_unwrap(formula, shape)
  end = if group.is_closed { group.end + 1 } else { group.end }
  remark = grouping.remark_for(formula.cells, shape, group)
  var change = Change { cursor: formula.cursor, remark }
  if remark is some(:brackets_kept) {
    remove_keeping_apart(edit change, formula, shape, group.start, group.opener)
  } else if group.is_empty {
    remove_keeping_apart(edit change, formula, shape, group.start, end)
  } else {
    remove_keeping_apart(
      edit change,
      formula,
      shape,
      group.start,
      shape.after_spaces(group.opener + 1),
    )
    remove_keeping_apart(edit change, formula, shape, shape.before_spaces(group.end), end)
  }

  proof if remark is some(:brackets_kept) {
    touching_no_bracket_balances(change, formula.cells)
  } else if is_balanced(formula.cells) {
    removing_balances(change, formula.cells, shape.kinds, group.opener, group.end)
  }

  proof all_but_dropped_are_left(
    change, formula.cells, group.start, group.name_end, formula.cells.size,
  )
  change
}

// The cursor's argument takes the current call's place, and the cursor goes to its start. A named
// call's brackets stay around it if they group.
pub fn keep(formula: Formula, shape: Outline) -> Change {
  proved require is_ready(formula, shape)
  claim if succeeds {
    result.splits_no_quote(formula.cells) and result.keeps_balance(formula.cells)
  }

  claim if succeeds {
    current_group(formula, shape) is some(call)
      and call.is_closed
      and result.remark == grouping.remark_for(formula.cells, shape, call)
      and argument_at(shape, call, formula.cursor) is (from, to)
      and call.opener < from < to <= call.end
      and has_call_replaced(
        result.made_after(formula.cells, formula.cells.size),
        formula.cells,
        call,
        kept_part(formula.cells, call, from, to, result.remark is some(:brackets_kept)),
      )
  }

  group = group_to_unwrap(formula, shape)
  if formula.cells[group.opener] is :char('{') { fail Refusal.keeping_in_array }
  if not group.is_closed { fail Refusal.never_closed }
  (start, end) = argument_at(shape, group, formula.cursor)
  if start >= end { fail Refusal.nothing_to_keep }

  remark = grouping.remark_for(formula.cells, shape, group)
  has_brackets = remark is some(:brackets_kept)
  var change = Change { cursor: start, remark }
  if has_brackets {
    change.remove(group.start, group.opener)
    change.remove(group.opener + 1, start)
    change.remove(end, group.end)
  } else {
    change.remove(group.start, start)
    change.remove(end, group.end + 1)
  }

  // The first and last cells that stay get new neighbors. A space in front goes where the call
  // began, so that the cursor comes after it.
  (first, last) = if has_brackets { (group.opener, group.end) } else { (start, end - 1) }
  joins_left = would_run_together(formula, shape, group.start - 1, first)
  joins_right = would_run_together(formula, shape, last, group.end + 1)
  if joins_left { change.add(group.start, :char(' ')) }
  if joins_right { change.add(group.end + 1, :char(' ')) }

  proof leaves_kept_part(
    change, formula.cells, group, start, end, has_brackets, joins_left, joins_right,
  )
  proof if is_balanced(formula.cells) and has_brackets {
    trimming_balances(change, formula.cells, shape.kinds, group.opener + 1, start, end, group.end)
  } else if is_balanced(formula.cells) {
    levels.is_flat(shape.kinds, group.start, group.opener)
    trimming_balances(change, formula.cells, shape.kinds, group.start, start, end, group.end + 1)
  }

  change
}

// Returns the start and end of the argument that has this position, without the spaces around it.
// In front of the opener, that's the first argument.
pub fn argument_at(shape: Outline, group: Group, position: Size) -> (Size, Size) {
  proved require group.is_right_until(shape.kinds, shape.kinds.size), group.is_closed
  claim if result.0 < result.1 {
    group.opener < result.0
      and result.1 <= group.end
      and is_whole(shape.kinds, result.0, result.1)
      and shape.kinds[result.0 - 1] is not :quoted
      and shape.kinds[result.1] is not :quoted
  }

  shape.trimmed_argument(group, group.argument_index(position))
}

fn group_to_unwrap(formula: Formula, shape: Outline) -> Group {
  group = current_group(formula, shape) else fail Refusal.outside_brackets
  if has_quoted_name(shape, group) { fail Refusal.quoted_name }
  group
}

// The name in 'My Tools.xlam'!MARGIN(a) can't go whole, since unwrapping leaves that quote alone.
fn has_quoted_name(shape: Outline, group: Group) -> Bool {
  group.is_call() and shape.kinds.get(group.start - 1) is some(:quoted)
}
