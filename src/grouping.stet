// Which brackets group, so that taking them away could change the order of working. Operators
// aren't ranked, since a spare pair does no harm.
import ./levels { kinds_agree, level, only_spaces }
import ./outline { Group, Outline }
import ./syntax { Cell, Kind }

// The colon of a range doesn't count, and nor does the formula's leading =.
spec fn is_operator_at(cells: [Cell], kinds: [Kind], at: Int) -> Bool {
  cells.get(at) is some(:char('+' | '-' | '*' | '/' | '^' | '&' | '=' | '<' | '>' | '%'))
    and syntax.is_outside_quotes(cells, at)
    and not (cells[at] is :char('=') and only_spaces(kinds, 0, at))
}

// The brackets are round, an operator stands beside the call, and another directly inside it.
pub spec fn groups_operators(cells: [Cell], kinds: [Kind], group: Group) -> Bool {
  cells.get(group.opener) is some(:char('('))
    and (any at in 0..cells.size {
      is_operator_at(cells, kinds, at)
        and (only_spaces(kinds, at + 1, group.start) or only_spaces(kinds, group.end + 1, at))
    })
    and has_operator_inside(cells, kinds, group)
}

spec fn has_operator_inside(cells: [Cell], kinds: [Kind], group: Group) -> Bool {
  any at in group.opener + 1..group.end {
    is_operator_at(cells, kinds, at) and level(kinds, at) == level(kinds, group.opener + 1)
  }
}

// What the user is told on unwrapping brackets that group. It gets only one row if there's a hint.
pub table Remark   | message: Str {
  brackets_kept    | "The brackets were kept, as they group."
  brackets_removed | "The order of working may have changed."
}

pub fn remark_for(cells: [Cell], shape: Outline, group: Group) -> Remark? {
  proved require shape.describes(cells), shape.groups.has(group)
  claim (result is not none) == groups_operators(cells, shape.kinds, group)
  claim if result is some(remark) { (remark is :brackets_kept) == group.is_call() }

  if cells[group.opener] is not :char('(') { return none }
  is_beside_operator = is_operator(cells, shape, shape.before_spaces(group.start) - 1)
    or (group.is_closed and is_operator(cells, shape, shape.after_spaces(group.end + 1)))
  if not (is_beside_operator and holds_operator(cells, shape, group)) { return none }
  if group.is_call() { :brackets_kept } else { :brackets_removed }
}

fn holds_operator(cells: [Cell], shape: Outline, group: Group) -> Bool {
  proved require shape.describes(cells), shape.groups.has(group)
  claim result == has_operator_inside(cells, shape.kinds, group)

  var depth = 0
  for at in group.opener + 1..group.end {
    invariant depth == level(shape.kinds, at) - level(shape.kinds, group.opener + 1)

    if depth == 0 and is_operator(cells, shape, at) { return true }
    if shape.kinds[at] is :opener { depth += 1 }
    if shape.kinds[at] is :closer { depth -= 1 }
  }

  false
}

fn is_operator(cells: [Cell], shape: Outline, at: Int) -> Bool {
  proved require kinds_agree(shape.kinds, cells)
  claim result == is_operator_at(cells, shape.kinds, at)

  if shape.kinds.get(at) is not some(:operator) { return false }
  match cells[at] {
    :char(':') => false
    :char('=') => shape.before_spaces(at) > 0
    else => true
  }
}
