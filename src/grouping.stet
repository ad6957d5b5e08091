// Which brackets group, so that taking them away could change the order of working. Operators
// aren't ranked, since a spare pair does no harm.
import ./levels { level, only_spaces }
import ./outline { Group }
import ./syntax { Cell, Kind }

// The colon of a range doesn't count, and nor does the formula's leading =.
spec fn is_operator_at(cells: [Cell], kinds: [Kind], at: Int) -> Bool {
  cells.get(at) is some(:char('+' | '-' | '*' | '/' | '^' | '&' | '=' | '<' | '>' | '%'))
    and syntax.is_outside_quotes(cells, at)
    and not (cells[at] is :char('=') and only_spaces(kinds, 0, at))
}

// The brackets are round, an operator stands beside the call, and another directly inside it.
pub spec fn groups_operators(cells: [Cell], kinds: [Kind], group: Group) -> Bool {
  cells.get(group.opener) is some(:char('('))
    and (any at in 0..cells.size {
      is_operator_at(cells, kinds, at)
        and (only_spaces(kinds, at + 1, group.start) or only_spaces(kinds, group.end + 1, at))
    })
    and any at in group.opener + 1..group.end {
      is_operator_at(cells, kinds, at) and level(kinds, at) == level(kinds, group.opener + 1)
    }
}
