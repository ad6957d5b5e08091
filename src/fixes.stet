// Works out the change that a hint's fix asks for. suspects.stet and misfits.stet choose the fix.
import ./balance { is_balanced }
import ./change { Change, is_harmless, is_ready }
import ./formula { Formula }
import ./levels { is_whole }
import ./moves { end_of_pull, extended, shortened }
import ./outline { Group, Outline }
import ./syntax { is_outside_quotes }

// How a hint would move a closer: back to a separator or an operator that stands directly in its
// group, or on by some pulls.
pub type Fix = close_before(at: Size) | pull(closer: Size, times: Int)

// One closer moves as the fix says, and the cursor goes to it.
pub fn make_fix(formula: Formula, shape: Outline, fix: Fix) -> Change {
  proved require is_ready(formula, shape)
  require if fix is :close_before(at) { shape.kinds.get(at) is some(:separator | :operator) }
  claim if succeeds {
    is_harmless(result, formula) and result.keeps_balance(formula.cells)
  }

  // It moves one closer, which isn't a brace and doesn't close one.
  claim if succeeds {
    any group in shape.groups {
      group.is_closed
        and formula.cells[group.opener] is :char('(')
        and formula.cells[group.end] is :char(')')
        and result.moves_bracket(formula.cells, group.end, result.cursor)
    }
  }

  match fix {
    :close_before(at) => {
      end = shape.before_spaces(at)
      Change {
        ..shortened(formula, shape, round_pair_around(formula, shape, at), end),
        cursor: end,
      }
    }
    :pull(closer, times) => {
      group = round_pair_around(formula, shape, closer)
      var end: Size = group.end + 1
      for _ in 0..times {
        invariant is_outside_quotes(formula.cells, end) and shape.before_spaces(end) == end
        invariant if is_balanced(formula.cells) { is_whole(shape.kinds, group.end + 1, end) }

        end = end_of_pull(formula, shape, end)
      }

      Change { ..extended(formula, shape, group, end), cursor: end }
    }
  }
}

fn round_pair_around(formula: Formula, shape: Outline, position: Size) -> Group {
  if shape.group_around(position) is some(group) and group.is_round_pair(formula.cells) {
    return group
  }

  panic("only a pair of round brackets has a fix")
}
