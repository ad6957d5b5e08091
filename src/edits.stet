// The edits that aren't a single typed key: commands, fixes and pastes.
import ./balance { bracket_count, is_balanced }
import ./change { Change }
import ./commas
import ./fixes { Fix }
import ./formula { Formula }
import ./functions { Functions }
import ./grouping { Remark, groups_operators }
import ./highlight { current_group }
import ./layout
import ./moves
import ./outline { Outline }
import ./refusal { Refusal }
import ./spacing { reads_the_same }
import ./syntax { Cell, quoted_text, quoting_at_end }
import ./unwrapping
import ./values { values }

pub type Command = indent | outdent | pull | push | unwrap | keep | spread

pub data Edited { formula: Formula, remark: Remark? = none }

// The name has to be a whole one. Quoted text that's joined to its front would be part of it.
pub spec fn lacks_only_a_name(after: [Cell], before: [Cell], known: Functions) -> Bool {
  any opener in 0..before.size {
    syntax.kind_at(before, opener) is :opener and any start in 0..=opener {
      any end in start..=opener {
        outline.is_name_of(before, start, end, opener)
          and outline.may_be_called(before, start, end, opener, known)
          and (start == opener or syntax.kind_at(before, start - 1) is not :quoted)
          and values(after) == values(before[..start]) + values(before[end..])
      }
    }
  }
}

pub fn after_command(before: Formula, command: Command, known: Functions) -> Edited {
  claim never panics

  // While a quote is unfinished, the editor makes no structural changes.
  claim if quoting_at_end(before.cells) is not :outside { fails }

  // Quoted text, with any brackets in it, is never changed or reordered. Only keeping one argument
  // drops any.
  claim if succeeds and command is not :keep {
    quoted_text(result.formula.cells) == quoted_text(before.cells)
  }

  // No value is lost, added or reordered, except that unwrapping drops a call's whole name, and
  // keeping one argument drops the others too.
  claim if succeeds and command is not :unwrap | :keep {
    values(result.formula.cells) == values(before.cells)
  }

  claim if succeeds and command is :unwrap {
    lacks_only_a_name(result.formula.cells, before.cells, known)
  }

  // Brackets that balance still do.
  claim if succeeds and is_balanced(before.cells) { is_balanced(result.formula.cells) }

  // My decimal commas never become separators.
  claim if succeeds and commas.uses_semicolons(before) {
    if Outline(result.formula, known) returns shape {
      not commas.has_separating_comma(result.formula.cells, shape.kinds)
    }
  }

  claim if succeeds and before.remembers_semicolon { result.formula.remembers_as(before) }

  // Unwrapping never removes a named call's brackets if they group, or plain ones without saying
  // so.
  spec old_shape = Outline(before, known)
  claim if succeeds and command is :unwrap and current_group(before, old_shape) is some(group) {
    if not groups_operators(before.cells, old_shape.kinds, group) {
      result.remark is none
    } else if group.is_call() {
      bracket_count(result.formula.cells) == bracket_count(before.cells)
        and result.remark is some(:brackets_kept)
    } else {
      result.remark is some(:brackets_removed)
    }
  }

  // Keeping changes no token of the cursor's argument, and deletes nothing outside the call. It
  // treats brackets that group as unwrapping does.
  claim if succeeds and command is :keep {
    current_group(before, old_shape) is some(call)
      and call.is_closed
      and unwrapping.argument_at(old_shape, call, before.cursor) is (start, end)
      and call.opener < start < end <= call.end
      and (result.remark is not none) == groups_operators(before.cells, old_shape.kinds, call)
      and (result.remark is some(:brackets_kept)) == (result.remark is not none and call.is_call())
      and unwrapping.has_call_replaced(
        result.formula.cells,
        before.cells,
        call,
        unwrapping.kept_part(before.cells, call, start, end, result.remark is some(:brackets_kept)),
      )
  }

  claim if command is :spread and quoting_at_end(before.cells) is :outside {
    succeeds and reads_the_same(result.formula.cells, before.cells)
  }

  if before.has_unfinished_quote() { fail Refusal.unfinished_quote }
  shape = Outline(before, known)
  edited = match command {
    :indent => after_change(before, moves.indent(before, shape))
    :outdent => after_change(before, moves.outdent(before, shape))
    :pull => after_change(before, moves.pull(before, shape))
    :push => after_change(before, moves.push(before, shape))
    :unwrap => after_change(before, unwrapping.unwrap(before, shape))
    :keep => after_change(before, unwrapping.keep(before, shape))
    :spread => Edited { formula: layout.spread(before, known) }
  }

  Edited { remark: edited.remark, formula: commas.read_as_before(before, edited.formula) }
}

fn after_change(before: Formula, planned: Change) -> Edited {
  proved require quoting_at_end(before.cells) is :outside, planned.splits_no_quote(before.cells)

  Edited { formula: change.applied(before, planned), remark: planned.remark }
}

pub fn after_fix(before: Formula, fix: Fix, known: Functions) -> Formula {
  // However wrong a hint's guess is, its fix keeps my values, my quoted text and my balance.
  claim if succeeds { values(result.cells) == values(before.cells) }
  claim if succeeds { quoted_text(result.cells) == quoted_text(before.cells) }
  claim if succeeds and is_balanced(before.cells) { is_balanced(result.cells) }
  claim if quoting_at_end(before.cells) is not :outside { fails }

  // My decimal commas never become separators.
  claim if succeeds and commas.uses_semicolons(before) {
    if Outline(result, known) returns shape {
      not commas.has_separating_comma(result.cells, shape.kinds)
    }
  }

  if before.has_unfinished_quote() { fail Refusal.unfinished_quote }
  planned = fixes.make_fix(before, Outline(before, known), fix)
  commas.read_as_before(before, change.applied(before, planned))
}

// A paste goes in as it is, even if its brackets don't balance. Unless it's only a small piece,
// such as a cell's address, the formula is then spread out.
pub fn after_paste(before: Formula, pasted: [Cell], known: Functions) -> Formula {
  claim never panics

  spec expected = before.cells[..before.cursor] + pasted + before.cells[before.cursor..]
  claim reads_the_same(result.cells, expected)
  claim if quoting_at_end(expected) is not :outside { result.cells == expected }
  claim result.remembers_as(before)

  if before.cells.is_empty() { return layout.spread(before.with_cells(pasted, 0), known) }

  plain = before.with_inserted(pasted)
  has_structure = pasted.any(cell => cell is :char('(' | ')' | '{' | '}' | '\n'))
  if before.has_unfinished_quote() or before.is_in_quote() or not has_structure { return plain }
  layout.spread(plain, known)
}
