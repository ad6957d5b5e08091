// The state of an editing session. This module knows nothing about keys.
import ./edits { Command }
import ./formula { Formula }
import ./layout
import ./motion { Motion }
import ./syntax
import ./typing { Typing }

pub type Editor {
  pub readonly formula: Formula,
  pub notice: Text = "",  // what came of the last key, if that needs saying
  pub top_row: Int = 0,
  pub left_column: Int = 0,
  pub page_rows: Size = 1,
  goal_column: Int? = none,  // kept while the cursor only goes up and down
}

pub fn Editor.new(text: Str) -> Editor {
  Editor { formula: layout.spread(syntax.cells_of(text), 0) }
}

pub fn Editor.move(edit self, step: Motion) {
  goal_column = @goal_column else motion.column_of(@formula, @formula.cursor)
  @formula.move_cursor(motion.destination(@formula, step, goal_column))
  @goal_column = if step is :rows(_) { goal_column } else { none }
}

pub fn Editor.run(edit self, command: Command) {
  @formula = edits.after_command(@formula, command) catch refusal {
    @notice = refusal.message
    return
  }

  @goal_column = none
}

pub fn Editor.press(edit self, key: Typing) {
  @formula = typing.after_typing(@formula, key) catch refusal {
    @notice = refusal.message
    return
  }

  @goal_column = none
}
