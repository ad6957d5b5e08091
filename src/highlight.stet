// Which call is highlighted. It's the one that pulling, pushing and unwrapping act on.
import ./formula { Formula }
import ./outline { Group, Outline }

// Returns the group whose name or opener the cursor is on, or else the one around the cursor.
pub fn current_group(formula: Formula, shape: Outline) -> Group? {
  claim if result is some(group) { shape.groups.has(group) }

  // At the start of a line such as =IF( the cursor counts as being on the name.
  var position = formula.cursor
  if formula.is_at_line_start() {
    while shape.kinds.get(position) is some(:operator | :blank) { position += 1 }
  }

  shape.groups.first_where(group => group.start <= position <= group.opener)
    else shape.group_around(position)
}
