// Finds the name of the argument at a place in the formula. A name is only ever drawn, and is never
// one of the formula's cells.
import ./functions { Functions }
import ./outline { Group, Outline }
import ./syntax { Cell }

// Returns the name of the call's argument that has this position.
pub fn name_at(cells: [Cell], known: Functions, call: Group, position: Size) -> Text? {
  named = try known.parameters_of(call.name(cells))
  named.at(call.argument_index(position), call.argument_count())?.name
}

// Returns the name of the argument that begins where this line does.
pub fn for_line(cells: [Cell], shape: Outline, known: Functions, line_start: Size) -> Text? {
  call = try shape.group_around(line_start)
  (start, _) = shape.trimmed_argument(call, call.argument_index(line_start))
  if start == line_start { name_at(cells, known, call, line_start) } else { none }
}
