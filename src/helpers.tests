// Tests write a formula as it's shown, with a | for the cursor.
import unicode
import ./edits { Command }
import ./formula { Formula }
import ./functions { Functions }
import ./highlight { current_group }
import ./hints { Hint }
import ./layout
import ./outline { Group, Outline }
import ./spacing
import ./syntax { Cell }

pub const built_in = Functions.built_in()

// Each line of the picture is a line of the formula. With no |, the cursor is at the start.
pub fn drawn(picture: Str) -> Formula {
  var cells = List<Cell>(), cursor: Size = 0
  for number, line in picture.split('\n').list() {
    text = line.trim_start()
    if number > 0 { cells.push(:line_break((line.size - text.size) / 2)) }
    for char in text.chars {
      if char == '|' { cursor = cells.size } else { cells.push(:char(char)) }
    }
  }

  Formula(cells, cursor)
}

pub fn picture_of(shown: Formula) -> Text {
  "{syntax.text_of(shown.cells[..shown.cursor])}|{syntax.text_of(shown.cells[shown.cursor..])}"
}

// Returns the formula as it's laid out on loading.
pub fn spread_out(text: Str, cursor: Size = 0) -> Formula {
  layout.spread(Formula(syntax.cells_of(text), cursor), built_in)
}

pub fn outline_of(shown: Formula) -> Outline { Outline(shown, built_in) }

pub fn hints_in(formula: Formula) -> List<Hint> { hints.Findings(formula, built_in).hints }

pub fn one_line(cells: [Cell]) -> Text { syntax.text_of(spacing.collapsed(cells)) }

// Returns the picture that the command makes of this one.
pub fn after(command: Command, picture: Str) -> Text {
  picture_of(edits.after_command(drawn(picture), command, built_in).formula)
}

// Returns the highlighted call, and all that's between the separators on each side of the cursor.
pub fn call_and_argument(formula: Formula) -> (Group, List<Cell>) {
  call = current_group(formula, outline_of(formula)) else panic("there's no call to unwrap")
  start = call.separators.last_where(at => at < formula.cursor) else call.opener
  end = call.separators.first_where(at => at >= formula.cursor) else call.end
  (call, copy formula.cells[start + 1..end])
}

// Generated formulas are made of these, in any order, so most of them are broken in some way.
pub table Piece | text: Str {
  call          | "IF("
  other_call    | "AND("
  open          | "("
  close         | ")"
  close_too     | "),"
  comma         | ","
  semicolon     | ";"
  array         | `{`
  array_end     | `}`
  cell          | "A1"
  long_name     | "Quarterly_sales_before_returns"
  plus          | "+"
  less          | "<"
  space         | " "
  newline       | "\n"
  words         | `"a ("")"`
  sheet         | `'b ,)'`
  column        | "[c (]"
}

// Few enough to draw the screen for each key. test/run.py has the long formulas.
pub type Pieces = List<Piece> where it.size <= 24

pub fn joined(pieces: [Piece]) -> Text { pieces.map(piece => piece.text).join("") }

// Unicode's category Zs, from its own tables.
pub const space_separators = chars_in(unicode.category_ranges("Zs") else panic("Zs isn't known"))

// Each range is its first code and its last.
fn chars_in(ranges: [Int]) -> List<Char> {
  ranges.chunks(2)
    .list()
    .flat_map(range => List.filled_by(range[1] - range[0] + 1, offset => range[0] + offset))
    .filter_map(code => Char.of(u32(code)))
}

// Puts another kind of space in place of each dot.
pub fn with_spaces(text: Str, space: Str = "\u{a0}") -> Text { text.replace("·", space) }
