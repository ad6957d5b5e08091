// A formula's parts, which the tests of commands and fixes compare before and after.
import ./formula { Formula }
import ./helpers { outline_of }
import ./syntax { Cell }

// Returns the words, quotes and operators, divided as a spreadsheet would divide them.
pub fn terms(cells: [Cell]) -> List<Text> {
  var found = List<Text>(), last_kind = syntax.Kind.blank
  for at, kind in syntax.kinds_of(cells) {
    text = syntax.text_of(cells[at..=at])
    if kind is :word | :quoted | :operator {
      continues = kind == last_kind
        and (kind is not :operator or found[found.size - 1] + text is "<>" | "<=" | ">=")
      if continues { found[found.size - 1].add(text) } else { found.push(text) }
    }

    last_kind = kind
  }

  found
}

// Returns the commas and semicolons outside quotes, but for the one at `skipped`.
pub fn separators(formula: Formula, skipped: Int = -1) -> List<Cell> {
  kinds = syntax.kinds_of(formula.cells)
  List
    .filled_by(kinds.size, at => at)
    .filter(at => kinds[at] is :separator and at != skipped)
    .map(at => formula.cells[at])
}

// Returns whether the only separator that's missing is one that follows an empty call.
pub fn lacks_separator_after_empty_call(fewer: Formula, more: Formula) -> Bool {
  shape = outline_of(more)
  shape.groups.filter(group => group.is_empty and group.is_closed).any(group => {
    separators(fewer) == separators(more, skipped: shape.after_spaces(group.end + 1))
  })
}

pub fn unpaired_brackets(formula: Formula) -> Int {
  shape = outline_of(formula)
  shape.stray_closers.size + shape.groups.count(group => not group.is_closed)
}
