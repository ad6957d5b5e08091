// How commas are read: as separators, or as decimal points.
//
// Where 1.5 is written 1,5, arguments are divided by semicolons. Those in braces divide an array's
// rows in any country, so only a loose one, which isn't directly in braces, shows that a formula
// uses semicolons. Each of its commas is then part of a number.
//
// Typing or deleting a semicolon may change that reading, but a command or a fix mustn't. So each
// ends in `read_as_before`. If it took the last loose semicolon, the formula remembers that it had
// one, and `Formula.with_cells` hands that on to every later version until one is empty.
import ./formula { Formula }
import ./levels { kinds_agree }
import ./refusal { Refusal }
import ./semicolons { semicolons }
import ./syntax { Cell, Kind }

pub spec fn has_separating_comma(cells: [Cell], kinds: [Kind]) -> Bool {
  any at in 0..cells.size {
    cells[at] is :char(',') and kinds.get(at) is some(:separator)
  }
}

// Returns whether semicolons divide the arguments, whether or not the formula has any comma.
pub fn uses_semicolons(formula: Formula) -> Bool {
  claim result == (formula.remembers_semicolon or semicolons(formula.cells).has_loose)

  if formula.remembers_semicolon { return true }

  cells = formula.cells
  var open = List<Cell>()
  for at, kind in syntax.kinds_of(cells) {
    invariant semicolons(cells[..at]).open == open and not semicolons(cells[..at]).has_loose

    match kind {
      :opener => open.push(cells[at])
      :closer => _ = open.pop()
      :separator if cells[at] is :char(';') and open.last() is not some(:char('{')) => return true
      else => {}
    }
  }

  false
}

// Returns what to put between two arguments.
pub fn separator_for(formula: Formula) -> Cell {
  if uses_semicolons(formula) { :char(';') } else { :char(',') }
}

// Returns the kind of each cell, with a decimal comma as part of its word.
pub fn kinds_in(formula: Formula) -> List<Kind> {
  claim kinds_agree(result, formula.cells)
  claim if uses_semicolons(formula) { not has_separating_comma(formula.cells, result) }

  cells = formula.cells
  var kinds = syntax.kinds_of(cells)
  if uses_semicolons(formula) {
    for at, edit kind in kinds {
      if kind is :separator and cells[at] is :char(',') { kind = :word }
    }
  }

  kinds
}

// Returns what a command or a fix has made, with its commas read as they were before. It fails if
// an array's semicolon has come loose among commas, which would change how every call is read.
pub fn read_as_before(before: Formula, take after: Formula) -> Formula {
  claim if succeeds { result.cells == (old after).cells }
  claim if succeeds and (old after).remembers_semicolon { result.remembers_semicolon }
  claim if uses_semicolons(before) == uses_semicolons(old after) { succeeds }
  claim if uses_semicolons(before) {
    succeeds and (result.cells.is_empty() or uses_semicolons(result))
  }

  match (uses_semicolons(before), uses_semicolons(after)) {
    (true, false) => after.remember_semicolon()
    (false, true) if has_unquoted_comma(after.cells) => fail Refusal.loose_semicolon
    else => {}
  }

  after
}

fn has_unquoted_comma(cells: [Cell]) -> Bool {
  for at, kind in syntax.kinds_of(cells) {
    if kind is :separator and cells[at] is :char(',') { return true }
  }

  false
}
