// Changes the spaces and line breaks of a formula without changing its tokens.
import ./balance { nesting }
import ./semicolons { semicolons }
import ./syntax { Cell, Kind, quoted_text, quoting_at_end }
import ./values { values }

pub type Gap = nothing | space | line_break

// The tokens so far, the kind of the last one, and whether any space has followed it.
pub spec data Reading { tokens: List<List<Char>>, last: Kind, has_space: Bool }

// A token is a bracket, a separator, or an unbroken run of word characters, of operators or of
// quoted text. Space between two values is a token too, since `A1:B5 B2:C9` is where they overlap.
pub spec fn reading(cells: [Cell]) -> Reading {
  cell = cells.last() else return Reading { tokens: [], last: :blank, has_space: false }
  before = reading(cells[..cells.size - 1])
  kind = quoting_at_end(cells[..cells.size - 1]).kind_of(cell)
  if kind is :blank | :line_break { return Reading { ..before, has_space: true } }

  char = if cell is :char(written) { written } else { '\n' }
  continues = not before.has_space and kind == before.last and kind is :word | :operator | :quoted
  overlaps = before.has_space
    and before.last is :word | :quoted | :closer
    and kind is :word | :quoted | :opener
  tokens = if continues and before.tokens.last() is some(token) {
    before.tokens[..before.tokens.size - 1] + [token + [char]]
  } else if overlaps {
    before.tokens + [[' '], [char]]
  } else {
    before.tokens + [[char]]
  }

  Reading { tokens, last: kind, has_space: false }
}

pub spec fn tokens(cells: [Cell]) -> List<List<Char>> { reading(cells).tokens }

// Returns whether two formulas differ only in spacing that means nothing.
pub spec fn reads_the_same(a: [Cell], b: [Cell]) -> Bool {
  tokens(a) == tokens(b)
    and quoted_text(a) == quoted_text(b)
    and values(a) == values(b)
    and nesting(a) == nesting(b)
    and quoting_at_end(a) == quoting_at_end(b)
}

// Returns whether it would change the formula to add or remove a space between these two.
pub table space_matters(left: Kind, right: Kind) -> Bool {
  :word or :quoted or :closer | :word or :quoted or :opener => true
  :operator                   | :operator                   => true
  _                           | _                           => false
}

// Replaces the space before each cell with the gap that's wanted there. A wish is ignored inside a
// quote and wherever space matters, so no choice of gaps can damage the formula.
pub fn respaced(cells: [Cell], wanted: [Gap]) -> List<Cell> {
  require wanted.size == cells.size
  claim reads_the_same(result, cells)
  claim semicolons(result) == semicolons(cells)
  claim if wanted.all(gap => gap is not :line_break) and quoting_at_end(cells) is :outside {
    result.all(cell => cell is :char(_))
  }

  var out = List<Cell>(), quoting = syntax.Quoting.outside, last = Kind.blank, has_space = false
  for at, cell in cells {
    invariant quoting == quoting_at_end(cells[..at]) and quoting == quoting_at_end(out)
    invariant reading(cells[..at]).last == last and reading(out).last == last
    invariant reading(cells[..at]).has_space == has_space and not reading(out).has_space
    invariant reading(out).tokens == reading(cells[..at]).tokens
    invariant quoted_text(out) == quoted_text(cells[..at]) and values(out) == values(cells[..at])
    invariant nesting(out) == nesting(cells[..at]) and semicolons(out) == semicolons(cells[..at])
    invariant quoting is :outside or (last is :quoted and not has_space)

    kind = quoting.kind_of(cell)
    if kind.is_space() {
      has_space = true
      continue
    }

    gap: Gap = if not space_matters(last, kind) {
      wanted[at]
    } else if has_space {
      :space
    } else {
      :nothing
    }

    match gap {
      :nothing => {}
      :space => out.push(:char(' '))
      :line_break => out.push(:line_break(0))
    }

    out.push(cell)
    (quoting, last, has_space) = (quoting.after(cell), kind, false)
  }

  out
}

// Returns the formula as one line, with only the spaces that matter.
pub fn collapsed(cells: [Cell]) -> List<Cell> {
  claim reads_the_same(result, cells)
  claim if quoting_at_end(cells) is :outside { result.all(cell => cell is :char(_)) }

  respaced(cells, List.filled(cells.size, Gap.nothing))
}
