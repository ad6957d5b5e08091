// Spreads a formula into an indented shape. This only chooses where lines should break, and leaves
// it to `spacing.respaced` to keep the tokens.
import ./formula { Formula }
import ./functions { Functions }
import ./outline { Outline }
import ./semicolons { semicolons }
import ./spacing { Gap, reads_the_same, tokens }
import ./syntax { Cell, Kind, quoting_at_end }

// A call with more characters than this is spread out, and a longer line breaks at its next
// operator.
const comfortable_width = 48

// Lays the whole formula out afresh. The cursor stays with the token that it was at.
pub fn spread(before: Formula, known: Functions) -> Formula {
  claim reads_the_same(result.cells, before.cells) and result.remembers_as(before)
  claim semicolons(result.cells) == semicolons(before.cells)
  claim if quoting_at_end(before.cells) is not :outside { result.cells == before.cells }
  claim if before.cells.is_empty() { result.cells.is_empty() }

  if before.has_unfinished_quote() { return before }
  spaced = spacing.respaced(before.cells, wanted_gaps(before, known))
  before.with_cells(spaced, same_position(before.cells, before.cursor, spaced))
}

// Spreading a formula out and collapsing it again keeps every token, in order.
pub proof fn round_trip(cells: [Cell], known: Functions) {
  claim if Formula(cells, 0) returns plain and spread(plain, known) returns laid_out {
    if spacing.collapsed(laid_out.cells) returns line { tokens(line) == tokens(cells) }
  }
}

// Returns the position in `after` that's like `position` in `before`, where the two differ only in
// their spacing.
fn same_position(before: [Cell], position: Size, after: [Cell]) -> Size {
  var to_pass = syntax.kinds_of(before[..position]).count(kind => not kind.is_space())
  for at, kind in syntax.kinds_of(after) {
    if kind.is_space() { continue }
    if to_pass == 0 { return at }
    to_pass -= 1
  }

  after.size
}

fn wanted_gaps(formula: Formula, known: Functions) -> List<Gap> {
  cells = formula.cells
  shape = Outline(formula, known)
  spread_openers = openers_to_spread(shape)
  var gaps = List.filled(cells.size, Gap.nothing)
  var open_are_spread = List<Bool>(), follows_spread_group = false
  var last = Kind.blank, line_width = 0
  for at, kind in shape.kinds {
    if kind.is_space() { continue }

    may_break = open_are_spread.last() else true
    is_crowded = follows_spread_group or line_width > comfortable_width
    had_space = at > 0 and shape.kinds[at - 1].is_space()
    gaps[at] = match (last, kind) {
      (:blank, _) | (_, :closer) => :nothing
      (:opener, _) | (:separator, _) if may_break => :line_break
      (:separator, _) => :space
      (:opener, _) | (_, :separator) => :nothing
      (:word | :quoted | :closer, :operator)
        if may_break and is_crowded and reads_well_first(cells, at) => :line_break
      else => if had_space { :space } else { :nothing }
    }

    line_width = if gaps[at] is :line_break { 1 } else { line_width + 1 }
    follows_spread_group = kind is :closer and (open_are_spread.pop() else false)
    if kind is :opener { open_are_spread.push(spread_openers.has(at)) }
    last = kind
  }

  gaps
}

// A group gets a line for each argument if it's long, or if it has two of these: several arguments,
// a call inside it, and being an outermost call. So LEN(TRIM(A1)) stays whole inside another call.
fn openers_to_spread(shape: Outline) -> Set<Size> {
  proved require shape.has_groups_until(shape.kinds.size)
  proved require every index, group in shape.groups { (group.parent else -1) < index }

  // Spaces aren't measured, so that spreading a second time changes nothing.
  var width_before: List<Int> = [0]
  for at, kind in shape.kinds {
    invariant width_before.size == at + 1 and every width in width_before { 0 <= width <= at }

    width_before.push(width_before[at] + if kind.is_space() { 0 } else { 1 })
  }

  var openers = Set<Size>(), holds_call = List.filled(shape.groups.size, false)
  for index, group in reverse shape.groups {  // Children come before their parents this way.
    if group.is_empty { continue }

    is_long = width_before[group.end] - width_before[group.start] > comfortable_width
    is_outermost_call = group.parent is none and group.is_call()
    reasons = [group.argument_count() > 1, holds_call[index], is_outermost_call]
    if is_long or reasons.count(applies => applies) >= 2 { openers.add(group.opener) }

    parent = group.parent else continue
    if group.is_call() or holds_call[index] { holds_call[parent] = true }
    if openers.has(group.opener) { openers.add(shape.groups[parent].opener) }
  }

  openers
}

// Returns whether this operator can begin a line. Those in A1:B2, 5%, 1E+9 and #N/A can't.
fn reads_well_first(cells: [Cell], operator: Size) -> Bool {
  before = cells[..operator]
  match cells[operator] {
    :char(':' | '%') => false
    :char('+' | '-') => before.last_items(2) is not [:char('0'..='9' | '.'), :char('e' | 'E')]
    :char('/') =>
      not ["#N", "#DIV"].any(name => syntax.text_of(before.last_items(name.size)) == name)
    else => true
  }
}
