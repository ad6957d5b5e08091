// The structure of a formula: which brackets pair up, and where their arguments are. It's worked
// out for any text, whether or not the brackets balance.
//
// A position is the gap before the cell with that index, so it can also be the formula's size.
part outline_rules

import unicode
import ./balance { is_balanced, levels_count_owed }
import ./commas { has_separating_comma, uses_semicolons }
import ./formula { Formula }
import ./functions { Functions }
import ./levels { is_whole, kinds_agree, level, only_spaces, stays_inside }
import ./syntax { Cell, Kind, kind_at }

// A pair of brackets, with the name before them if they're a call.
pub data Group {
  start: Size,     // where the name begins, or else the opener
  name_end: Size,  // Only spacing stands between this and the opener.
  opener: Size,
  end: Size,  // the closer, or else the end of the formula
  is_closed: Bool = false,
  parent: Size?,  // an index into the outline's groups
  separators: List<Size> = [],
  is_empty: Bool = true,
}

pub fn Group.is_call(self) -> Bool { @start < @opener }

pub fn Group.name(self, cells: [Cell]) -> Text { syntax.text_of(cells[@start..@name_end]) }

// Only such a closer may be blamed or fixed. A brace is an array's, even if it pairs up wrongly.
pub fn Group.is_round_pair(self, cells: [Cell]) -> Bool {
  @is_closed and cells[@opener] is :char('(') and cells[@end] is :char(')')
}

// Returns what to call the group in a message.
pub fn Group.display_name(self, cells: [Cell]) -> Text {
  if @is_call() { return @name(cells) }
  syntax.text_of([cells[@opener], :char('…'), closer_for(cells[@opener])])
}

pub fn Group.argument_count(self) -> Int {
  if @is_empty { 0 } else { @separators.size + 1 }
}

// Returns the index of the argument that has this position.
pub fn Group.argument_index(self, position: Size) -> Size {
  @separators.partition_point(at => at < position)
}

// An argument's start and end take in the spaces around it.
pub fn Group.argument_start(self, index: Size) -> Size {
  if index == 0 { @opener + 1 } else { @separators[index - 1] + 1 }
}

pub fn Group.argument_end(self, index: Size) -> Size {
  if index == @separators.size { @end } else { @separators[index] }
}

pub data Outline {
  kinds: List<Kind>,
  groups: List<Group> = [],             // in the order of their openers
  loose_separators: List<Size> = [],    // those outside every group
  stray_closers: List<Size> = [],       // those that close nothing
  mismatched_closers: List<Size> = [],  // as in (1}
}

pub fn Outline.new(formula: Formula, known: Functions) -> Outline {
  claim result.describes(formula.cells)
  claim every group in result.groups {
    may_be_called(formula.cells, group.start, group.name_end, group.opener, known)
  }

  claim if uses_semicolons(formula) { not has_separating_comma(formula.cells, result.kinds) }

  cells = formula.cells
  var outline = Outline { kinds: commas.kinds_in(formula) }, open = List<Size>()
  spec kinds = outline.kinds
  for at in 0..cells.size {
    invariant outline.kinds == kinds and outline.has_groups_until(at)
    invariant every group in outline.groups {
      may_be_called(cells, group.start, group.name_end, group.opener, known)
    }

    invariant are_open(open, outline.groups, kinds, at)

    kind = outline.kinds[at]
    if kind.is_space() { continue }

    if open.last() is some(index) {
      edit group = outline.groups[index]
      if kind is :closer {
        (group.end, group.is_closed) = (at, true)
        _ = open.pop()
        if cells[at] != closer_for(cells[group.opener]) { outline.mismatched_closers.push(at) }
      } else {
        group.is_empty = false
        if kind is :separator { group.separators.push(at) }
      }
    } else if kind is :closer {
      outline.stray_closers.push(at)
    } else if kind is :separator {
      outline.loose_separators.push(at)
    }

    if kind is :opener {
      (start, name_end) = name_before(cells, outline, known, at)
      outline.groups.push(Group {
        start,
        name_end,
        opener: at,
        end: cells.size,
        parent: open.last(),
      })

      open.push(outline.groups.size - 1)
    }
  }

  proof if is_balanced(cells) { levels_count_owed(cells, kinds) }
  outline
}

pub fn closer_for(opener: Cell) -> Cell {
  if opener is :char('{') { :char('}') } else { :char(')') }
}

// Returns the start and end of the name that this bracket calls. A space may intersect two ranges,
// so only a known function's name reaches across one.
fn name_before(cells: [Cell], shape: Outline, known: Functions, opener: Size) -> (Size, Size) {
  proved require kinds_agree(shape.kinds, cells),
    opener < cells.size,
    shape.kinds[opener] is :opener
  claim is_name_of(cells, result.0, result.1, opener)
  claim may_be_called(cells, result.0, result.1, opener, known)

  if cells[opener] is not :char('(') { return (opener, opener) }
  end = shape.before_spaces(opener)
  var start = end
  while start > 0 and shape.kinds[start - 1] is :word and is_name_part(cells[start - 1]) {
    start -= 1
  }

  // A number in front of a bracket is a value, which unwrapping mustn't take for a name.
  is_call = start < end
    and cells[start] is not :char('0'..='9' | '.')
    and (end == opener or known.arity_of(syntax.text_of(cells[start..end])) is not none)
  if is_call { (start, end) } else { (opener, opener) }
}

// A name may have a prefix, as in @SUM and Book.xlam!MARGIN.
pub fn is_name_part(cell: Cell) -> Bool {
  match cell {
    :char('A'..='Z' | 'a'..='z' | '0'..='9' | '_' | '.' | '@' | '!') => true
    :char(char) if char > '\x7f' => not (char.is_space() or unicode.is_punctuation_or_symbol(char))
    else => false
  }
}

pub fn Outline.is_balanced(self) -> Bool {
  @stray_closers.is_empty()
    and @mismatched_closers.is_empty()
    and @groups.all(group => group.is_closed)
}

// Returns the innermost group that has this position between its brackets.
pub fn Outline.group_around(self, position: Size) -> Group? {
  claim if result is some(group) { @groups.has(group) and group.opener < position <= group.end }
  claim if @has_groups_until(@kinds.size) and result is some(group) {
    level(@kinds, position) == level(@kinds, group.opener + 1)
  }

  proof if @has_groups_until(@kinds.size) and position <= @kinds.size {
    innermost_has_group(self, position)
  }

  @groups.last_where(group => group.opener < position <= group.end)
}

// Returns the call that has spacing after its name, if that's just in front of this position.
pub fn Outline.call_split_at(self, position: Size) -> Group? {
  claim if result is some(call) { @groups.has(call) and call.name_end < position }

  call = try @groups.get(@groups.partition_point(group => group.opener < position))
  if call.name_end < position { call } else { none }
}

// Returns the first cell of this kind that isn't in a group that opens after `start`, or between a
// call's name and its bracket. If there's none before the end of the group around `start`, it
// returns that end.
pub fn Outline.next_at_same_depth(self, start: Size, wanted: Kind) -> Size {
  claim if start <= @kinds.size { stays_inside(@kinds, start, result) }
  claim result == @kinds.size
    or (level(@kinds, result) == level(@kinds, start)
      and (@kinds[result] == wanted or @kinds[result] is :closer))

  var depth = 0
  for at in start..@kinds.size {
    invariant if start <= @kinds.size {
      stays_inside(@kinds, start, at) and level(@kinds, at) == level(@kinds, start) + depth
    }

    kind = @kinds[at]
    if depth == 0 and (kind is :closer or (kind == wanted and @call_split_at(at + 1) is none)) {
      return at
    }

    if kind is :opener { depth += 1 }
    if kind is :closer { depth -= 1 }
  }

  @kinds.size
}

// Returns the start and end of an argument, without the spaces around it. If it's empty, the start
// is the separator or bracket that ends it, and the end is no further on.
pub fn Outline.trimmed_argument(self, group: Group, index: Size) -> (Size, Size) {
  (@after_spaces(group.argument_start(index)), @before_spaces(group.argument_end(index)))
}

pub fn Outline.before_spaces(self, position: Size) -> Size {
  require position <= @kinds.size
  claim only_spaces(@kinds, result, position) and (result == 0 or not @kinds[result - 1].is_space())
  claim is_whole(@kinds, result, position)

  if @kinds[..position].find_last_where(kind => not kind.is_space()) is some(at) {
    at + 1
  } else {
    0
  }
}

pub fn Outline.after_spaces(self, position: Size) -> Size {
  require position <= @kinds.size
  claim only_spaces(@kinds, position, result)
    and (result == @kinds.size or not @kinds[result].is_space())
  claim is_whole(@kinds, position, result)

  position
    + (@kinds[position..].find_where(kind => not kind.is_space()) else @kinds.size - position)
}
