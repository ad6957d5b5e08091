// What an outline is proved to say about its formula. The commands rely on this.
part of outline

pub spec fn Outline.describes(self, cells: [Cell]) -> Bool {
  kinds_agree(@kinds, cells)
    and @has_groups_until(@kinds.size)
    and (not is_balanced(cells) or is_whole(@kinds, 0, @kinds.size))
    and every index, group in @groups {
      is_name_of(cells, group.start, group.name_end, group.opener)
        and (group.parent else -1) < index
    }
}

// A name may be empty. It holds no separator or operator, isn't a number, and has at most spacing
// between it and its bracket.
pub spec fn is_name_of(cells: [Cell], start: Int, end: Int, opener: Int) -> Bool {
  0 <= start <= end <= opener < cells.size
    and (start < end or end == opener)
    and cells[start] is not :char('0'..='9' | '.')
    and (every at in start..end { is_name_part(cells[at]) and kind_at(cells, at) is :word })
    and every at in end..opener { kind_at(cells, at) is :blank | :line_break }
}

// A name that's apart from its bracket is that of a known function.
pub spec fn may_be_called(
  cells: [Cell],
  start: Int,
  end: Int,
  opener: Int,
  known: Functions,
) -> Bool {
  end == opener
    or (0 <= start <= end <= cells.size
      and known.arity_of(syntax.text_of(cells[start..end])) is not none)
}

// Each opener before `read` has a group, in order, which is right as far as that.
pub spec fn Outline.has_groups_until(self, read: Int) -> Bool {
  (every group in @groups { group.is_right_until(@kinds, read) })
    and (every i in 0..@groups.size {
      every j in 0..i { @groups[j].opener < @groups[i].opener }
    })
    and every at in 0..read {
      if @kinds.get(at) is some(:opener) {
        any group in @groups { group.opener == at }
      }
    }
}

pub spec fn Group.is_right_until(self, kinds: [Kind], read: Int) -> Bool {
  (inside, end) = (@opener + 1, if @is_closed { Int(@end) } else { read })
  @start <= @opener < end <= read <= kinds.size
    and kinds[@opener] is :opener
    and stays_inside(kinds, inside, end)
    and (if @is_closed {
      end < read and kinds[end] is :closer and level(kinds, end) == level(kinds, inside)
    } else {
      @end == kinds.size
    })
    and (not @is_empty
      or (only_spaces(kinds, inside, end) and level(kinds, end) == level(kinds, inside)))
    and every at in @separators {
      inside <= at < end and kinds[at] is :separator and level(kinds, at) == level(kinds, inside)
    }
}

// `open` lists the groups that haven't closed, and each is one level deeper than the one before.
spec fn are_open(open: [Size], groups: [Group], kinds: [Kind], read: Int) -> Bool {
  outermost = level(kinds, read) - open.size + 1
  (every place, index in open {
    index < groups.size
      and not groups[index].is_closed
      and level(kinds, groups[index].opener + 1) == outermost + place
  })
    and every index, group in groups {
      group.is_closed or open.get(level(kinds, group.opener + 1) - outermost) == index
    }
}

proof fn innermost_has_group(shape: Outline, position: Int) {
  require shape.has_groups_until(shape.kinds.size), 0 <= position <= shape.kinds.size

  spec opener = levels.opener_around(shape.kinds, position, position)
  claim opener < 0 or any group in shape.groups { group.opener == opener and position <= group.end }
}
