// Where quotes begin and end. These claims start from how Excel writes text and names, and not from
// the table in syntax.stet that reads them.
part of syntax

// Only these three marks begin a quote, and nothing else outside one counts as quoted.
claim every char: Char {
  (Quoting.outside.after(:char(char)) is not :outside) == (char is '"' | '\'' | '[')
    and (Quoting.outside.kind_of(:char(char)) is :quoted) == (char is '"' | '\'' | '[')
}

// Text and a sheet name stand between quote marks, with any of those marks in them doubled.
spec fn doubled(content: [Char], mark: Char) -> List<Char> {
  last = content.last() else return []
  doubled(content[..content.size - 1], mark) + if last == mark { [mark, mark] } else { [last] }
}

// In a column name, an apostrophe goes in front of each of these.
spec fn escaped(name: [Char]) -> List<Char> {
  last = name.last() else return []
  escaped(name[..name.size - 1])
    + if last is '[' | ']' | '\'' | '#' | '@' { ['\'', last] } else { [last] }
}

// Several names share an outer pair of brackets, as in [[Price],[Cost]] and [[Jan]:[Dec]].
spec fn listed(names: [List<Char>], between: Char) -> List<Char> {
  last = names.last() else return []
  earlier = names[..names.size - 1]
  start = if earlier.is_empty() {
    listed(earlier, between)
  } else {
    listed(earlier, between) + [between]
  }

  start + ['['] + escaped(last) + [']']
}

// Returns whether all of `written` is quoted when it follows `before`, and no quote is left open.
spec fn is_one_quote(before: [Cell], written: [Char]) -> Bool {
  leads_to(before, written, :outside)
}

spec fn leads_to(before: [Cell], written: [Char], quoting: Quoting) -> Bool {
  cells = before + written.map(char => Cell.char(char))
  quoted_text(cells) == quoted_text(before) + written and quoting_at_end(cells) == quoting
}

pub proof fn text_and_sheet_names_are_quotes(before: [Cell], content: [Char], mark: Char) {
  require quoting_at_end(before) is :outside, mark is '"' | '\''
  claim is_one_quote(before, [mark] + doubled(content, mark) + [mark])

  inside_marks(before, content, mark)
}

pub proof fn column_names_are_quotes(before: [Cell], name: [Char]) {
  require quoting_at_end(before) is :outside
  claim is_one_quote(before, ['['] + escaped(name) + [']'])

  inside_name(before, ['['], :column, name)
  one_more(before, ['['] + escaped(name), :column, ']')  // The closing mark ends the quote.
}

pub proof fn lists_of_columns_are_quotes(before: [Cell], names: [List<Char>], between: Char) {
  require quoting_at_end(before) is :outside, between is ',' | ';' | ':'
  claim is_one_quote(before, ['['] + listed(names, between) + [']'])

  inside_list(before, names, between)
}

// A quote that's open at the end of a line is unfinished, whatever follows.
pub proof fn no_quote_spans_lines(cells: [Cell], at: Int) {
  require 0 <= at < cells.size,
    cells[at] is :line_break(_),
    quoting_at_end(cells[..at]) is not :outside
  claim quoting_at_end(cells) is :cut_off

  if at < cells.size - 1 { no_quote_spans_lines(cells[..cells.size - 1], at) }
}

proof fn one_more(before: [Cell], written: [Char], quoting: Quoting, next: Char) {
  require leads_to(before, written, quoting), quoting.kind_of(:char(next)) is :quoted
  claim leads_to(before, written + [next], quoting.after(:char(next)))
}

proof fn inside_marks(before: [Cell], content: [Char], mark: Char) {
  require quoting_at_end(before) is :outside, mark is '"' | '\''
  claim leads_to(before, [mark] + doubled(content, mark), Quoting.outside.after(:char(mark)))

  if content.last() is some(last) {
    spec written = [mark] + doubled(content[..content.size - 1], mark)
    inside_marks(before, content[..content.size - 1], mark)
    one_more(before, written, Quoting.outside.after(:char(mark)), last)
  }
}

proof fn inside_name(before: [Cell], start: [Char], quoting: Quoting, name: [Char]) {
  require quoting is :column | :inner_column, leads_to(before, start, quoting)
  claim leads_to(before, start + escaped(name), quoting)

  if name.last() is some(last) {
    spec written = start + escaped(name[..name.size - 1])
    inside_name(before, start, quoting, name[..name.size - 1])
    one_more(before, written, quoting, '\'')  // An apostrophe escapes whatever follows it.
    one_more(before, written + ['\''], quoting.after(:char('\'')), last)
  }
}

proof fn inside_list(before: [Cell], names: [List<Char>], between: Char) {
  require quoting_at_end(before) is :outside, between is ',' | ';' | ':'
  claim leads_to(before, ['['] + listed(names, between), :column)

  if names.last() is some(last) {
    spec earlier = names[..names.size - 1]
    spec written = ['['] + listed(earlier, between)
    spec start = if earlier.is_empty() { written } else { written + [between] }
    inside_list(before, earlier, between)
    one_more(before, written, :column, between)
    inside_name(before, start + ['['], :inner_column, last)
    one_more(before, start + ['['] + escaped(last), :inner_column, ']')
  }
}
