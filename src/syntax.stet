// What each character of a formula is: part of a quote, a bracket, a separator and so on.
part quote_rules

// A formula is a list of cells. A line break of the layout isn't a character, since quoted text can
// hold a newline of its own. It carries the next line's indentation, in levels, so that indenting a
// line moves no other cell.
pub type Cell = char(Char) | line_break(indent: Size)

pub type Kind = blank | line_break | quoted | word | operator | separator | opener | closer

// The quote that's open at some point in a formula. A column name in square brackets counts as one,
// since `Sales[Price (net)]` has brackets that mustn't be counted either.
pub type Quoting =
  | outside
  | text           // "…"
  | sheet          // '…'
  | column         // […]
  | column_escape  // after a ' in […], which escapes the next character
  | inner_column   // [[…]]
  | inner_escape
  | cut_off  // A line ended inside a quote, so nothing after it can be read.

// A doubled quote mark needs no row: it ends one quote and begins the next.
table quoting_after_char(quoting: Quoting, char: Char) -> Quoting {
  :outside       | '"'  => :text
  :outside       | '\'' => :sheet
  :outside       | '['  => :column
  :text          | '"'  => :outside
  :sheet         | '\'' => :outside
  :column        | ']'  => :outside
  :column        | '['  => :inner_column
  :column        | '\'' => :column_escape
  :column_escape | _    => :column
  :inner_column  | ']'  => :column
  :inner_column  | '\'' => :inner_escape
  :inner_escape  | _    => :inner_column
  _              | _    => quoting
}

pub fn Quoting.after(self, cell: Cell) -> Quoting {
  match cell {
    :char(char) => quoting_after_char(self, char)
    :line_break(_) => if self is :outside { :outside } else { :cut_off }
  }
}

// Returns what `cell` is where no quote is open.
pub fn unquoted_kind(cell: Cell) -> Kind {
  :char(char) = cell else return :line_break
  match char {
    ' ' | '\t' | '\n' | '\r' => :blank
    '\u{a0}' | '\u{1680}' | '\u{2000}'..='\u{200a}' | '\u{202f}' | '\u{205f}' | '\u{3000}' => :blank
    '"' | '\'' | '[' => :quoted
    '+' | '-' | '*' | '/' | '^' | '&' | '=' | '<' | '>' | '%' | ':' => :operator
    ',' | ';' => :separator
    '(' | '{' => :opener
    ')' | '}' => :closer
    else => :word
  }
}

// Returns what `cell` is, given the quote that's open just before it.
pub fn Quoting.kind_of(self, cell: Cell) -> Kind {
  if self is :outside { unquoted_kind(cell) } else { :quoted }
}

// A tab, a line ending, or one of Unicode's space separators, which are its category Zs.
pub spec fn is_white_space(cell: Cell) -> Bool {
  cell is :char('\t' | '\n' | '\r' | ' ' | '\u{a0}' | '\u{1680}' | '\u{2000}'..='\u{200a}')
    or cell is :char('\u{202f}' | '\u{205f}' | '\u{3000}')
}

// The claims about tokens and quoted text rest on the functions above, so these and the ones in
// quote_rules.stet pin them down. All white space outside quotes is thought safe to drop, and
// nothing else is.
claim every quoting: Quoting {
  every char: Char {
    (quoting.kind_of(:char(char)) is :blank | :line_break)
      == (quoting is :outside and is_white_space(:char(char)))
  }
}

// Text runs from one double quote to the next, and all of it is quoted, whatever it holds.
claim every char: Char {
  (Quoting.outside.after(:char(char)) is :text) == (char == '"')
    and Quoting.text.after(:char(char)) == if char == '"' { Quoting.outside } else { Quoting.text }
    and Quoting.text.kind_of(:char(char)) is :quoted
}

pub fn Kind.is_space(self) -> Bool { self is :blank | :line_break }

pub spec fn quoting_at_end(cells: [Cell]) -> Quoting {
  last = cells.last() else return :outside
  quoting_at_end(cells[..cells.size - 1]).after(last)
}

pub spec fn is_outside_quotes(cells: [Cell], position: Int) -> Bool {
  0 <= position <= cells.size and quoting_at_end(cells[..position]) is :outside
}

pub spec fn kind_at(cells: [Cell], at: Int) -> Kind {
  if 0 <= at < cells.size { quoting_at_end(cells[..at]).kind_of(cells[at]) } else { :blank }
}

// All that's quoted, with its quote marks, in order.
pub spec fn quoted_text(cells: [Cell]) -> List<Char> {
  last = cells.last() else return []
  before = cells[..cells.size - 1]
  if last is :char(char) and quoting_at_end(before).kind_of(last) is :quoted {
    quoted_text(before) + [char]
  } else {
    quoted_text(before)
  }
}

// Returns the quote that's open after these cells.
pub fn open_quote(cells: [Cell]) -> Quoting {
  claim result == quoting_at_end(cells)

  var quoting = Quoting.outside
  for cell in cells { quoting = quoting.after(cell) }
  quoting
}

// Returns where the first unfinished quote begins.
pub fn unfinished_quote(cells: [Cell]) -> Size? {
  claim (result is none) == (quoting_at_end(cells) is :outside)

  var quoting = Quoting.outside, start: Size = 0
  for at, cell in cells {
    if quoting is :outside { start = at }
    quoting = quoting.after(cell)
  }

  if quoting is :outside { none } else { start }
}

pub fn kinds_of(cells: [Cell]) -> List<Kind> {
  claim result.size == cells.size
  claim every at in 0..cells.size { result[at] == kind_at(cells, at) }

  var kinds = List<Kind>(), quoting = Quoting.outside
  for at, cell in cells {
    invariant kinds.size == at and quoting == quoting_at_end(cells[..at])

    kinds.push(quoting.kind_of(cell))
    quoting = quoting.after(cell)
  }

  kinds
}

pub spec fn differs_only_by_plain_spaces(after: [Cell], before: [Cell]) -> Bool {
  after.size == before.size and every at in 0..before.size {
    after[at] == before[at] or (kind_at(before, at) is :blank and after[at] is :char(' '))
  }
}

// Makes each no-break space, and the like, a plain one where it's outside quotes.
pub fn with_plain_spaces(cells: [Cell]) -> List<Cell> {
  claim differs_only_by_plain_spaces(result, cells)

  kinds = kinds_of(cells)
  List.filled_by(cells.size, at => match cells[at] {
    :char(char) if char > '\x7f' and kinds[at] is :blank => Cell.char(' ')
    else => cells[at]
  })
}

// A cell for each character of the text.
pub spec fn characters(text: Str) -> List<Cell> {
  text.chars.remaining().map(char => Cell.char(char))
}

// Returns the text as a single line. Its newlines stay characters.
pub fn cells_of(text: Str) -> List<Cell> {
  claim result == characters(text)

  text.char_list().map(char => Cell.char(char))
}

// Writes the cells out, with two spaces for each level of indentation.
pub fn text_of(cells: [Cell]) -> Text {
  claim if cells.all(cell => cell is :char(_)) { characters(result) == cells }

  var text = ""
  for cell in cells {
    match cell {
      :char(char) => text.push_char(char)
      :line_break(indent) => text.add("\n{"  ".repeat(indent)}")
    }
  }

  text
}
