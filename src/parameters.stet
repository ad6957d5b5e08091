// The names of a function's arguments, as they follow the colon in a list of functions.
import unicode

// What shouldn't stand in an argument. These are written ? and !.
pub type Mark = no_literal | no_comparison

pub data Parameter { name: Text, mark: Mark? = none }

// `last` is for a last argument that would begin a new round of `repeated`.
pub data Parameters {
  leading: List<Parameter> = [],
  repeated: List<Parameter> = [],
  last: Parameter? = none,
}

// Returns the parameter for the argument with this index, in a call that has `count` of them.
pub fn Parameters.at(self, index: Size, count: Int) -> read Parameter? {
  if index >= count { return none }
  if index < @leading.size or @repeated.is_empty() { return @leading.get(index) }

  place = (index - @leading.size) % @repeated.size
  if place == 0 and index == count - 1 and @last is some(last) { last } else { @repeated[place] }
}

// `most` is the function's greatest count, if it has one.
pub fn parse(text: Str, most: Int?) -> Parameters? {
  if most is some(count) {
    leading = try parse_names(text)
    return if leading.size == count { Parameters { leading } } else { none }
  }

  (before, some(rest)) = text.cut('(') else return none
  (run, some(after)) = rest.cut(')') else return none
  (repeated, following) = (try parse_names(run), try parse_names(after))
  if repeated.is_empty() or following.size > 1 { return none }
  Parameters { leading: try parse_names(before), repeated, last: following.first() }
}

fn parse_names(text: Str) -> List<Parameter>? {
  var names = List<Parameter>()
  for word in text.words() { names.push(try parse_name(word)) }
  names
}

fn parse_name(word: Str) -> Parameter? {
  parameter = if word.strip_suffix("?") is some(name) {
    Parameter { name, mark: :no_literal }
  } else if word.strip_suffix("!") is some(name) {
    Parameter { name, mark: :no_comparison }
  } else {
    Parameter { name: word }
  }

  if is_name(parameter.name) { parameter } else { none }
}

fn is_name(text: Str) -> Bool {
  not text.is_empty()
    and text.chars.all(char => unicode.is_letter(char) or char.is_digit() or char == '_')
}
