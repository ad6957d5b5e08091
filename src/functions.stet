// The names of functions, and the arguments that each takes. functions.txt shows the format.
import unicode
import ./parameters { Parameters }

const built_in_list: Str = embed "functions.txt"

pub type Count = Int where 0 <= it

// `most` is none if there's no limit. With `in_pairs`, arguments after the fewest come two at a
// time.
pub data Arity { fewest: Count, most: Count?, in_pairs: Bool = false }

pub fn Arity.accepts(self, count: Int) -> Bool {
  @fewest <= count <= (@most else count) and not (@in_pairs and (count - @fewest) % 2 == 1)
}

pub fn Arity.description(self) -> Text {
  match @most {
    none if @in_pairs => "{@fewest}, then pairs"
    none => "{@fewest} or more"
    some(most) if most == @fewest => "{most}"
    some(most) if most - 1 == @fewest => "{@fewest} or {most}"
    some(most) => "{@fewest} to {most}"
  }
}

data Signature { arity: Arity, parameters: Parameters = Parameters {} }

pub type Functions { by_name: Map<Text, Signature> = Map() }

pub data InvalidLine { number: Int }

pub InvalidLine is Shown {
  fn text(self) -> LogLine {
    "line {@number} of the list of functions isn't like NOT 1, IF 2-3, SUM 1+ or SUMIFS 3+ pairs, or with names, IF 2-3: condition? then else or SUM 1+: (number!)"
  }
}

pub fn Functions.built_in() -> Functions {
  var known = Functions {}
  known.add_list(built_in_list) catch e { panic("in functions.txt, {e}") }
  known
}

// A name that's already known gets the new line whole, even if that names no arguments.
pub fn Functions.add_list(edit self, list: Str) {
  for index, line in list.lines() {
    words = unicode.words(line.cut('#').0)
    if words.is_empty() { continue }
    @by_name[key_for(words[0])] = parse_signature(words[1..].join(" "))
      else fail InvalidLine { number: index + 1 }
  }
}

pub fn Functions.arity_of(self, name: Str) -> Arity? { @by_name.get(key_for(name))?.arity }

pub fn Functions.parameters_of(self, name: Str) -> read Parameters? {
  @by_name.get(key_for(name))?.parameters
}

// Excel writes these prefixes on some names in the files that it saves.
pub fn key_for(name: Str) -> Text {
  unicode.upper(name).trim_prefix("@").trim_prefix("_XLFN.").trim_prefix("_XLWS.")
}

fn parse_signature(text: Str) -> Signature? {
  (counts, after_colon) = text.cut(':')
  arity = try parse_arity(counts.words().list())
  names = after_colon else return Signature { arity }
  Signature { arity, parameters: try parameters.parse(names, arity.most) }
}

fn parse_arity(words: [Str]) -> Arity? {
  ([counts] | [counts, "pairs"]) = words else return none
  in_pairs = words.size == 2
  if counts.strip_suffix("+") is some(digits) {
    return Arity { fewest: try parse_count(digits), most: none, in_pairs }
  }

  (low, high) = counts.cut('-')
  (fewest, most) = (try parse_count(low), try parse_count(high else low))
  if in_pairs or most < fewest { none } else { Arity { fewest, most } }
}

fn parse_count(digits: Str) -> Count? { Count.of(try digits.parse_digits(10)) }
