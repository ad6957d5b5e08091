fn built_in_arity(name: Str) -> Arity {
  Functions.built_in().arity_of(name) else panic("{name} isn't known")
}

fn accepted(name: Str) -> List<Int> {
  List.filled_by(8, count => count).filter(count => built_in_arity(name).accepts(count))
}

test "each kind of count accepts what it should" {
  expect accepted("TODAY") == [0] and built_in_arity("TODAY").description() == "0"
  expect accepted("IF") == [2, 3] and built_in_arity("IF").description() == "2 or 3"
  expect accepted("OFFSET") == [3, 4, 5] and built_in_arity("OFFSET").description() == "3 to 5"
  expect accepted("SWITCH") == [3, 4, 5, 6, 7]
    and built_in_arity("SWITCH").description() == "3 or more"
  expect accepted("SUMIFS") == [3, 5, 7]
    and built_in_arity("SUMIFS").description() == "3, then pairs"
}

test "a name is found in any case, and behind Excel's prefixes" {
  expect built_in_arity(each("sort", "@Sort", "_xlfn._xlws.SORT")) == built_in_arity("SORT")
  expect Functions.built_in().arity_of(each("", "MARGIN")) is none
}

test "a user's list adds names and replaces counts" {
  var known = Functions.built_in()
  known.add_list("# Ours\r\n\r\nzählenwenn 2  # German\r\nROUND\t1-2\r\n")
  expect known.arity_of("ZÄHLENWENN") == Arity { fewest: 2, most: 2 }
  expect known.arity_of("ROUND") == Arity { fewest: 1, most: 2 }
}

test "a line that isn't a name and a count is refused" {
  var known = Functions {}
  line = each(
    "F",
    "F x",
    "F 3-2",
    "F -1",
    "F 1-",
    "F +",
    "F 2 pairs",
    "F 1+ 2",
    "F 99999999999999999999",
  )
  expect known.add_list("G 1\n{line}") fails InvalidLine { number: 2 }
}

// Returns the names of a call's arguments with their marks, and a - for each that has none.
fn Functions.names(self, function: Str, count: Size) -> Text {
  named = @parameters_of(function) else panic("{function} isn't known")
  List
    .filled_by(count, index => {
      parameter = named.at(index, count) else return copy "-"
      match parameter.mark {
        some(:no_literal) => "{parameter.name}?"
        some(:no_comparison) => "{parameter.name}!"
        none => parameter.name
      }
    })
    .join(" ")
}

fn names_from(line: Str, count: Size) -> Text {
  var known = Functions {}
  known.add_list(line)
  known.names("F", count)
}

test "with a greatest count, further arguments have no name" {
  expect names_from("F 2-3: price cost! rate?  # ours: new", 4) == "price cost! rate? -"
  expect names_from("F 2 :größe\t_2", 2) == "größe _2"
  expect names_from(each("F 0:", "F 1", "F 1+"), 1) == "-"
}

test "a bracketed run repeats, and a name after it is for a last argument that begins a round" {
  expect names_from("F 3+ pairs: a (b! c?)", 6) == "a b! c? b! c? b!"
  expect names_from("F 3+: a (b c) d", 5) == "a b c b c"
  expect names_from("F 3+: a (b c) d", 6) == "a b c b c d"
  expect names_from("F 1+: ( a ) b!", 3) == "a a b!"
  expect names_from("F 1+: (a) b", 1) == "b"
}

test "names that don't suit the count, or aren't names, make a bad line" {
  line = each(
    "MARGIN 2-3: price cost",
    "MARGIN 2+: price cost",
    "MARGIN 2: (price cost)",
    "MARGIN 1: price?!",
    "F: a",
    "F 1:",
    "F 1: a b",
    "F 1: ?",
    "F 1: a!?",
    "F 1: a?b",
    "F 1: a-b",
    "F 1: a:",
    "F 1+:",
    "F 1+: ()",
    "F 1+: (a",
    "F 1+: a)",
    "F 1+: )a(",
    "F 1+: ((a))",
    "F 1+: (a)?",
    "F 1+: (a) (b)",
    "F 1+: (a) b c",
  )
  expect names_from(line, 1) fails InvalidLine { number: 1 }
}

test "the built-in names are those that the owner chose" {
  known = Functions.built_in()
  expect known.names("if", 3) == "condition? then else"
  expect known.names("AND", 2) == "condition? condition?"
  expect known.names("SUMIFS", 5) == "sum_range! range! criterion! range! criterion!"
  expect known.names("SWITCH", 6) == "value match result match result default"
  expect known.names("LET", 5) == "name value name value result"
}

const without_comparisons = "ABS COUNT COUNTA COUNTIF COUNTIFS LEFT LEN MAX MIN MOD MONTH RIGHT "
  + "ROUND SUM SUMIF SUMIFS TRIM VLOOKUP WEEKDAY YEAR"

fn expected_mark(function: Str, index: Int) -> parameters.Mark? {
  match function {
    "AND" | "OR" | "XOR" | "NOT" => :no_literal
    "IF" if index == 0 => :no_literal
    "IFS" if index % 2 == 0 => :no_literal
    else => if without_comparisons.words().has(function) { :no_comparison } else { none }
  }
}

test "every built-in argument is named, and only the chosen ones are marked" {
  for function, signature in Functions.built_in().by_name {
    for count in 0..=(signature.arity.most else 7) {
      for index in 0..count {
        expect signature.parameters.at(index, count) is some(parameter)
          and parameter.mark == expected_mark(function, index)
      }
    }
  }
}

test "a user's line replaces the built-in one whole, even if it has no names" {
  var known = Functions.built_in()
  known.add_list("IF 2-3\nNOT 1: test")
  expect known.names("IF", 3) == "- - -" and known.names("NOT", 1) == "test"
}

test "any kind of space will do in a list" {
  var known = Functions {}
  known.add_list(" MARGIN 2: price cost".replace(" ", each("\u{a0}", "\u{3000}")))
  expect known.arity_of("MARGIN") == Arity { fewest: 2, most: 2 }
}
