fn arity_of(name: Str) -> Arity {
  Functions.built_in().find(name) else panic("{name} isn't known")
}

fn accepted(name: Str) -> List<Int> {
  List.filled_by(8, count => count).filter(count => arity_of(name).accepts(count))
}

test "each kind of count accepts what it should" {
  expect accepted("TODAY") == [0] and arity_of("TODAY").description() == "0"
  expect accepted("IF") == [2, 3] and arity_of("IF").description() == "2 or 3"
  expect accepted("OFFSET") == [3, 4, 5] and arity_of("OFFSET").description() == "3 to 5"
  expect accepted("SWITCH") == [3, 4, 5, 6, 7] and arity_of("SWITCH").description() == "3 or more"
  expect accepted("SUMIFS") == [3, 5, 7] and arity_of("SUMIFS").description() == "3, then pairs"
}

test "a name is found in any case, and behind Excel's prefixes" {
  expect arity_of(each("sort", "@Sort", "_xlfn._xlws.SORT")) == arity_of("SORT")
  expect Functions.built_in().find(each("", "MARGIN")) is none
}

test "a user's list adds names and replaces counts" {
  var known = Functions.built_in()
  known.add_list("# Ours\r\n\r\nzählenwenn 2  # German\r\nROUND\t1-2\r\n")
  expect known.find("ZÄHLENWENN") == Arity { fewest: 2, most: 2 }
  expect known.find("ROUND") == Arity { fewest: 1, most: 2 }
}

test "a line that isn't a name and a count is refused" {
  var known = Functions {}
  line = each(
    "F",
    "F x",
    "F 3-2",
    "F -1",
    "F 1-",
    "F +",
    "F 2 pairs",
    "F 1+ 2",
    "F 99999999999999999999",
  )
  expect known.add_list("G 1\n{line}") fails InvalidLine { number: 2 }
}

// Returns the names of a call's arguments with their marks, and a - for each that has none.
fn Functions.names(self, function: Str, count: Size) -> Text {
  named = @parameters_of(function) else panic("{function} isn't known")
  List
    .filled_by(count, index => {
      parameter = named.at(index, count) else return copy "-"
      match parameter.mark {
        some(:no_literal) => "{parameter.name}?"
        some(:no_comparison) => "{parameter.name}!"
        none => parameter.name
      }
    })
    .join(" ")
}

fn names_from(line: Str, count: Size) -> Text {
  var known = Functions {}
  known.add_list(line)
  known.names("F", count)
}

test "with a greatest count, further arguments have no name" {
  expect names_from("F 2-3: price cost! rate?  # ours: new", 4) == "price cost! rate? -"
  expect names_from("F 2 :größe\t_2", 2) == "größe _2"
  expect names_from(each("F 0:", "F 1", "F 1+"), 1) == "-"
}

test "a bracketed run repeats, and a name after it is for a last argument that begins a round" {
  expect names_from("F 3+ pairs: a (b! c?)", 6) == "a b! c? b! c? b!"
  expect names_from("F 3+: a (b c) d", 5) == "a b c b c"
  expect names_from("F 3+: a (b c) d", 6) == "a b c b c d"
  expect names_from("F 1+: ( a ) b!", 3) == "a a b!"
  expect names_from("F 1+: (a) b", 1) == "b"
}

test "names that don't suit the count, or aren't names, make a bad line" {
  line = each(
    "MARGIN 2-3: price cost",
    "MARGIN 2+: price cost",
    "MARGIN 2: (price cost)",
    "MARGIN 1: price?!",
    "F: a",
    "F 1:",
    "F 1: a b",
    "F 1: ?",
    "F 1: a!?",
    "F 1: a?b",
    "F 1: a-b",
    "F 1: a:",
    "F 1+:",
    "F 1+: ()",
    "F 1+: (a",
    "F 1+: a)",
    "F 1+: )a(",
    "F 1+: ((a))",
    "F 1+: (a)?",
    "F 1+: (a) (b)",
    "F 1+: (a) b c",
  )
  expect names_from(line, 1) fails InvalidLine { number: 1 }
}
