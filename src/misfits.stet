// Finds arguments that don't fit their places. They can show that a call closes too late even when
// every count is right.
import ./fixes { Fix }
import ./outline { Group }
import ./survey { Survey }
import ./syntax

pub type Oddity = text | number | comparison(at: Size)

// `argument` is an index into the call's arguments, and `start` is that argument's first cell.
pub data Misfit { call: Group, argument: Size, start: Size, name: Text, oddity: Oddity, fix: Fix? }

// Returns each call's first misfit, in reading order.
pub fn misfits(survey: Survey) -> List<Misfit> {
  survey.shape.groups
    .filter_map(call => first_misfit(survey, call))
    .sorted_by(misfit => misfit.start)
}

fn first_misfit(survey: Survey, call: Group) -> Misfit? {
  named = try survey.known.parameters_of(call.name(survey.cells))
  for argument in 0..call.argument_count() {
    parameter = try named.at(argument, call.argument_count())
    mark = parameter.mark else continue
    (start, end) = survey.shape.trimmed_argument(call, argument)
    if start >= end { continue }

    found = match mark {
      :no_literal => lone_literal(survey, start, end)
      :no_comparison => first_comparison(survey, start, end)
    }

    oddity = found else continue
    fix = fix_for(survey, call, argument, oddity)
    return Misfit { call, argument, start, name: parameter.name, oddity, fix }
  }

  none
}

fn lone_literal(survey: Survey, start: Size, end: Size) -> Oddity? {
  // No literal has a bracket outside quotes. Leaving at the first one saves writing out a deep
  // formula's text again at every level.
  if survey.shape.kinds[start..end].has(:opener) { return none }
  text = syntax.text_of(syntax.with_plain_spaces(survey.cells[start..end]))
  if is_text(text) { :text } else if is_number(text) { :number } else { none }
}

fn is_text(text: Str) -> Bool {
  inside = text.strip_prefix("\"")?.strip_suffix("\"") else return false
  not inside.replace("\"\"", "").has('"')
}

// A comma that's within an argument is a decimal point.
fn is_number(text: Str) -> Bool {
  unsigned = text.strip_prefix("-") else text.trim_prefix("+")
  number = unsigned.trim_suffix("%").trim().bytes
  digits = number.count(byte => byte.is_digit())
  points = number.count(byte => byte is '.' | ',')
  digits > 0 and points <= 1 and digits + points == number.size
}

// This jumps over inner brackets, so that a deep formula's cells are each read only once.
fn first_comparison(survey: Survey, start: Size, end: Size) -> Oddity? {
  groups = survey.shape.groups
  var at = start
  while at < end {
    match survey.shape.kinds[at] {
      :operator if survey.cells[at] is :char('=' | '<' | '>') => return :comparison(at)
      :opener => at = groups[groups.partition_point(group => group.opener < at)].end
      else => at += 1
    }
  }

  none
}

fn fix_for(survey: Survey, call: Group, argument: Size, oddity: Oddity) -> Fix? {
  (boundary, kept) = match oddity {
    :text | :number => (try call.separators.get(argument - 1), Int(argument))
    :comparison(at) => (at, argument + 1)
  }

  arity =
    survey.known.arity_of(call.name(survey.cells)) else panic("only a known function has marks")
  keeps_first = survey.shape.before_spaces(boundary) > call.opener + 1
  is_possible = call.is_round_pair(survey.cells)
    and arity.accepts(kept)
    and keeps_first
    and survey.holder_around(call).has_room_for(call.argument_count() - kept)
  if is_possible { :close_before(boundary) } else { none }
}
