// Guesses which closing bracket is to blame when a call has the wrong number of arguments.
//
// Moving one closer hands arguments between a call and the call around it. So a closer is a suspect
// if some such move leaves both of them with a number that they accept.
import ./fixes { Fix }
import ./functions
import ./outline { Group, Outline }
import ./survey { Holder, Survey }
import ./syntax { Kind }

// `shift` is how many more arguments the group should have, or fewer if it's negative.
pub data Suspect { group: Group, shift: Int, fix: Fix? }

pub data Miscount { holder: Holder, suspect: Suspect? }

// The least of these is the likeliest.
data Doubt {
  explains_one_fault: Bool,  // and not two, one in each call
  splits_a_value: Bool,      // as pulling into the SUM of SUM(a)>1 would
  looseness: Int,            // Any move suits SUM, so that says less than one that suits IF.
  distance: Int,
}

Doubt is Ordered

// A move of one closer that would suit both its own call, `inner`, and what's around that.
data Candidate { group: read Group, inner: read Holder, outer: read Holder, shift: Int }

data Ranked { candidate: Candidate, doubt: Doubt }

// Where one closer explains two miscounts, only the outer one is returned.
pub fn miscounts(survey: Survey) -> List<Miscount> {
  likeliest = likeliest_by_holder(survey)
  var found = List<Miscount>(), blamed = Set<Size>()
  for holder in take survey.miscounted() {
    candidate = likeliest.get(holder.opener())?.candidate
    is_repeat = candidate is some(chosen) and not blamed.add(chosen.group.end)
    if is_repeat { continue }

    suspect = candidate.map(chosen => suspect_for(survey, chosen))
    found.push(Miscount { holder, suspect })
  }

  found
}

// Returns the likeliest move that would change each holder's count, by that holder's opener. Of two
// that are as likely, the earlier call's wins.
fn likeliest_by_holder(survey: Survey) -> Map<Size?, Ranked> {
  var likeliest = Map<Size?, Ranked>()
  for inner in survey.holders {
    candidate = candidate_for(survey, inner) else continue
    doubt = doubt_about(survey, candidate)
    for opener in [inner.opener(), candidate.outer.opener()] {
      if likeliest.get(opener) is not some(rival) or doubt < rival.doubt {
        likeliest[opener] = Ranked { candidate, doubt }
      }
    }
  }

  likeliest
}

fn candidate_for(survey: Survey, inner: Holder) -> Candidate? {
  group = try inner.group
  outer = survey.holder_around(group)
  has_fault = inner.is_miscounted() or outer.is_miscounted()
  if not (has_fault and group.is_round_pair(survey.cells)) { return none }

  later = separators_after(survey.shape, outer, group.end).size
  Candidate { group, inner, outer, shift: try smallest_shift(inner, outer, later) }
}

// Returns the fewest arguments to move into `inner`, or out of it, that would suit both. `later` is
// how many of the outer one's come after it.
fn smallest_shift(inner: Holder, outer: Holder, later: Int) -> Int? {
  var low = 1 - inner.count, high = later
  if inner.arity is some(arity) {
    low = max(low, arity.fewest - inner.count)
    if arity.most is some(most) { high = min(high, most - inner.count) }
  }

  if outer.arity is some(arity) {
    high = min(high, outer.count - arity.fewest)
    if arity.most is some(most) { low = max(low, outer.count - most) }
  }

  if low > high { return none }

  // Its neighbors are tried too, for a function that takes its arguments in pairs.
  nearest = max(low, min(high, 0))
  [nearest, max(nearest - 1, low), min(nearest, high - 1) + 1].first_where(shift => {
    inner.accepts(inner.count + shift) and outer.accepts(outer.count - shift)
  })
}

fn doubt_about(survey: Survey, candidate: Candidate) -> Doubt {
  Candidate { group, inner, outer, shift } = candidate
  is_lone_condition = inner.count == 1 and is_bare_and_or(group.name(survey.cells))
  Doubt {
    explains_one_fault: not (outer.is_miscounted()
      and (inner.is_miscounted() or is_lone_condition)),
    splits_a_value: shift > 0 and kind_after(survey.shape, group.end) is not some(:separator),
    looseness: match inner.arity {
      some(arity) => if arity.most is none { 1 } else { 0 }
      none => 2
    },
    distance: shift.abs(),
  }
}

// These two differ on a name with a prefix, such as @OR. It can give an IF its two branches back,
// but having one argument doesn't make it likelier to be blamed. Merging them would change fixes.
fn is_bare_and_or(name: Str) -> Bool { name.upper_ascii() is "AND" | "OR" }

fn is_and_or_with_any_prefix(name: Str) -> Bool { functions.key_for(name) is "AND" | "OR" }

fn suspect_for(survey: Survey, candidate: Candidate) -> Suspect {
  fix = if candidate.shift < 0 {
    fix_by_pushing(survey, candidate)
  } else {
    fix_by_pulling(survey.shape, candidate)
  }

  Suspect { group: candidate.group, shift: candidate.shift, fix }
}

fn fix_by_pushing(survey: Survey, candidate: Candidate) -> Fix? {
  Candidate { group, inner, outer, shift } = candidate
  pushes = if has_swallowed_branches(survey, group, outer) { 2 } else { -shift }
  separator = group.separators[group.separators.size - pushes]

  // An empty argument that's left by itself counts as none.
  becomes_empty = survey.shape.before_spaces(separator) == group.opener + 1
  if becomes_empty and not inner.accepts(0) { none } else { :close_before(separator) }
}

// In IF(AND(a,b,c,d)), the last two are more likely the IF's then and else.
fn has_swallowed_branches(survey: Survey, group: Group, outer: Holder) -> Bool {
  around = outer.group else return false
  is_and_or_with_any_prefix(group.name(survey.cells))
    and group.argument_count() >= 4
    and functions.key_for(around.name(survey.cells)) == "IF"
    and survey.shape.after_spaces(around.opener + 1) == group.start
    and survey.shape.after_spaces(group.end + 1) == around.end
}

fn fix_by_pulling(shape: Outline, candidate: Candidate) -> Fix? {
  Candidate { group, inner, outer, shift } = candidate
  later = separators_after(shape, outer, group.end)

  // The first pull takes any rest of the current argument, which gives an empty call its first.
  has_rest = kind_after(shape, group.end) is not some(:separator)
  arguments = if has_rest and group.is_empty {
    try smallest_shift(Holder { ..inner, count: 1 }, outer, later.size)
  } else {
    shift
  }

  stays_empty = group.is_empty
    and not has_rest
    and arguments == 1
    and kind_after(shape, later[0]) is none | some(:separator | :closer)
  if stays_empty and not inner.accepts(0) { return none }

  // No pull gets past a closer that's extra.
  stray = shape.stray_closers.get(shape.stray_closers.partition_point(at => at < group.end))
  if arguments > 0 and stray is some(at) and at < later[arguments - 1] { return none }

  :pull(group.end, if has_rest { arguments + 1 } else { arguments })
}

fn separators_after(shape: Outline, holder: Holder, position: Size) -> [Size] {
  separators = if holder.group is some(group) {
    group.separators[..]
  } else {
    shape.loose_separators[..]
  }

  separators[separators.partition_point(at => at < position)..]
}

// Returns what follows this cell, spaces aside.
fn kind_after(shape: Outline, at: Size) -> Kind? { shape.kinds.get(shape.after_spaces(at + 1)) }
