// Says what looks wrong with a formula, where, and what would fix it. A hint only offers its fix.
import ./fixes { Fix }
import ./formula { Formula }
import ./functions { Functions }
import ./misfits { Misfit }
import ./outline { Outline }
import ./spacing
import ./survey { Holder, Survey }
import ./suspects { Miscount }
import ./syntax { Cell, Kind }

// `at` is the cell to point to.
pub data Hint { at: Size, message: Text, fix: Fix? = none }

// A formula's outline, which the screen needs too, and its hints.
pub data Findings { shape: Outline, hints: List<Hint> }

pub fn Findings.new(formula: Formula, known: Functions) -> Findings {
  shape = Outline(formula, known)
  Findings { hints: hints_for(formula, shape, known), shape }
}

// The most useful come first.
fn hints_for(formula: Formula, shape: Outline, known: Functions) -> List<Hint> {
  cells = formula.cells
  if syntax.unfinished_quote(cells) is some(at) {
    return [
      Hint { at, message: "This quote isn't finished. No bracket or line will move until it is." },
    ]
  }

  survey = Survey(cells, shape, known)
  odd = misfits.misfits(survey).map(found => about_misfit(cells, found))
  fixable = odd.filter(hint => hint.fix is not none)
  blamed = Set.of(fixable.map(hint => hint.at))
  miscounts = suspects.miscounts(survey)
    .filter(found => not (found.suspect is some(suspect) and blamed.has(suspect.group.end)))
    .sorted_by(found => found.suspect is none)
  fixable
    + miscounts.map(found => about_miscount(cells, shape, found))
    + about_balance(cells, shape)
    + about_unjoined_lines(shape)
    + odd.filter(hint => hint.fix is none)
}

// Returns the index of the hint that the cursor is at. Several may point there, so `visited` is the
// one that it was taken to, if any.
fn index_at_cursor(hints: [Hint], formula: Formula, visited: Size?) -> Size? {
  visited else hints.find_where(hint => hint.at == formula.cursor)
}

// The first hint is shown unless the cursor is at one.
pub fn shown_index(hints: [Hint], formula: Formula, visited: Size?) -> Size {
  index_at_cursor(hints, formula, visited) else 0
}

// The next hint is the first unless the cursor is at one.
pub fn next_index(hints: [Hint], formula: Formula, visited: Size?) -> Size? {
  if hints.is_empty() { return none }
  current = index_at_cursor(hints, formula, visited) else return 0
  (current + 1) % hints.size
}

table advice_for(is_late: Bool, has_fix: Bool) -> Str {
  true  | true  => "probably closes too late (^F fixes it)"
  true  | false => "probably closes too late (^O pushes out)"
  false | true  => "probably closes too early (^F fixes it)"
  false | false => "probably closes too early (^P pulls in)"
}

fn about_misfit(cells: [Cell], found: Misfit) -> Hint {
  call = found.call.name(cells)
  oddity = match found.oddity {
    :text => "is just text"
    :number => "is just a number"
    :comparison(_) => "holds a comparison"
  }

  problem = "{found.name} (argument {found.argument + 1}) {oddity}."
  fix = found.fix else return Hint { at: found.start, message: "{call}'s {problem}" }
  advice = advice_for(is_late: true, has_fix: true)
  Hint { at: found.call.end, message: "{call} {advice}. Its {problem}", fix }
}

fn about_miscount(cells: [Cell], shape: Outline, found: Miscount) -> Hint {
  // Nested calls often have the same name, so the message has to say which one is meant.
  is_outer = found.suspect is some(blamed) and found.holder.opener() != blamed.group.opener
  problem = describe(cells, found.holder, is_outer)
  if found.suspect is some(suspect) {
    advice = advice_for(is_late: suspect.shift < 0, has_fix: suspect.fix is not none)
    message = "{suspect.group.display_name(cells)} {advice}. {problem}"
    return Hint { at: suspect.group.end, message, fix: suspect.fix }
  }

  at = match found.holder.group {
    some(group) => if group.is_closed { group.end } else { group.opener }
    none => shape.loose_separators[0]
  }

  Hint { at, message: problem }
}

fn describe(cells: [Cell], holder: Holder, is_outer: Bool) -> Text {
  group = holder.group else return "An argument is outside every call."
  arity = holder.arity else panic("any count suits a function that isn't known")
  count = holder.count.with_noun("argument", "arguments")
  subject = if is_outer {
    "The {group.display_name(cells)} around it"
  } else {
    group.display_name(cells)
  }

  "{subject} has {count}, but takes {arity.description()}."
}

fn about_balance(cells: [Cell], shape: Outline) -> List<Hint> {
  unclosed = shape.groups.filter(group => not group.is_closed).map(group => {
    name = group.display_name(cells)
    Hint {
      at: group.opener,
      message: "{name} is never closed. Type the missing bracket where it belongs.",
    }
  })

  stray = shape.stray_closers.map(at => Hint {
    at,
    message: "This bracket closes nothing. Delete it, or an earlier one that's extra.",
  })

  mismatched = shape.mismatched_closers.map(at => Hint {
    at,
    message: "This bracket closes one of the other kind.",
  })

  unclosed + stray + mismatched
}

// A line break between two values would be exported as a space, which is seldom what's meant.
fn about_unjoined_lines(shape: Outline) -> List<Hint> {
  var hints = List<Hint>(), last = Kind.blank
  for at, kind in shape.kinds {
    if kind.is_space() { continue }
    begins_line = at > 0 and shape.kinds[at - 1] is :line_break
    if begins_line
        and kind is not :operator
        and spacing.space_matters(last, kind)
        and shape.call_split_at(at) is none {
      hints.push(Hint { at, message: "No separator or operator joins this line to the one above." })
    }

    last = kind
  }

  hints
}
