import ./edits
import ./formula { Formula }
import ./functions { Functions }
import ./helpers { built_in, drawn, outline_of }

fn miscounts_in(formula: Formula) -> List<Miscount> {
  miscounts(Survey(formula.cells, outline_of(formula), built_in))
}

// Returns the name and the shift of each miscount's suspect.
fn blamed(text: Str) -> Text {
  formula = drawn(text)
  miscounts_in(formula)
    .map(found => match found.suspect {
      some(suspect) => "{suspect.group.display_name(formula.cells)} {suspect.shift}"
      none => "nobody"
    })
    .join(", ")
}

test "a formula whose counts are right has no suspects" {
  expect blamed(`=IF(AND(a,b),SUMIFS(r,s,">1,("),MARGIN({1,2},LAMBDA(x,y,x)(1,2)))`) == ""
}

test "a call that has swallowed its parent's arguments closes too late" {
  expect blamed("IF(AND(a,b,1,2))") == "AND -1"
  expect blamed("ROUND(SUM(a,b,2))") == "SUM -1"
  expect blamed("VLOOKUP(TRIM(a,r,2,0))") == "TRIM -3"
  expect blamed("IF((a>1,2),3)") == "(…) -1"
}

test "a call whose arguments have spilled out closes too early" {
  expect blamed("IF(AND(a),b,1,2)") == "AND 1"
  expect blamed("=IF(a,1),2") == "IF 1"
  expect blamed("IF(a,ROUND(b),2,0)") == "ROUND 1"
}

test "arguments that come in pairs are moved to make pairs" {
  expect blamed("IF(a,SUMIFS(r,s,1,t,2,0))") == "SUMIFS -1"
  expect blamed("IFERROR(COUNTIFS(r,1,s),2,0)") == "COUNTIFS 1"
}

test "of several closers that would do, the likeliest is chosen" {
  expect blamed("IF(AND(a,b),1,IF(c,2),3)") == "IF 1"
  expect blamed("IF(LEFT(a)=b,IF(c,2),3,4)") == "IF 1"
  expect blamed("IF(x,IF(OR(a),b,1,2))") == "OR 1"
  expect blamed("IF(MARGIN(a),SUM(b),1,2)") == "SUM 1"
}

test "if no one closer would mend it, none is blamed" {
  expect blamed("IF(a,1,IF(b,2,3,4))") == "nobody"
  expect blamed("a,b") == "nobody"
}

test "a huge count in a user's list is handled" {
  var known = Functions.built_in()
  known.add_list("F {Int.max_value()}+\nG 0-{Int.max_value()}")
  formula = drawn("F(G(),F(),G(F(a),b),c)")
  expect miscounts(Survey(formula.cells, outline_of(formula), known)).size == 3
}

const markdown_rule = `=IF(AND(B2>100,OR(C2="A",C2="B"),LEN(TRIM(D2))>0),ROUND(E2*0.8,2),`
  + `IF(ISNA(VLOOKUP(A2,Stock!A:D,4,FALSE)),"none",`
  + `IFERROR(INDEX(P:P,MATCH(MID(A2,2,3),Q:Q,0)),SUMIFS(S:S,T:T,A2))))`

test "a closer that's one argument out of place in a real formula is blamed" {
  cells = syntax.cells_of(markdown_rule)
  var noticed = 0, missed = List<Text>()
  for group in outline_of(Formula(cells, 0)).groups {
    for command in [edits.Command.pull, edits.Command.push] {
      damaged = edits.after_command(
        Formula(cells, group.opener),
        command,
        built_in,
      ).formula catch _ {
        continue
      }

      found = miscounts_in(damaged)
      if found.is_empty() { continue }
      noticed += 1
      if not found.any(miscount => miscount.suspect?.group.opener == group.opener) {
        missed.push("{group.name(cells)} {command.name}")
      }
    }
  }

  expect missed == [] and noticed == 16
}
