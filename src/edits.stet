// Everything that can be done to a formula, and what's allowed while a quote is unfinished.
import ./change
import ./formula { Formula }
import ./moves
import ./outline { Outline }
import ./refusal { Refusal }
import ./syntax { quoted_text, quoting_at_end }

pub type Command = indent | outdent | pull | push | unwrap

pub fn after_command(before: Formula, command: Command) -> Formula {
  // While a quote is unfinished, the editor makes no structural changes.
  claim if quoting_at_end(before.cells) is not :outside { fails }

  // Quoted text, with any brackets in it, is never changed or reordered.
  claim if succeeds { quoted_text(result.cells) == quoted_text(before.cells) }

  if before.has_unfinished_quote() { fail Refusal.unfinished_quote }
  shape = Outline(before.cells)
  change.applied(before, match command {
    :indent => moves.indent(before, shape)
    :outdent => moves.outdent(before, shape)
    :pull => moves.pull(before, shape)
    :push => moves.push(before, shape)
    :unwrap => moves.unwrap(before, shape)
  })
}
