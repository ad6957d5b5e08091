// Why an edit wasn't made.
pub table Refusal  | message: Str {
  unfinished_quote | "Finish the quote first. Until then, brackets and lines stay as they are."
  nothing_to_enter | "This line can't go further in: the one above doesn't end in a bracket."
  outside_brackets | "There's no bracket open here."
  nothing_to_pull  | "There's nothing after this call to pull in."
  nothing_to_push  | "This call has no argument to push out."
  nothing_to_fix   | "There's no fix to make: ^F works only when the hint that's shown offers it."
  quoted_name      | "This call can't be unwrapped: the quoted text in front is part of its name."
  nothing_to_keep  | "There's no argument to keep here, or it's empty."
  keeping_in_array | "^K keeps an argument of a call, and these are an array's braces."
  never_closed     | "This call is never closed, so there's no telling where its arguments end."
  loose_semicolon  | "An array's semicolon has to stay in its braces. Change it to a comma first."
  inside_quote     | "A line can't be split inside a quote."
  wrong_closer     | "The bracket that's open here is of the other kind."
  cannot_export    | "Finish the quote first, or press ^C to leave without exporting."
}
