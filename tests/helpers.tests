// What the test files share. The models use none of it.

import ../compiler
import ../grammar { Case }
import ../names { Name, RecordedForm }
import ../rulebook { Rulebook }
import ../verdicts { Inflection }

pub const sample: [u8] = embed "../rules/sample.rules"

// Compiles a rule file that has no mistake, with any more lines added at its end.
pub fn compiled(rule_file: [u8], more: Str = "") -> Rulebook {
  compiler.compile(concat([rule_file, "\n", more])) catch e { panic("line {e.line}: {e.message}") }
}

pub fn with_records(text: Str, records: [(Case, Str)]) -> Name {
  Name { text, recorded: records.map(((case, form)) => RecordedForm { case, form }) }
}

// A part's form, or the doubt and the message of its review.
pub fn outcome(answer: Inflection) -> Text {
  match answer.verdict {
    :settled(form) => form
    :review(review) => "{review.doubt}: {review.message}"
  }
}

// A part's list of forms, each with its number.
pub fn listed(answer: Inflection) -> Text {
  answer.forms.map(each => "{each.form} ({each.number})").join(", ")
}
