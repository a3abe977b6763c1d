// What the library answers, and how several opinions or several words make one answer.

import ./grammar { VariantNumber }

// Where a form came from.
pub type Source = recorded | nominative | exception | ending

// One opinion on how to write `word`. `line` is that of the rule, if a rule gave it.
pub data Reason { source: Source, word: Text, form: Text, line: Int?, explanation: Text }

// Why a person has to look at a name.
pub type Doubt = disagreement | no_rule | stray_character | too_short | blank | departing_record

pub data Review { doubt: Doubt, message: Text }
pub type Verdict = settled(Text) | review(Review)

// A form, and the lowest number that gives it.
pub data NumberedForm { number: VariantNumber, form: Text }

// With a review, the reasons are the opinions that a reviewer can choose from, if there are any.
pub data Inflection {
  verdict: Verdict,
  reasons: List<Reason>,
  // The different forms that the numbers give, in order. It's empty until a whole part is settled.
  forms: List<NumberedForm> = [],
}

pub fn Inflection.in_doubt(doubt: Doubt, message: Str) -> Inflection {
  Inflection { verdict: :review(Review { doubt, message }), reasons: [] }
}

// Settles on the form that equally good opinions give, if they all give the same one.
pub fn agree(word: Str, take reasons: List<Reason>) -> Inflection {
  claim result.reasons == reasons
  claim every form: Text {
    (result.verdict == :settled(form))
      == (reasons.size > 0 and every reason in reasons { reason.form == form })
  }

  first = reasons.first() else return Inflection.in_doubt(:no_rule, "no rule fits {word}")
  other = reasons.first_where(reason => reason.form != first.form)
    else return Inflection { verdict: :settled(first.form), reasons }

  message = "{word} could be {first.form} or {other.form}"
  Inflection { verdict: :review(Review { doubt: :disagreement, message }), reasons }
}

// Joins the pieces of a name if all are settled, and otherwise returns the first review.
pub fn join(pieces: [Inflection], separator: Str) -> Verdict {
  claim (result is :settled(_)) == every piece in pieces { piece.verdict is :settled(_) }
  claim if result is :settled(text) { text == settled_forms(pieces).join(separator) }
  claim if pieces.find_where(piece => piece.verdict is :review(_)) is some(at) {
    result == pieces[at].verdict
  }

  if pieces.first_where(piece => piece.verdict is :review(_)) is some(doubtful) {
    return doubtful.verdict
  }

  :settled(settled_forms(pieces).join(separator))
}

pub fn settled_forms(pieces: [Inflection]) -> List<Text> {
  claim if every piece in pieces { piece.verdict is :settled(_) } {
    result.size == pieces.size
      and every at, piece in pieces { piece.verdict == :settled(result[at]) }
  }

  pieces.map(piece => {
    :settled(form) = piece.verdict else panic("a piece that's in doubt has no form")
    form
  })
}
