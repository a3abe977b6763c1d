// Judges a person's recorded forms: what they give for their own case, and whether one shows that
// the rules get the name wrong.

import ./declension { is_one_word, offers }
import ./flaws
import ./grammar { Role }
import ./names { RecordedForm }
import ./reasons
import ./rulebook { Rulebook }
import ./spelling
import ./verdicts { Inflection, Review }

// `recorded` has just the records for the case that's asked for.
pub fn by_record(name: Str, recorded: [RecordedForm]) -> Inflection {
  if recorded.any(own => flaws.is_blank(own.form)) {
    return Inflection.in_doubt(:blank, "the recorded form of {name} is blank")
  }

  verdicts.agree(name, recorded.map(own => reasons.of_record(name, own.form)))
}

pub spec fn is_undisputed(own: RecordedForm, recorded: [RecordedForm]) -> Bool {
  every other in recorded { other.case != own.case or other.form == own.form }
}

// Whether the rules offer `name` some form in the record's case, and the record is none of them.
// `role` gives the part and the gender.
pub fn departs(own: RecordedForm, name: Str, book: Rulebook, role: Role) -> Bool {
  if flaws.is_blank(own.form) { return false }
  form = spelling.likeness(own.form)
  if own.case == :nominative { return form != spelling.likeness(name) }

  rules = book.rules_for(Role { ..role, case: own.case })
  letters = spelling.tidy(name)
  if is_one_word(rules, letters) {
    offered = offers(rules, letters)
    return not offered.is_empty() and not offered.has(form)
  }

  // The combinations multiply, so each word is compared by itself.
  choices = spelling.words_of(letters).map(word => offers(rules, word))
  if choices.any(offered => offered.is_empty()) { return false }
  words = spelling.words_of(form)
  if words.size != choices.size { return true }
  for at, word in words {
    if not choices[at].has(word) { return true }
  }

  false
}

pub fn review_of_departure(own: RecordedForm, name: [Char]) -> Review {
  text = spelling.text_of(name)
  message = "the recorded {own.case} {own.form} departs from the rules for {text}"
  Review { doubt: :departing_record, message }
}
