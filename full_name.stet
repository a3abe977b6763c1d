// Puts a full name into a case, in the order that official documents use.

import ./grammar { Case, Gender, Part, Role, VariantNumber }
import ./inflection { inflect }
import ./names { Name }
import ./rulebook { Rulebook }
import ./spelling
import ./verdicts { Inflection, NumberedForm, Review, Verdict }

// A person may lack any of these, but not all three.
pub data FullName { surname: Name? = none, given: Name? = none, patronymic: Name? = none }

// The variant that's wanted for each part.
pub data VariantNumbers {
  surname: VariantNumber = 1,
  given: VariantNumber = 1,
  patronymic: VariantNumber = 1,
}

// A settled verdict has the surname, the given name and the patronymic, with spaces between them.
pub data FullInflection {
  verdict: Verdict,
  surname: Inflection?,
  given: Inflection?,
  patronymic: Inflection?,
}

// Inflects each part of `name`. The whole is settled only if every part is.
export fn inflect_full(
  book: Rulebook,
  name: FullName,
  gender: Gender,
  case: Case,
  numbers: VariantNumbers = VariantNumbers {},
  surname_in_capitals: Bool = false,
) -> FullInflection {
  // Each part gets the answer that it would get alone, apart from the surname's capitals.
  claim result.surname == name.surname.map(it => {
    alone = inflect(book, it, Role { part: :surname, gender, case }, numbers.surname)
    if surname_in_capitals and every own in it.recorded { own.case != case } {
      in_capitals(alone)
    } else {
      alone
    }
  })

  claim result.given
    == name.given.map(it => inflect(book, it, Role { part: :given, gender, case }, numbers.given))
  claim result.patronymic == name.patronymic.map(
    it => inflect(book, it, Role { part: :patronymic, gender, case }, numbers.patronymic)
  )

  // Nothing changes a surname's recorded form, not even asking for capitals.
  claim if name.surname is some(person) and result.surname is some(answer) {
    every own in person.recorded {
      if own.case == case and answer.verdict is :settled(form) { form == own.form }
    }
  }

  spec parts = if_present(result.surname) + if_present(result.given) + if_present(result.patronymic)
  claim (result.verdict is :settled(_))
    == (parts.size > 0 and every part in parts { part.verdict is :settled(_) })
  claim if result.verdict is :settled(text) { text == verdicts.settled_forms(parts).join(" ") }

  surname = name.surname.map(
    it => inflect_surname(book, it, gender, case, numbers.surname, surname_in_capitals)
  )
  given =
    name.given.map(it => inflect(book, it, Role { part: :given, gender, case }, numbers.given))
  patronymic = name.patronymic.map(
    it => inflect(book, it, Role { part: :patronymic, gender, case }, numbers.patronymic)
  )

  var present = List<Inflection>()
  if surname is some(part) { present.push(part) }
  if given is some(part) { present.push(part) }
  if patronymic is some(part) { present.push(part) }

  verdict: Verdict = if present.is_empty() {
    :review(Review { doubt: :blank, message: "the name has no parts" })
  } else {
    verdicts.join(present, " ")
  }

  FullInflection { verdict, surname, given, patronymic }
}

fn inflect_surname(
  book: Rulebook,
  surname: Name,
  gender: Gender,
  case: Case,
  number: VariantNumber,
  wants_capitals: Bool,
) -> Inflection {
  answer = inflect(book, surname, Role { part: :surname, gender, case }, number)

  // A recorded form is given exactly as it was recorded, whatever is asked for.
  if not wants_capitals or surname.recorded.any(own => own.case == case) { return answer }
  in_capitals(answer)
}

// The reasons keep the name's own spelling.
fn in_capitals(take answer: Inflection) -> Inflection {
  claim is_in_capitals(result, answer)

  :settled(form) = answer.verdict else return answer
  verdict: Verdict = :settled(spelling.capitals(form))
  forms = answer.forms.map(each => NumberedForm { ..each, form: spelling.capitals(each.form) })
  Inflection { ..answer, verdict, forms }
}

spec fn if_present(part: Inflection?) -> [Inflection] {
  if part is some(it) { [it] } else { [] }
}

// `after` is `before` with its form and each listed form in capitals, and nothing else changed.
spec fn is_in_capitals(after: Inflection, before: Inflection) -> Bool {
  :settled(form) = before.verdict else return after == before
  after.verdict == :settled(spelling.capitals(form))
    and after.reasons == before.reasons
    and after.forms.size == before.forms.size
    and every at, each in before.forms {
      after.forms[at].number == each.number and after.forms[at].form == spelling.capitals(each.form)
    }
}

// Asking for capitals never changes a review, or anything else but the surname's capitals.
pub proof fn only_capitals_change(
  book: Rulebook,
  name: FullName,
  gender: Gender,
  case: Case,
  numbers: VariantNumbers,
) {
  claim if inflect_full(book, name, gender, case, numbers, false) returns plain
      and inflect_full(book, name, gender, case, numbers, true) returns asked {
    (asked.verdict is :review(_)) == (plain.verdict is :review(_))
      and (plain.verdict is :settled(_) or asked.verdict == plain.verdict)
      and asked.given == plain.given
      and asked.patronymic == plain.patronymic
      and if plain.surname is some(before) {
        asked.surname is some(after) and (after == before or is_in_capitals(after, before))
      } else {
        asked == plain
      }
  }
}
