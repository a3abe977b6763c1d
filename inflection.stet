// Puts one part of a name into a case, by its own record if it has one, and otherwise by the rules.

import ./declension { by_rules, rules_review_alike }
import ./flaws
import ./grammar { Role, VariantNumber }
import ./names { Name }
import ./reasons
import ./records { by_record, departs, is_undisputed, review_of_departure }
import ./rulebook { Rulebook }
import ./spelling
import ./variant_forms { are_distinct_and_in_order, forms_by_rules, lists_answer, with_only_form }
import ./verdicts { Inflection }

// Returns the form that `name` takes, or a request for review, with the reasoning for either.
export fn inflect(book: Rulebook, name: Name, role: Role, number: VariantNumber = 1) -> Inflection {
  // Nothing overrules a recorded form, whatever the name and the rules are.
  claim every own in name.recorded {
    if own.case == role.case and result.verdict is :settled(form) { form == own.form }
  }

  // A blank one is never given out, since it would drop a part from a full name.
  claim every own in name.recorded {
    if own.case == role.case and flaws.is_blank(own.form) { result.verdict is :review(_) }
  }

  // Nothing holds one up, unless it's blank or another contradicts it.
  claim every own in name.recorded {
    if own.case == role.case
        and not flaws.is_blank(own.form)
        and is_undisputed(own, name.recorded) {
      result.verdict == :settled(own.form)
    }
  }

  // With no recorded form, the rules for this part, gender and case decide. But they settle nothing
  // if a record for another case shows that they get the name wrong.
  claim if role.case != :nominative
      and not flaws.is_blank(name.text)
      and every own in name.recorded { own.case != role.case } {
    ruled = by_rules(book.rules_for(role), spelling.tidy(name.text), number)
    if ruled.verdict is :settled(_)
        and any own in name.recorded { departs(own, name.text, book, role) } {
      result.verdict is :review(review)
        and review.doubt == :departing_record
        and result.reasons == ruled.reasons
    } else {
      result.verdict == ruled.verdict and result.reasons == ruled.reasons
    }
  }

  // In the nominative it's the name itself unless that's damaged, and a blank name has no form in
  // any case.
  claim if every own in name.recorded { own.case != role.case } {
    if flaws.is_blank(name.text) {
      result.verdict is :review(_)
    } else if role.case == :nominative {
      if flaws.damage(spelling.tidy(name.text)) is none {
        result.verdict == :settled(spelling.text_of(spelling.tidy(name.text)))
      } else {
        result.verdict is :review(review) and review.doubt == :stray_character
      }
    }
  }

  // Whatever counts as damage, only a record can put a lost or hidden character in a nominative.
  claim if role.case == :nominative
      and result.verdict is :settled(form)
      and every own in name.recorded { own.case != role.case } {
    every each in form.char_list() {
      each != '\u{fffd}' and (each.is_space() or not flaws.is_space_or_invisible(each))
    }
  }

  claim are_distinct_and_in_order(result.forms)

  recorded = name.recorded.filter(own => own.case == role.case)
  if not recorded.is_empty() { return with_only_form(by_record(name.text, recorded)) }
  if flaws.is_blank(name.text) { return Inflection.in_doubt(:blank, "the name is blank") }

  letters = spelling.tidy(name.text)
  if role.case == :nominative { return with_only_form(as_nominative(letters)) }

  rules = book.rules_for(role)
  answer = by_rules(rules, letters, number)
  :settled(form) = answer.verdict else return answer
  departing = name.recorded.first_where(own => departs(own, name.text, book, role)) else {
    forms = forms_by_rules(rules, letters, number, form)
    return Inflection { ..answer, forms }
  }

  Inflection { ..answer, verdict: :review(review_of_departure(departing, letters)) }
}

// Choosing a variant never changes whether a name goes to review, or the doubt and the message.
pub proof fn review_ignores_number(
  book: Rulebook,
  name: Name,
  role: Role,
  one: VariantNumber,
  other: VariantNumber,
) {
  claim if inflect(book, name, role, one) returns first
      and inflect(book, name, role, other) returns second
      and first.verdict is :review(_) {
    second.verdict == first.verdict
  }

  rules_review_alike(book.rules_for(role), spelling.tidy(name.text), one, other)
  rules_review_alike(book.rules_for(role), spelling.tidy(name.text), other, one)
}

// Whichever number was asked for, the list has the form that `number` gives, with that number or a
// lower one, and has no other form with that number.
pub proof fn forms_are_listed(
  book: Rulebook,
  name: Name,
  role: Role,
  asked: VariantNumber,
  number: VariantNumber,
) {
  claim if inflect(book, name, role, asked) returns listing
      and inflect(book, name, role, number) returns answer {
    lists_answer(listing.forms, number, answer.verdict)
  }

  review_ignores_number(book, name, role, asked, number)
  review_ignores_number(book, name, role, number, asked)
}

fn as_nominative(letters: [Char]) -> Inflection {
  if flaws.damage(letters) is some(message) {
    return Inflection.in_doubt(:stray_character, message)
  }

  name = spelling.text_of(letters)
  Inflection { verdict: :settled(name), reasons: [reasons.of_nominative(name)] }
}
