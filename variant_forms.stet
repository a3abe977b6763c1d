// Lists the different forms that the variant numbers give a settled name.

part proofs/variant_forms

import ./declension { by_best_rules, by_rules, is_one_word }
import ./grammar { VariantNumber, max_variants }
import ./rules { RuleSet }
import ./spelling
import ./verdicts { Inflection, NumberedForm, Verdict }

// Lists the form of an answer that ignores the number.
pub fn with_only_form(take answer: Inflection) -> Inflection {
  :settled(form) = answer.verdict else return answer
  only = NumberedForm { number: 1, form }
  Inflection { ..answer, forms: [only] }
}

// Lists the forms of a name that the rules settle. The one that was asked for is already known.
pub fn forms_by_rules(
  rules: RuleSet,
  name: [Char],
  asked: VariantNumber,
  asked_form: Str,
) -> List<NumberedForm> {
  proved require by_rules(rules, name, asked) returns _
  proved require by_rules(rules, name, asked).verdict == :settled(asked_form)

  claim are_distinct_and_in_order(result)
  claim every each: VariantNumber {
    if by_rules(rules, name, each) returns answer { lists_answer(result, each, answer.verdict) }
  } by {
    higher_gives_usual(rules, name, each)
  }

  var forms = List<NumberedForm>()
  for number in 1..variant_count(rules, name) + 1 {
    invariant are_distinct_and_in_order(forms) and every listed in forms { listed.number < number }
    invariant every done in 1..number {
      by_rules(rules, name, done) returns _
        and by_rules(rules, name, done).verdict is :settled(_)
        and lists_answer(forms, done, by_rules(rules, name, done).verdict)
    }

    form: Text = if number == asked { asked_form } else { settled_form(rules, name, number) }
    if not forms.any(listed => listed.form == form) { forms.push(NumberedForm { number, form }) }
  }

  forms
}

fn settled_form(rules: RuleSet, name: [Char], number: VariantNumber) -> Text {
  :settled(form) = by_rules(rules, name, number).verdict
    else panic("a number never changes whether a name is settled")
  form
}

// Any higher number gives the name its usual form, so it needn't be tried.
fn variant_count(rules: RuleSet, name: [Char]) -> VariantNumber {
  claim if is_one_word(rules, name) {
    result == shared_variant_count(rules, name)
  } else {
    every word in spelling.words_of(name) { shared_variant_count(rules, word) <= result }
  }

  if is_one_word(rules, name) { return shared_variant_count(rules, name) }

  var count: VariantNumber = 1
  for word in spelling.words_of(name) { count = max(count, shared_variant_count(rules, word)) }
  count
}

fn shared_variant_count(rules: RuleSet, word: [Char]) -> VariantNumber {
  claim result == max_variants
    or any rule in rules.best_for(spelling.key_of(word)) { rule.variants.size == result }

  var count: VariantNumber = max_variants
  for rule in rules.best_for(spelling.key_of(word)) { count = min(count, rule.variants.size) }
  count
}

// The list is right about `verdict`, which is the answer for `number`.
pub spec fn lists_answer(forms: [NumberedForm], number: Int, verdict: Verdict) -> Bool {
  :settled(form) = verdict else return forms.size == 0
  (any listed in forms { listed.form == form and listed.number <= number })
    and every listed in forms { listed.number != number or listed.form == form }
}

pub spec fn are_distinct_and_in_order(forms: [NumberedForm]) -> Bool {
  every later in 0..forms.size {
    every at in 0..later {
      forms[at].number < forms[later].number and forms[at].form != forms[later].form
    }
  }
}
