// Applies one case's rules to a name, whole or word by word. It knows nothing of recorded forms.

part proofs/declension

import ./flaws
import ./grammar { VariantNumber }
import ./reasons
import ./rules { Rule, RuleSet, Variant }
import ./spelling
import ./verdicts { Inflection, Review, Verdict }

pub fn by_rules(rules: RuleSet, name: [Char], number: VariantNumber) -> Inflection {
  claim if flaws.stray_character(name) is not none {
    result.verdict is :review(_)
  } else if not name.has('-') or rules.has_exception(spelling.key_of(name)) {
    result == by_best_rules(rules, name, number)
  } else {
    result.verdict == verdicts.join(by_words(rules, name, number), "-")
  }

  claim result.forms.is_empty()

  // No ending is trusted in a word that may be in quotes.
  claim if result.verdict is :settled(_) and not rules.has_exception(spelling.key_of(name)) {
    every word in spelling.words_of(name) {
      if flaws.has_outer_apostrophe(word) { rules.has_exception(spelling.key_of(word)) }
    }
  }

  if flaws.stray_character(name) is some(stray) {
    message = "{flaws.describe(stray)} in {spelling.text_of(name)} isn't a Ukrainian letter"
    return Inflection.in_doubt(:stray_character, message)
  }

  if is_one_word(rules, name) { return by_best_rules(rules, name, number) }

  words = by_words(rules, name, number)
  Inflection { verdict: verdicts.join(words, "-"), reasons: words.flat_map(word => word.reasons) }
}

// An exception for a whole hyphenated name comes before any rule for its words.
pub fn is_one_word(rules: RuleSet, name: [Char]) -> Bool {
  not name.has('-') or rules.has_exception(spelling.key_of(name))
}

fn by_words(rules: RuleSet, name: [Char], number: VariantNumber) -> List<Inflection> {
  claim result.size == spelling.words_of(name).size
  claim every at, word in spelling.words_of(name) {
    result[at] == by_best_rules(rules, word, number)
  }

  spelling.words_of(name).map(word => by_best_rules(rules, word, number))
}

pub fn by_best_rules(rules: RuleSet, word: [Char], number: VariantNumber) -> Inflection {
  spec word_key = spelling.key_of(word)
  spec best_rules = rules.best_for(word_key)

  // No form is given out against one of the best rules, or without any.
  claim if result.verdict is :settled(form) {
    best_rules.size > 0 and every rule: Rule {
      if rules.is_best(rule, word_key) {
        any variant in rule.variants { form_by(rule, variant, word) == form }
      }
    }
  }

  // Nor if their usual forms disagree, whatever else they share.
  claim if result.verdict is :settled(_) {
    all_give(best_rules, 1, word, form_by(best_rules[0], best_rules[0].variants[0], word))
  }

  // Rules whose usual forms agree don't cause a review. The word gets the variant that was asked
  // for if they agree on that too, and otherwise its usual form.
  claim every usual: Text {
    if best_rules.size > 0
        and not is_too_short(word_key, best_rules)
        and not has_stray_apostrophe(word, best_rules)
        and all_give(best_rules, 1, word, usual) {
      result.verdict is :settled(form)
        and (form == usual or all_give(best_rules, number, word, form))
        and every asked: Text {
          not all_give(best_rules, number, word, asked) or form == asked
        }
    }
  }

  // A word that's too short or has a stray apostrophe gets no form. Any other has a reason for each
  // of its best rules, so a reviewer sees every choice and its line.
  claim if is_too_short(word_key, best_rules) {
    result.verdict is :review(review) and review.doubt == :too_short
  } else if has_stray_apostrophe(word, best_rules) {
    result.verdict is :review(review) and review.doubt == :stray_character
  } else {
    result.reasons.size == best_rules.size and every at, rule in best_rules {
      shown = if result.verdict is :settled(form) {
        form
      } else {
        form_by(rule, rule.variants[0], word)
      }

      result.reasons[at].line == rule.line and result.reasons[at].form == shown
    }
  }

  claim result.forms.is_empty()

  key = spelling.key_of(word)
  best = rules.best_for(key)
  if refusal(word, key, best) is some(review) {
    return Inflection { verdict: :review(review), reasons: [] }
  }

  text = spelling.text_of(word)
  used = if has_choice(best, number, word) { number } else { 1 }
  verdicts.agree(text, best.map(rule => {
    variant = rule.variants[used - 1]
    reasons.of_rule(rule, variant, key, text, form_by(rule, variant, word))
  }))
}

// Each of the rules has a variant of this number, and it gives `form`.
spec fn all_give(rules: [Rule], number: VariantNumber, word: [Char], form: Str) -> Bool {
  every rule in rules {
    number <= rule.variants.size and form_by(rule, rule.variants[number - 1], word) == form
  }
}

// Whether the word can take this variant in place of its usual form. A variant that the rules share
// mustn't settle a word whose usual form they dispute.
fn has_choice(best: [Rule], number: VariantNumber, word: [Char]) -> Bool {
  number > 1 and agree_on(best, number, word) and agree_on(best, 1, word)
}

fn agree_on(best: [Rule], number: VariantNumber, word: [Char]) -> Bool {
  claim result == every rule in best {
    number <= rule.variants.size
      and all_give(best, number, word, form_by(rule, rule.variants[number - 1], word))
  }

  if best.any(rule => rule.variants.size < number) { return false }
  if best.size < 2 { return true }

  forms = best.map(rule => form_by(rule, rule.variants[number - 1], word))
  forms.all(form => form == forms[0])
}

// Returns the likeness of every variant of any of the word's best rules.
pub fn offers(rules: RuleSet, word: [Char]) -> List<List<Char>> {
  key = spelling.key_of(word)
  best = rules.best_for(key)
  if refusal(word, key, best) is not none { return [] }

  best.flat_map(rule => rule.variants.map(each => spelling.likeness(form_by(rule, each, word))))
}

// Says why a word gets no form at all from its best rules, if it doesn't.
fn refusal(word: [Char], key: [Char], best: [Rule]) -> Review? {
  if is_too_short(key, best) {
    message = "\"{spelling.text_of(word)}\" is too short to inflect"
    return Review { doubt: :too_short, message }
  }

  if has_stray_apostrophe(word, best) {
    message = "{spelling.text_of(word)} begins or ends with an apostrophe"
    return Review { doubt: :stray_character, message }
  }

  none
}

// A lone letter is most likely an initial, and a word that's all ending has no stem to keep. Only
// an exception can say what becomes of those.
fn is_too_short(key: [Char], best: [Rule]) -> Bool {
  if best.any(rule => rule.kind == :exception) { return false }
  key.count(each => spelling.is_ukrainian_letter(each)) < 2 or best.any(rule => rule.removed == key)
}

// An apostrophe at either end of a word is most likely a quotation mark, and would make the word
// miss its exception or its ending. Only an exception can say that it's part of the name.
fn has_stray_apostrophe(word: [Char], best: [Rule]) -> Bool {
  flaws.has_outer_apostrophe(word) and not best.any(rule => rule.kind == :exception)
}

fn form_by(rule: Rule, variant: Variant, word: [Char]) -> Text {
  spelling.respell(rule.apply(variant, spelling.key_of(word)), word)
}

// A name that the rules send to review for one number gets the same review for any other.
pub proof fn rules_review_alike(
  rules: RuleSet,
  name: [Char],
  one: VariantNumber,
  other: VariantNumber,
) {
  claim if by_rules(rules, name, one) returns first
      and by_rules(rules, name, other) returns second
      and first.verdict is :review(_) {
    second.verdict == first.verdict
  }

  word_reviews_alike(rules, name, one, other)
  words_review_alike(rules, name, one, other)
}
