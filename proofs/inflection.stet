// How the rules' answers for two numbers compare.

part of inflection

proof fn rules_review_alike(
  rules: RuleSet,
  name: [Char],
  one: VariantNumber,
  other: VariantNumber,
) {
  claim if by_rules(rules, name, one) returns first
      and by_rules(rules, name, other) returns second
      and first.verdict is :review(_) {
    second.verdict == first.verdict
  }

  word_reviews_alike(rules, name, one, other)
  words_review_alike(rules, name, one, other)
}

proof fn words_review_alike(
  rules: RuleSet,
  name: [Char],
  one: VariantNumber,
  other: VariantNumber,
) {
  claim every word in spelling.words_of(name) {
    if by_best_rules(rules, word, one) returns first
        and by_best_rules(rules, word, other) returns second {
      is_same_review(first.verdict, second.verdict)
    }
  } by {
    word_reviews_alike(rules, word, one, other)
  }
}

proof fn word_reviews_alike(
  rules: RuleSet,
  word: [Char],
  one: VariantNumber,
  other: VariantNumber,
) {
  claim if by_best_rules(rules, word, one) returns first
      and by_best_rules(rules, word, other) returns second {
    is_same_review(first.verdict, second.verdict)
  }
}

spec fn is_same_review(first: Verdict, second: Verdict) -> Bool {
  first == second or (first is :settled(_) and second is :settled(_))
}

proof fn higher_gives_usual(rules: RuleSet, name: [Char], number: VariantNumber) {
  claim if variant_count(rules, name) returns count
      and number > count
      and by_rules(rules, name, 1) returns usual
      and by_rules(rules, name, number) returns answer {
    answer.verdict == usual.verdict
  }

  higher_gives_word_usual(rules, name, number)
  higher_gives_words_usual(rules, name, number)
}

proof fn higher_gives_words_usual(rules: RuleSet, name: [Char], number: VariantNumber) {
  claim every word in spelling.words_of(name) {
    if shared_variant_count(rules, word) returns count
        and number > count
        and by_best_rules(rules, word, 1) returns usual
        and by_best_rules(rules, word, number) returns answer {
      answer == usual
    }
  }
}

proof fn higher_gives_word_usual(rules: RuleSet, word: [Char], number: VariantNumber) {
  claim if shared_variant_count(rules, word) returns count
      and number > count
      and by_best_rules(rules, word, 1) returns usual
      and by_best_rules(rules, word, number) returns answer {
    answer == usual
  }
}
