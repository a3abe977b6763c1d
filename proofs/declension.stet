// Why a word's review is the same for any two numbers.

part of declension

proof fn words_review_alike(
  rules: RuleSet,
  name: [Char],
  one: VariantNumber,
  other: VariantNumber,
) {
  claim every word in spelling.words_of(name) {
    if by_best_rules(rules, word, one) returns first
        and by_best_rules(rules, word, other) returns second {
      is_same_review(first.verdict, second.verdict)
    }
  }
}

proof fn word_reviews_alike(
  rules: RuleSet,
  word: [Char],
  one: VariantNumber,
  other: VariantNumber,
) {
  claim if by_best_rules(rules, word, one) returns first
      and by_best_rules(rules, word, other) returns second {
    is_same_review(first.verdict, second.verdict)
  }
}

spec fn is_same_review(first: Verdict, second: Verdict) -> Bool {
  first == second or (first is :settled(_) and second is :settled(_))
}
