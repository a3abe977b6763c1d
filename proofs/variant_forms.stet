// Why a number above a name's count of variants gives its usual form.

part of variant_forms

proof fn higher_gives_usual(rules: RuleSet, name: [Char], number: VariantNumber) {
  claim if variant_count(rules, name) returns count
      and number > count
      and by_rules(rules, name, 1) returns usual
      and by_rules(rules, name, number) returns answer {
    answer.verdict == usual.verdict
  }

  higher_gives_word_usual(rules, name, number)
  higher_gives_words_usual(rules, name, number)
}

proof fn higher_gives_words_usual(rules: RuleSet, name: [Char], number: VariantNumber) {
  claim every word in spelling.words_of(name) {
    if shared_variant_count(rules, word) returns count
        and number > count
        and by_best_rules(rules, word, 1) returns usual
        and by_best_rules(rules, word, number) returns answer {
      answer == usual
    }
  }
}

proof fn higher_gives_word_usual(rules: RuleSet, word: [Char], number: VariantNumber) {
  claim if shared_variant_count(rules, word) returns count
      and number > count
      and by_best_rules(rules, word, 1) returns usual
      and by_best_rules(rules, word, number) returns answer {
    answer == usual
  }
}
