// Words the reason for a form.

import ./rules { Rule, Variant }
import ./spelling
import ./verdicts { Reason }

pub fn of_record(name: Str, form: Str) -> Reason {
  explanation = "the person's own recorded form"
  Reason { source: :recorded, word: name, form, line: none, explanation }
}

pub fn of_nominative(name: Str) -> Reason {
  explanation = "the nominative is the name itself"
  Reason { source: :nominative, word: name, form: name, line: none, explanation }
}

// `key` is the word's, and `form` is what this variant made of it.
pub fn of_rule(rule: Rule, variant: Variant, key: [Char], word: Str, take form: Text) -> Reason {
  Reason {
    source: if rule.kind == :exception { :exception } else { :ending },
    word,
    form,
    line: rule.line,
    explanation: explain(rule, variant, key),
  }
}

fn explain(rule: Rule, variant: Variant, key: [Char]) -> Text {
  class = rule.class else return "an exception gives this form"
  var text = match rule.kind {
    :exception => "an exception puts it in class {class}"
    :ending => "its ending {show_ending(rule.pattern)} is in class {class}"
  }

  if rule.removed == variant.added {
    text.add(", which keeps the ending")
  } else {
    text.add(", which turns {show_ending(rule.removed)} into {show_ending(variant.added)}")
  }

  if variant.change is some(change) and rule.pair_for(variant, key) is some(pair) {
    from = spelling.text_of(pair.from)
    text.add(", and the stem change {change.name} turns {from} into {spelling.text_of(pair.to)}")
  }

  text
}

// Grammars write the empty ending as -∅.
fn show_ending(ending: [Char]) -> Text {
  if ending.is_empty() { "-∅" } else { "-{spelling.text_of(ending)}" }
}
