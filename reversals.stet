// Runs rules backward, from an inflected word to the words that it might have come from.

import ./rules { Rule }
import ./spelling

// For each way that an inflected word can end, the ways that its base might. All are keys.
pub type Reversals { base_tails: Map<List<Char>, List<List<Char>>> = Map(), longest_tail: Size = 0 }

pub fn Reversals.new() -> Reversals { Reversals {} }

pub fn Reversals.add(edit self, rule: Rule) {
  @add_tail(rule.added, rule.removed)
  for change in rule.stem_changes {
    @add_tail(change.to + copy rule.added, change.from + copy rule.removed)
  }
}

fn Reversals.add_tail(edit self, inflected: [Char], base: [Char]) {
  @longest_tail = max(@longest_tail, inflected.size)
  @base_tails.get_or_insert(spelling.key_of(inflected), []).push_unique(base)
}

// Returns every word that some rule could turn into `form`, and others too: it doesn't ask whether
// the rule's pattern matches, or whether a better rule does.
pub fn Reversals.guesses(self, form: [Char]) -> List<List<Char>> {
  var guesses = Set<List<Char>>()
  for start in max(form.size - @longest_tail, 0)..form.size + 1 {
    tails = @base_tails.get(form[start..]) else continue
    for tail in tails { guesses.add(form[..start] + tail) }
  }

  guesses.keys()
}
