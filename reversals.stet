// Runs rules backward, from an inflected word to the words that it might have come from.

import ./changed_tails { ChangedTails, Reading }
import ./rules { Rule, Variant }
import ./spelling

// For each way that an inflected word can end, the ways that its base might. All are keys.
pub type Reversals {
  base_tails: Map<List<Char>, List<List<Char>>> = Map(),
  longest_tail: Size = 0,
  // The endings that may also have changed the stem.
  changing: ChangedTails = ChangedTails.new(),
}
  claim every tail, _ in @base_tails { tail.size <= @longest_tail }

spec fn Reversals.has(self, inflected: [Char], base: [Char]) -> Bool {
  @base_tails.get(inflected) is some(tails) and tails.has(base)
}

pub spec fn Reversals.undoes(self, rule: Rule) -> Bool {
  every variant in rule.variants { @undoes_variant(rule, variant) }
}

// It can undo the variant's ending, with its stem change or without.
pub spec fn Reversals.undoes_variant(self, rule: Rule, variant: Variant) -> Bool {
  added = spelling.folded(variant.added)
  if not @has(added, rule.removed) { return false }
  change = variant.change else return true
  @changing.has(added, rule.removed, change.name)
}

spec fn Reversals.keeps(self, before: Reversals) -> Bool {
  @changing.keeps(before.changing) and every tail, bases in before.base_tails {
    every base in bases { @has(tail, base) }
  }
}

pub fn Reversals.new() -> Reversals { Reversals {} }

pub fn Reversals.add(edit self, rule: Rule) {
  claim @undoes(rule)
  claim every other: Rule {
    if (old self).undoes(other) { @undoes(other) }
  }

  for variant in rule.variants { @add_variant(rule, variant) }
}

fn Reversals.add_variant(edit self, rule: Rule, variant: Variant) {
  claim @undoes_variant(rule, variant) and @keeps(old self)

  @add_tail(variant.added, rule.removed)
  if variant.change is some(change) { @changing.add(variant.added, rule.removed, change.name) }
}

fn Reversals.add_tail(edit self, inflected: [Char], base: [Char]) {
  claim @has(spelling.folded(inflected), base) and @keeps(old self)

  @longest_tail = max(@longest_tail, inflected.size)
  @base_tails.get_or_insert(spelling.key_of(inflected), []).push_unique(base)
}

// Returns every word that some rule could turn into `form`, and others too: it doesn't ask whether
// the rule's pattern matches, or whether a better rule does.
pub fn Reversals.guesses(self, form: [Char], stems: ChangedTails) -> List<List<Char>> {
  claim every rule: Rule {
    every variant: Variant {
      every word: List<Char> {
        if @undoes_variant(rule, variant)
            and stems.covers(variant)
            and turns_into(rule, variant, word, form) {
          result.has(word)
        }
      }
    }
  }

  var guesses = Set<List<Char>>()
  for start in max(form.size - @longest_tail, 0)..form.size + 1 {
    invariant every done in 0..start {
      if @base_tails.get(form[done..]) is some(tails) {
        every tail in tails { guesses.has(form[..done] + tail) }
      }
    }

    tails = @base_tails.get(form[start..]) else continue
    spec before = guesses
    for at, tail in tails {
      invariant every guess in before { guesses.has(guess) }
      invariant every done in tails[..at] { guesses.has(form[..start] + done) }

      guesses.add(form[..start] + tail)
    }
  }

  guesses.extend(changed_tails.guesses(form, stems, @changing))

  prove every rule: Rule {
    every variant: Variant {
      every word: List<Char> {
        if @undoes_variant(rule, variant)
            and stems.covers(variant)
            and turns_into(rule, variant, word, form) {
          guesses.has(word)
        }
      }
    }
  } by {
    has_tails(self, stems, rule, variant, word, form)
  }

  guesses.keys()
}

// Applying this variant of `rule` to the key `word` gives something whose key is `form`.
pub spec fn turns_into(rule: Rule, variant: Variant, word: [Char], form: [Char]) -> Bool {
  opaque

  spelling.folded(word) == word
    and word.ends_with(rule.removed)
    and rule.apply(variant, word) returns _
    and spelling.folded(rule.apply(variant, word)) == form
}

// A word and its form differ only in tails that the indexes have.
proof fn has_tails(
  index: Reversals,
  stems: ChangedTails,
  rule: Rule,
  variant: Variant,
  word: [Char],
  form: [Char],
) {
  require index.undoes_variant(rule, variant) and stems.covers(variant)
  require turns_into(rule, variant, word, form)

  claim any start in 0..=form.size {
    start <= word.size
      and word == form[..start] + word[start..]
      and index.has(form[start..], word[start..])
  }
    or any reading: Reading {
      reading.fits(form, stems, index.changing) and word == reading.base(form)
    }

  if variant.change is some(change) and rule.pair_for(variant, word) is some(pair) {
    start = word.size - rule.removed.size - pair.from.size
    reading = Reading {
      start,
      end: start + pair.to.size,
      from: pair.from,
      removed: rule.removed,
      change: change.name,
    }

    prove reading.fits(form, stems, index.changing) and word == reading.base(form)
  }
}
