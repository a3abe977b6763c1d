// Why undoing an ending and then a pair finds every word that a rule turns into a form.

part of reversals

// One way to read a form: an ending put the letters from `end` on in place of `removed`. If there's
// a stem change, one of its pairs also put `start..end` in place of `from`.
spec data Reading { start: Int, end: Int, from: List<Char>, removed: List<Char>, change: Text? }

spec fn Reading.fits(self, form: [Char], endings: Tails, pairs: Tails) -> Bool {
  @has_pair_in(form, pairs) and endings.has(form[@end..], @removed, @change)
}

spec fn Reading.has_pair_in(self, form: [Char], pairs: Tails) -> Bool {
  0 <= @start <= @end <= form.size
    and (@change is none or pairs.has(form[..@end][@start..], @from, @change))
}

spec fn Reading.ends_in(self, ending: Replacement) -> Bool {
  @end == ending.start and @removed == ending.base and goes_with(ending.changes, @change)
}

spec fn Reading.base(self, form: [Char]) -> [Char] {
  if @change is none { form[..@end] + @removed } else { form[..@start] + @from + @removed }
}

// A word and its form differ only in tails that the tables have.
proof fn has_reading(
  index: Reversals,
  role: Role,
  rule: Rule,
  variant: Variant,
  word: [Char],
  form: [Char],
) {
  require index.undoes_variant(role, rule, variant) and turns_into(rule, variant, word, form)

  claim any reading: Reading {
    reading.fits(form, index.endings[role], index.pairs) and word == reading.base(form)
  }

  stem_size = word.size - rule.removed.size
  if variant.change is some(change) and rule.pair_for(variant, word) is some(pair) {
    start = stem_size - pair.from.size
    reading = Reading {
      start,
      end: start + pair.to.size,
      from: pair.from,
      removed: rule.removed,
      change: change.name,
    }

    prove reading.fits(form, index.endings[role], index.pairs) and word == reading.base(form)
  } else {
    reading = Reading {
      start: stem_size,
      end: stem_size,
      from: [],
      removed: rule.removed,
      change: none,
    }

    prove reading.fits(form, index.endings[role], index.pairs) and word == reading.base(form)
  }
}
