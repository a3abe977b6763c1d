// Runs backward the rules that change a stem. It undoes the ending and then the pair, each by its
// own index, since one index of both would grow as the pairs times the endings.

import ./rules { StemChange, Variant }
import ./spelling

// For each way that an inflected word or a changed stem can end, the ways that its base might, each
// with the names of the stem changes that it goes with. All tails are keys.
pub type ChangedTails {
  base_tails: Map<List<Char>, Map<List<Char>, Set<Text>>> = Map(),
  longest_tail: Size = 0,
}
  claim every tail, _ in @base_tails { tail.size <= @longest_tail }

pub spec fn ChangedTails.has(self, inflected: [Char], base: [Char], change: Str) -> Bool {
  @base_tails.get(inflected) is some(tails)
    and tails.get(base) is some(changes)
    and changes.has(change)
}

pub spec fn ChangedTails.has_pairs(self, change: StemChange) -> Bool {
  every pair in change.pairs { @has(spelling.folded(pair.to), pair.from, change.name) }
}

pub spec fn ChangedTails.covers(self, variant: Variant) -> Bool {
  change = variant.change else return true
  @has_pairs(change)
}

pub spec fn ChangedTails.keeps(self, before: ChangedTails) -> Bool {
  every inflected, tails in before.base_tails {
    every base, changes in tails {
      every change in changes { @has(inflected, base, change) }
    }
  }
}

pub fn ChangedTails.new() -> ChangedTails { ChangedTails {} }

pub fn ChangedTails.add_pairs(edit self, change: StemChange) {
  claim @has_pairs(change) and @keeps(old self)

  for pair in change.pairs { @add(pair.to, pair.from, change.name) }
}

pub fn ChangedTails.add(edit self, inflected: [Char], base: [Char], change: Str) {
  claim @has(spelling.folded(inflected), base, change) and @keeps(old self)

  @longest_tail = max(@longest_tail, inflected.size)
  edit tails = @base_tails.get_or_insert(spelling.key_of(inflected), Map())
  tails.get_or_insert(base, Set()).add(change)
}

// The letters from `start` on may have replaced `base`, under any of these stem changes.
type Replacement { start: Size, base: [Char], changes: read Set<Text> }

fn ChangedTails.replacements(self, form: [Char]) -> List<Replacement> {
  from self

  claim every start in 0..=form.size { @are_listed(result, form, start) }

  var found = List<Replacement>()
  for start in max(form.size - @longest_tail, 0)..form.size + 1 {
    tails = @base_tails.get(form[start..]) else continue
    for base, changes in tails { found.push(Replacement { start, base, changes }) }
  }

  found
}

spec fn ChangedTails.are_listed(self, found: [Replacement], form: [Char], start: Int) -> Bool {
  tails = @base_tails.get(form[start..]) else return true
  every base, changes in tails {
    any each in found {
      each.start == start and each.base == base and identical(each.changes, changes)
    }
  }
}

// One way to read a form: a pair put `start..end` in place of `from`, and the rest replaced
// `removed`.
pub spec data Reading { start: Int, end: Int, from: List<Char>, removed: List<Char>, change: Text }

pub spec fn Reading.fits(self, form: [Char], stems: ChangedTails, endings: ChangedTails) -> Bool {
  0 <= @start <= @end <= form.size
    and stems.has(form[..@end][@start..], @from, @change)
    and endings.has(form[@end..], @removed, @change)
}

pub spec fn Reading.base(self, form: [Char]) -> [Char] { form[..@start] + @from + @removed }

// Returns every word that a pair in `stems` and an ending of the same change could turn into
// `form`.
pub fn guesses(form: [Char], stems: ChangedTails, endings: ChangedTails) -> List<List<Char>> {
  claim every reading: Reading {
    if reading.fits(form, stems, endings) { result.has(reading.base(form)) }
  }

  endings.replacements(form).flat_map(ending => {
    pairs = stems.replacements(form[..ending.start])
    pairs.filter_map(pair => {
      if pair.changes.has_any(ending.changes) {
        form[..pair.start] + pair.base + ending.base
      } else {
        none
      }
    })
  })
}
