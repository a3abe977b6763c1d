// Runs rules backward, from an inflected word to the words that it might have come from.

part proofs/reversals

import ./grammar { Role }
import ./rules { Rule, StemChange, Variant }
import ./spelling

// A form's ending is undone first, and then the pair that changed its stem. Each step has a table
// of its own, since one table of both would grow as the pairs times the endings.
pub type Reversals { endings: Map<Role, Tails> = Map(), pairs: Tails = Tails {} }

// For each tail that a rule can write, the tails of a base that it can stand for, each with the
// names of the stem changes that it goes with. All tails are keys.
type Tails { bases: Map<List<Char>, Map<List<Char>, Set<Text>>> = Map(), longest: Size = 0 }
  claim every written, _ in @bases { written.size <= @longest }

// A word's letters from `start` on may have replaced `base`, along with any of these stem changes.
type Replacement { start: Size, base: [Char], changes: read Set<Text> }

pub fn Reversals.new() -> Reversals { Reversals {} }

// Returns every key that one of the role's rules could turn into the key `form`, and others too: it
// doesn't ask whether the rule's pattern matches, or whether a better rule does.
pub fn Reversals.undo(self, role: Role, form: [Char]) -> Set<List<Char>> {
  claim every rule: Rule {
    every variant: Variant {
      every word: List<Char> {
        if @undoes_variant(role, rule, variant) and turns_into(rule, variant, word, form) {
          result.has(word)
        }
      }
    }
  } by {
    has_reading(self, role, rule, variant, word, form)
  }

  endings = @endings.get(role) else return Set()
  var bases = Set<List<Char>>()
  for ending in endings.replacements(form) { undo_ending(edit bases, form, ending, @pairs) }
  prove every reading: Reading {
    if reading.fits(form, endings, @pairs) { bases.has(reading.base(form)) }
  }

  bases
}

// Undoes the ending by itself, and with each pair of its stem changes that fits what's before it.
fn undo_ending(edit bases: Set<List<Char>>, form: [Char], ending: Replacement, pairs: Tails) {
  require ending.start <= form.size

  claim every base in old bases { bases.has(base) }
  claim every reading: Reading {
    if reading.ends_in(ending) and reading.has_pair_in(form, pairs) {
      bases.has(reading.base(form))
    }
  }

  stem = form[..ending.start]
  bases.add(stem + ending.base)
  if ending.changes.is_empty() { return }

  bases.extend(pairs.replacements(stem).filter_map(pair => {
    if not pair.changes.has_any(ending.changes) { return none }
    form[..pair.start] + pair.base + ending.base
  }))
}

fn Tails.replacements(self, word: [Char]) -> List<Replacement> {
  from self

  claim every start in 0..=word.size { @are_among(result, word, start) }

  var found = List<Replacement>()
  for start in max(word.size - @longest, 0)..word.size + 1 {
    bases = @bases.get(word[start..]) else continue
    for base, changes in bases { found.push(Replacement { start, base, changes }) }
  }

  found
}

pub fn Reversals.add_change(edit self, change: StemChange) {
  claim @has_pairs(change) and @keeps(old self)

  for pair in change.pairs { @pairs.add(pair.to, pair.from, change.name) }
}

pub fn Reversals.add(edit self, role: Role, rule: Rule) {
  proved require every variant in rule.variants { @has_change_of(variant) }

  claim @undoes(role, rule) and @keeps(old self)

  @endings.get_or_insert(role, Tails {}).add_endings(rule)
}

fn Tails.add_endings(edit self, rule: Rule) {
  claim every variant in rule.variants { @has_ending(rule, variant) }
  claim @has_all(old self)

  for variant in rule.variants { @add(variant.added, rule.removed, variant.change?.name) }
}

fn Tails.add(edit self, written: [Char], base: [Char], change: Str?) {
  claim @has(spelling.folded(written), base, change) and @has_all(old self)

  @longest = max(@longest, written.size)
  edit bases = @bases.get_or_insert(spelling.key_of(written), Map())
  is_first = bases.is_empty()
  edit changes = bases.get_or_insert(base, Set())
  if change is some(name) { changes.add(name) }

  // Most forms that an exception spells out have one base, and a new Map has room for several.
  if is_first { bases.shrink_to_fit() }
}

// The rest is for claims.

// Applying this variant of `rule` to the key `word` gives something whose key is `form`.
pub spec fn turns_into(rule: Rule, variant: Variant, word: [Char], form: [Char]) -> Bool {
  opaque

  spelling.folded(word) == word
    and word.ends_with(rule.removed)
    and rule.apply(variant, word) returns _
    and spelling.folded(rule.apply(variant, word)) == form
}

pub spec fn Reversals.undoes(self, role: Role, rule: Rule) -> Bool {
  every variant in rule.variants { @undoes_variant(role, rule, variant) }
}

// It has the variant's ending, and every pair of its stem change.
spec fn Reversals.undoes_variant(self, role: Role, rule: Rule, variant: Variant) -> Bool {
  @endings.get(role) is some(endings)
    and endings.has_ending(rule, variant)
    and @has_change_of(variant)
}

pub spec fn Reversals.has_change_of(self, variant: Variant) -> Bool {
  change = variant.change else return true
  @has_pairs(change)
}

pub spec fn Reversals.has_pairs(self, change: StemChange) -> Bool {
  every pair in change.pairs { @pairs.has(spelling.folded(pair.to), pair.from, change.name) }
}

// It can undo all that `before` could.
pub spec fn Reversals.keeps(self, before: Reversals) -> Bool {
  (every change: StemChange {
    if before.has_pairs(change) { @has_pairs(change) }
  })
    and every role: Role {
      every rule: Rule {
        if before.undoes(role, rule) { @undoes(role, rule) }
      }
    }
}

spec fn Tails.has(self, written: [Char], base: [Char], change: Str?) -> Bool {
  @bases.get(written) is some(bases)
    and bases.get(base) is some(changes)
    and goes_with(changes, change)
}

// Any tail can also be written with no stem change.
spec fn goes_with(changes: Set<Text>, change: Str?) -> Bool {
  name = change else return true
  changes.has(name)
}

spec fn Tails.has_ending(self, rule: Rule, variant: Variant) -> Bool {
  @has(spelling.folded(variant.added), rule.removed, variant.change?.name)
}

spec fn Tails.has_all(self, other: Tails) -> Bool {
  every written, bases in other.bases {
    every base, changes in bases {
      @has(written, base, none) and every change in changes { @has(written, base, change) }
    }
  }
}

spec fn Tails.are_among(self, found: [Replacement], word: [Char], start: Int) -> Bool {
  bases = @bases.get(word[start..]) else return true
  every base, changes in bases {
    any each in found {
      each.start == start and each.base == base and identical(each.changes, changes)
    }
  }
}
