// Runs rules backward, from an inflected word to the words that it might have come from.

part proofs/reversals

import ./grammar { Role }
import ./rules { Rule, StemChange, Variant }
import ./spelling

// A form's ending is undone first, and then the pair that changed its stem. Each step has a table
// of its own, since one table of both would grow as the pairs times the endings.
pub type Reversals { endings: Map<Role, Tails> = Map(), pairs: Tails = Tails {} }

// For each tail that a rule can write, the tails of a base that it can stand for, each with the
// names of the stem changes that it goes with. All tails are keys.
type Tails { bases: Map<List<Char>, Map<List<Char>, Set<Text>>> = Map(), longest: Size = 0 }
  claim every written, _ in @bases { written.size <= @longest }

// A word's letters from `start` on may have replaced `base`, along with any of these stem changes.
type Replacement { start: Size, base: [Char], changes: read Set<Text> }

pub fn Reversals.new() -> Reversals { Reversals {} }

// Returns every word that one of the role's rules could turn into `form`, written as the form is.
// It returns others too, since it doesn't ask whether the rule's pattern matches, or whether a
// better rule does.
pub fn Reversals.guesses(self, role: Role, form: Str) -> List<Text> {
  claim every word: List<Char> {
    if @leads_back(role, spelling.folded(form.char_list()), word) {
      result.has(spelling.respell(word, form.char_list()))
    }
  }

  endings = @endings.get(role) else return []
  letters = form.char_list()
  key = spelling.key_of(letters)
  bases = undo(key, endings, @pairs)
  prove every word: List<Char> {
    if @leads_back(role, key, word) { bases.has(word) }
  } by {
    has_reading(self, role, key, word)
  }

  bases.map(base => spelling.respell(base, letters))
}

// Undoes each ending that fits `form`, by itself and with each pair that fits what's before it.
fn undo(form: [Char], endings: Tails, pairs: Tails) -> Set<List<Char>> {
  claim every reading: Reading {
    if reading.fits(form, endings, pairs) { result.has(reading.base(form)) }
  }

  var bases = Set<List<Char>>()
  for ending in endings.replacements(form) {
    stem = form[..ending.start]
    bases.add(stem + ending.base)
    if ending.changes.is_empty() { continue }

    for pair in pairs.replacements(stem) {
      if pair.changes.has_any(ending.changes) {
        bases.add(form[..pair.start] + pair.base + ending.base)
      }
    }
  }

  bases
}

fn Tails.replacements(self, word: [Char]) -> List<Replacement> {
  from self

  claim every start in 0..=word.size { @are_among(result, word, start) }

  var found = List<Replacement>()
  for start in max(word.size - @longest, 0)..word.size + 1 {
    bases = @bases.get(word[start..]) else continue
    for base, changes in bases { found.push(Replacement { start, base, changes }) }
  }

  found
}

pub fn Reversals.add_change(edit self, change: StemChange) {
  claim @has_pairs(change) and @keeps(old self)

  for pair in change.pairs { @pairs.add(pair.to, pair.from, change.name) }
}

pub fn Reversals.add(edit self, role: Role, rule: Rule) {
  proved require every variant in rule.variants { @has_change_of(variant) }

  claim @undoes(role, rule) and @keeps(old self)

  edit endings = @endings.get_or_insert(role, Tails {})
  for variant in rule.variants {
    endings.add(variant.added, rule.removed, variant.change?.name)
  }
}

fn Tails.add(edit self, written: [Char], base: [Char], change: Str?) {
  claim @has(spelling.folded(written), base, change) and @has_all(old self)

  @longest = max(@longest, written.size)
  edit bases = @bases.get_or_insert(spelling.key_of(written), Map())
  if bases.is_empty() {
    // Most forms that an exception spells out have one base, and a new Map has room for several.
    bases.put(base, Set())
    bases.shrink_to_fit()
  }

  edit changes = bases.get_or_insert(base, Set())
  if change is some(name) { changes.add(name) }
}

// The rest is for claims.

// Applying this variant of `rule` to the key `word` gives something whose key is `form`.
pub spec fn turns_into(rule: Rule, variant: Variant, word: [Char], form: [Char]) -> Bool {
  opaque

  spelling.folded(word) == word
    and word.ends_with(rule.removed)
    and rule.apply(variant, word) returns _
    and spelling.folded(rule.apply(variant, word)) == form
}

pub spec fn Reversals.leads_back(self, role: Role, form: [Char], word: [Char]) -> Bool {
  any rule: Rule {
    any variant: Variant {
      @undoes_variant(role, rule, variant) and turns_into(rule, variant, word, form)
    }
  }
}

pub spec fn Reversals.undoes(self, role: Role, rule: Rule) -> Bool {
  every variant in rule.variants { @undoes_variant(role, rule, variant) }
}

// It has the variant's ending, and every pair of its stem change.
spec fn Reversals.undoes_variant(self, role: Role, rule: Rule, variant: Variant) -> Bool {
  @endings.get(role) is some(endings)
    and endings.has(spelling.folded(variant.added), rule.removed, variant.change?.name)
    and @has_change_of(variant)
}

pub spec fn Reversals.has_change_of(self, variant: Variant) -> Bool {
  change = variant.change else return true
  @has_pairs(change)
}

pub spec fn Reversals.has_pairs(self, change: StemChange) -> Bool {
  every pair in change.pairs { @pairs.has(spelling.folded(pair.to), pair.from, change.name) }
}

pub spec fn Reversals.keeps(self, before: Reversals) -> Bool {
  @pairs.has_all(before.pairs) and every role, tails in before.endings {
    @endings.get(role) is some(endings) and endings.has_all(tails)
  }
}

spec fn Tails.has(self, written: [Char], base: [Char], change: Str?) -> Bool {
  @bases.get(written) is some(bases)
    and bases.get(base) is some(changes)
    and if change is some(name) { changes.has(name) } else { true }
}

spec fn Tails.has_all(self, other: Tails) -> Bool {
  every written, bases in other.bases {
    every base, changes in bases {
      @has(written, base, none) and every change in changes { @has(written, base, change) }
    }
  }
}

spec fn Tails.are_among(self, found: [Replacement], word: [Char], start: Int) -> Bool {
  bases = @bases.get(word[start..]) else return true
  every base, changes in bases {
    any each in found {
      each.start == start and each.base == base and identical(each.changes, changes)
    }
  }
}
