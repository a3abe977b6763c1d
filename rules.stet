// Compiled rules, and which of them apply to a word. Words, patterns and what's removed from them
// are all keys (spelling.stet).

import ./grammar { max_variants }

pub type Kind = exception | ending

// Replaces the end of a stem, as к becomes ц in Сороці.
pub data Pair { from: List<Char>, to: List<Char> }

pub data StemChange { name: Text, pairs: List<Pair> }

// One right way to make a case. A stem change can be long, so all its variants share one copy.
pub data Variant { change: Frozen<StemChange>?, added: List<Char> }

fn Variant.pairs(self) -> [Pair] {
  if @change is some(change) { change.pairs } else { [] }
}

// The first is the usual one.
pub type Variants = List<Variant> where 1 <= it.size <= max_variants

// How one line of the rule file makes one case. An exception's pattern is a whole name, and an
// ending's is the end of a word.
pub data Rule {
  kind: Kind,
  pattern: List<Char>,
  line: Int,
  // The class of endings, or none for an exception that spells out its forms.
  class: Text?,
  removed: List<Char>,
  variants: Variants,
}

// Returns the longest pair of the variant's stem change that fits `word`.
pub fn Rule.pair_for(self, variant: Variant, word: [Char]) -> read Pair? {
  require word.ends_with(@removed)

  spec kept = word[..word.size - @removed.size]
  claim (result is none) == every pair in variant.pairs() { not kept.ends_with(pair.from) }
  claim if result is some(longest) {
    variant.pairs().has(longest)
      and kept.ends_with(longest.from)
      and every pair in variant.pairs() {
        if kept.ends_with(pair.from) { pair.from.size <= longest.from.size }
      }
  }

  stem = @stem_of(word)
  pairs = variant.pairs()
  at = try pairs.find_max_by(pair => (stem.ends_with(pair.from), pair.from.size))
  if stem.ends_with(pairs[at].from) { pairs[at] } else { none }
}

pub fn Rule.apply(self, variant: Variant, word: [Char]) -> List<Char> {
  require word.ends_with(@removed)

  // Only the ending and the end of the stem are replaced.
  claim if @pair_for(variant, word) is some(pair) {
    replaces_tail(word, result, pair.from + @removed, pair.to + variant.added)
  } else {
    replaces_tail(word, result, @removed, variant.added)
  }

  stem = @stem_of(word)
  pair = @pair_for(variant, word) else return stem + variant.added
  stem[..stem.size - pair.from.size] + pair.to + variant.added
}

spec fn replaces_tail(word: [Char], form: [Char], from: [Char], to: [Char]) -> Bool {
  word.ends_with(from) and form == word[..word.size - from.size] + to
}

fn Rule.stem_of(self, word: [Char]) -> [Char] {
  from word

  // The compiler refuses a rule whose pattern doesn't end with what it removes.
  require word.ends_with(@removed)

  word[..word.size - @removed.size]
}

// The rules for one case of one kind of name.
pub type RuleSet {
  exceptions: Map<List<Char>, List<Rule>> = Map(),
  endings: Map<List<Char>, List<Rule>> = Map(),
  // With this, a very long word costs no more lookups than a short one.
  longest_ending: Size = 0,
}
  claim every pattern, rules in @exceptions { are_filed_under(rules, :exception, pattern) }
  claim every pattern, rules in @endings {
    are_filed_under(rules, :ending, pattern) and pattern.size <= @longest_ending
  }

spec fn are_filed_under(rules: [Rule], kind: Kind, pattern: [Char]) -> Bool {
  rules.size > 0 and every rule in rules { rule.kind == kind and rule.pattern == pattern }
}

pub spec fn RuleSet.has(self, rule: Rule) -> Bool {
  filed = if rule.kind == :exception {
    @exceptions.get(rule.pattern)
  } else {
    @endings.get(rule.pattern)
  }

  filed is some(rules) and rules.has(rule)
}

pub spec fn matches(rule: Rule, word: [Char]) -> Bool {
  if rule.kind == :exception { word == rule.pattern } else { word.ends_with(rule.pattern) }
}

pub spec fn beats(winner: Rule, loser: Rule) -> Bool {
  loser.kind == :ending and (winner.kind == :exception or winner.pattern.size > loser.pattern.size)
}

// A rule is among the best for a word if it matches, and no other rule that matches beats it.
pub spec fn RuleSet.is_best(self, rule: Rule, word: [Char]) -> Bool {
  @has(rule) and matches(rule, word) and every other: Rule {
    not (@has(other) and matches(other, word) and beats(other, rule))
  }
}

pub fn RuleSet.new() -> RuleSet {
  claim every rule: Rule { not result.has(rule) }

  RuleSet {}
}

pub fn RuleSet.add(edit self, rule: Rule) {
  // A rule never replaces another, even one with the same pattern.
  claim every other: Rule { @has(other) == (other == rule or (old self).has(other)) }

  match rule.kind {
    // Most names have one exception, and a list that grew from empty would have room for several.
    :exception => if edit @exceptions.get(rule.pattern) is some(rules) {
      rules.push(rule)
    } else {
      @exceptions[rule.pattern] = [rule]
    }
    :ending => {
      @longest_ending = max(@longest_ending, rule.pattern.size)
      @endings.get_or_insert(rule.pattern, []).push(rule)
    }
  }
}

pub fn RuleSet.has_exception(self, name: [Char]) -> Bool {
  claim result == @best_for(name).any(rule => rule.kind == :exception)

  @exceptions.has(name)
}

// Returns the rules that match `word` and that no other matching rule beats.
pub fn RuleSet.best_for(self, word: [Char]) -> [Rule] {
  from self

  claim every rule: Rule { result.has(rule) == @is_best(rule, word) }
  claim every rule in result { @has(rule) and matches(rule, word) }
  claim every other: Rule {
    if @has(other) and matches(other, word) {
      result.size > 0 and every rule in result {
        not beats(other, rule) and (beats(rule, other) or result.has(other))
      }
    }
  }

  if @exceptions.get(word) is some(rules) { return rules }
  for start in max(word.size - @longest_ending, 0)..word.size + 1 {
    invariant every pattern, _ in @endings {
      if word.ends_with(pattern) { pattern.size <= word.size - start }
    }

    if @endings.get(word[start..]) is some(rules) { return rules }
  }

  []
}
