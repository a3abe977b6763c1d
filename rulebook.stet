// A compiled rule file.

import ./changed_tails { ChangedTails }
import ./grammar { Role }
import ./reversals { Reversals }
import ./rules { Kind, Rule, RuleSet, StemChange, Variant }

const no_rules = RuleSet.new()
const no_reversals = Reversals.new()

// It never changes once it's compiled, so any number of threads may read it.
pub type Rulebook {
  sets: Map<Role, RuleSet>,
  reversals: Map<Role, Reversals>,
  // The pairs of every stem change, once for all roles.
  pub readonly stems: ChangedTails,
}
  // The index for lookups is never behind the rules.
  claim every role, set in @sets {
    every rule: Rule {
      if set.has(rule) {
        @reversals.get(role) is some(index)
          and index.undoes(rule)
          and every variant in rule.variants { @stems.covers(variant) }
      }
    }
  }

// Says which rule is meant: the one that a line gives for one role and one name or ending.
pub data RuleId { line: Int, role: Role, kind: Kind, pattern: List<Char> }

pub spec fn RuleId.is_of(self, rule: Rule) -> Bool {
  rule.line == @line and rule.kind == @kind and rule.pattern == @pattern
}

pub spec fn RuleId.matches_every_word(self) -> Bool { @kind == :ending and @pattern.size == 0 }

pub spec fn Rulebook.has(self, id: RuleId) -> Bool {
  opaque

  any rule: Rule { @rules_for(id.role).has(rule) and id.is_of(rule) }
}

// It has the rules of `before`, those that `is_new` accepts, and no others.
pub spec fn Rulebook.gained(self, before: Rulebook, is_new: fn(RuleId) -> Bool) -> Bool {
  every id: RuleId { @has(id) == (before.has(id) or is_new(id)) }
}

pub spec fn Rulebook.has_changes_of(self, variants: [Variant]) -> Bool {
  every variant in variants { @stems.covers(variant) }
}

pub fn Rulebook.new() -> Rulebook {
  claim every id: RuleId { not result.has(id) }

  Rulebook { sets: Map(), reversals: Map(), stems: ChangedTails.new() }
}

pub fn Rulebook.add_change(edit self, change: StemChange) {
  claim @stems.has_pairs(change) and @stems.keeps(old @stems)
  claim @gained(old self, _ => false)

  @stems.add_pairs(change)
}

pub fn Rulebook.add(edit self, role: Role, rule: Rule) {
  proved require @has_changes_of(rule.variants)

  // The rule is added for that role alone, and no other rule is lost.
  claim every each_role: Role {
    every other: Rule {
      @rules_for(each_role).has(other)
        == ((each_role == role and other == rule) or (old self).rules_for(each_role).has(other))
    }
  }

  claim @gained(old self, id => id.role == role and id.is_of(rule))

  @sets.get_or_insert(role, RuleSet.new()).add(rule)
  @reversals.get_or_insert(role, Reversals.new()).add(rule)
}

pub fn Rulebook.rules_for(self, role: Role) -> read RuleSet { @sets.get(role) else no_rules }

pub fn Rulebook.reversals_for(self, role: Role) -> read Reversals {
  claim every rule: Rule {
    if @rules_for(role).has(rule) { result.undoes(rule) and @has_changes_of(rule.variants) }
  }

  @reversals.get(role) else no_reversals
}
