// A compiled rule file.

import ./grammar { Role }
import ./reversals { Reversals }
import ./rules { Rule, RuleSet }

const no_rules = RuleSet.new()
const no_reversals = Reversals.new()

// It never changes once it's compiled, so any number of threads may read it.
pub type Rulebook { sets: Map<Role, RuleSet>, reversals: Map<Role, Reversals> }

pub fn Rulebook.new() -> Rulebook { Rulebook { sets: Map(), reversals: Map() } }

pub fn Rulebook.add(edit self, role: Role, rule: Rule) {
  // The rule is added for that role alone, and no other rule is lost.
  claim every each_role: Role {
    every other: Rule {
      @rules_for(each_role).has(other)
        == ((each_role == role and other == rule) or (old self).rules_for(each_role).has(other))
    }
  }

  @sets.get_or_insert(role, RuleSet.new()).add(rule)
  @reversals.get_or_insert(role, Reversals.new()).add(rule)
}

pub fn Rulebook.rules_for(self, role: Role) -> read RuleSet { @sets.get(role) else no_rules }

pub fn Rulebook.reversals_for(self, role: Role) -> read Reversals {
  @reversals.get(role) else no_reversals
}
