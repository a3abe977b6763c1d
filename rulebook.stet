// A compiled rule file.

import ./grammar { Role }
import ./reversals { Reversals, turns_into }
import ./rules { Kind, Rule, RuleSet, StemChange, Variant }
import ./spelling

const no_rules = RuleSet.new()

// It never changes once it's compiled, so any number of threads may read it.
pub type Rulebook { sets: Map<Role, RuleSet>, pub readonly reversals: Reversals }
  // The index for lookups is never behind the rules.
  claim every role, set in @sets {
    every rule: Rule {
      if set.has(rule) { @reversals.undoes(role, rule) }
    }
  }

// Says which rule is meant: the one that a line gives for one role and one name or ending.
pub data RuleId { line: Int, role: Role, kind: Kind, pattern: List<Char> }

pub spec fn RuleId.is_of(self, rule: Rule) -> Bool {
  rule.line == @line and rule.kind == @kind and rule.pattern == @pattern
}

pub spec fn RuleId.matches_every_word(self) -> Bool { @kind == :ending and @pattern.size == 0 }

pub spec fn Rulebook.has(self, id: RuleId) -> Bool {
  opaque

  any rule: Rule { @rules_for(id.role).has(rule) and id.is_of(rule) }
}

// It has the rules of `before`, those that `is_new` accepts, and no others.
pub spec fn Rulebook.gained(self, before: Rulebook, is_new: fn(RuleId) -> Bool) -> Bool {
  every id: RuleId { @has(id) == (before.has(id) or is_new(id)) }
}

pub spec fn Rulebook.has_changes_of(self, variants: [Variant]) -> Bool {
  every variant in variants { @reversals.has_change_of(variant) }
}

pub fn Rulebook.new() -> Rulebook {
  claim every id: RuleId { not result.has(id) }

  Rulebook { sets: Map(), reversals: Reversals.new() }
}

pub fn Rulebook.add_change(edit self, change: StemChange) {
  claim @reversals.has_pairs(change) and @reversals.keeps(old @reversals)
  claim @gained(old self, _ => false)

  @reversals.add_change(change)
}

pub fn Rulebook.add(edit self, role: Role, rule: Rule) {
  proved require @has_changes_of(rule.variants)

  // The rule is added for that role alone, and no other rule is lost.
  claim every each_role: Role {
    every other: Rule {
      @rules_for(each_role).has(other)
        == ((each_role == role and other == rule) or (old self).rules_for(each_role).has(other))
    }
  }

  claim @gained(old self, id => id.role == role and id.is_of(rule))

  @sets.get_or_insert(role, RuleSet.new()).add(rule)
  @reversals.add(role, rule)
}

pub fn Rulebook.rules_for(self, role: Role) -> read RuleSet { @sets.get(role) else no_rules }

// Returns the words that `form` might have come from. A lookup has to check each of them.
pub fn Rulebook.guesses(self, role: Role, form: Str) -> List<Text> {
  // Every word that one of the role's rules turns into the form is there, written as the form is.
  claim every rule: Rule {
    every variant in rule.variants {
      every key: List<Char> {
        if @rules_for(role).has(rule)
            and turns_into(rule, variant, key, spelling.folded(form.char_list())) {
          result.has(spelling.respell(key, form.char_list()))
        }
      }
    }
  }

  letters = form.char_list()
  @reversals.undo(role, spelling.key_of(letters)).map(key => spelling.respell(key, letters))
}
