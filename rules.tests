import ./spelling { text_of }

fn rule(kind: Kind, pattern: Str, line: Int) -> Rule {
  Rule {
    kind,
    pattern: pattern.char_list(),
    line,
    class: none,
    removed: [],
    variants: [Variant { change: none, added: [] }],
  }
}

fn best_lines(word: Str) -> List<Int> {
  var rules = RuleSet.new()
  rules.add(rule(:ending, "ка", 1))
  rules.add(rule(:ending, "а", 2))
  rules.add(rule(:ending, "ська", 3))
  rules.add(rule(:exception, "каська", 4))
  rules.add(rule(:ending, "ка", 5))
  rules.best_for(word.char_list()).map(best => best.line)
}

test best_lines {
  "ганна"     => [2]
  "сорока"    => [1, 5]
  "ка"        => [1, 5]
  "волинська" => [3]
  "каська"    => [4]
  "черкаська" => [3]
  "іван"      => []
  ""          => []
}

test "the empty ending matches any word" {
  var rules = RuleSet.new()
  rules.add(rule(:ending, "", 1))
  expect rules.best_for("коваль".char_list()).size == 1
}

fn genitive(word: Str) -> Text {
  pairs = [("ец", "ц"), ("лец", "льц"), ("єц", "йц")].map(((from, to)) => {
    Pair { from: from.char_list(), to: to.char_list() }
  })

  variant = Variant { change: Frozen.of(StemChange { name: "fleeting", pairs }), added: ['я'] }
  soft = Rule { ..rule(:ending, "ь", 1), removed: ['ь'], variants: [variant] }
  text_of(soft.apply(variant, word.char_list()))
}

test genitive {
  "коваль"    => "коваля"
  "кравець"   => "кравця"
  "стрілець"  => "стрільця"
  "коломієць" => "коломійця"
}
