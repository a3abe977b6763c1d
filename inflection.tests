import ./verdicts { Review, Verdict }
import ./tests/helpers { compiled, outcome, sample, with_records }

const source = """
  change soften: г>з к>ц х>с
  class hard-a -а: -и -і+soften -у -ою -і+soften -о
  class hard -: -а -у -а -ом -ові -е
  class soft -: -я -ю -я -ем -еві -е
  class adjective -ий: -ого -ому -ого -им -ому -ий
  class fixed -: - - - - - -
  ending surname masculine -а: hard-a
  ending surname masculine -р -н -т -ар: hard
  ending surname masculine -ар: soft
  ending surname masculine -ий: adjective
  exception surname masculine Дюма О: fixed
  exception surname masculine Кара-Мурза: hard-a
  exception surname masculine Рот: Рота _ _ _ _ _
  exception surname masculine Рот: Рту _ _ _ _ _
  """

fn inflected(name: Name, case: grammar.Case) -> Inflection {
  inflect(compiled(source), name, Role { part: :surname, gender: :masculine, case })
}

fn surname(text: Str, case: grammar.Case) -> Text { outcome(inflected(Name { text }, case)) }

test surname {
  "Сорока", :dative            => "Сороці"
  " СОРОКА\n", :dative         => "СОРОЦІ"
  "Білии\u{306}", :genitive    => "Білого"
  "Дюма", :dative              => "Дюма"
  "О", :dative                 => "О"
  "Сорока-Білий", :dative      => "Сороці-Білому"
  "Дюма-Білий", :dative        => "Дюма-Білому"
  "Кара-Мурза", :dative        => "Кара-Мурзі"
  "Кобзар", :vocative          => "Кобзаре"
  "Рот", :dative               => "Роту"
  "Ян", :dative                => "Яну"
  "Сорока-Дюма-Білий", :dative => "Сороці-Дюма-Білому"
  "кара-МУРЗА", :dative        => "кара-МУРЗІ"
  "Білии\u{306}", :nominative  => "Білий"
  "Smith ", :nominative        => "Smith"
}

test surname {
  "Кобзар", :genitive       => "disagreement: Кобзар could be Кобзара or Кобзаря"
  "Рот", :genitive          => "disagreement: Рот could be Рота or Рту"
  "Білий-Кобзар", :genitive => "disagreement: Кобзар could be Кобзара or Кобзаря"
  "Гюго", :genitive         => "no_rule: no rule fits Гюго"
  "Дюм\u{61}", :genitive    => "stray_character: \"a\" (U+0061) in Дюм\u{61} isn't a Ukrainian letter"
  "Т", :genitive            => "too_short: \"Т\" is too short to inflect"
  "'Т", :genitive           => "too_short: \"'Т\" is too short to inflect"
  "Т-Білий", :genitive      => "too_short: \"Т\" is too short to inflect"
  "Гюго-Т", :genitive       => "no_rule: no rule fits Гюго"
  "Ий", :genitive           => "too_short: \"Ий\" is too short to inflect"
  "Білий-", :genitive       => "too_short: \"\" is too short to inflect"
  " ", :genitive            => "blank: the name is blank"
  "", :nominative           => "blank: the name is blank"
}

fn with_datives(text: Str, forms: [Str], case: grammar.Case) -> Text {
  outcome(inflected(with_records(text, forms.map(form => (grammar.Case.dative, form))), case))
}

test with_datives {
  "Сорока", ["Сорокі"], :dative               => "Сорокі"
  "Сорока", ["Сорокі"], :locative             => "departing_record: the recorded dative Сорокі departs from the rules for Сорока"
  "Сорока", ["Сороці"], :locative             => "Сороці"
  "Дюма", ["Дюмі", "Дюмі"], :dative           => "Дюмі"
  "Кобзар", ["Кобзареві"], :dative            => "Кобзареві"
  "van Dijk", [" van Dijku"], :dative         => " van Dijku"
  "Сорока", ["Сороці", "Сорокі"], :dative     => "disagreement: Сорока could be Сороці or Сорокі"
  "Сорока", ["Сороці", "сороці"], :dative     => "disagreement: Сорока could be Сороці or сороці"
  "Сорока", ["Сороці", ""], :dative           => "blank: the recorded form of Сорока is blank"
  "Сорока", ["\u{200b}Со\u{ad}році"], :dative => "\u{200b}Со\u{ad}році"
  "", ["Сороці"], :dative                     => "Сороці"
  "Сорока", ["\u{a0}"], :dative               => "blank: the recorded form of Сорока is blank"
}

fn reasoning(text: Str, case: grammar.Case) -> List<Text> {
  inflected(Name { text }, case).reasons.map(reason => {
    "{reason.form}, {reason.source}, line {reason.line else 0}: {reason.explanation}"
  })
}

test "each word and each rule that's equally good has a reason" {
  expect reasoning("Сорока-Дюма", :dative) == [
    "Сороці, ending, line 7: its ending -а is in class hard-a, which turns -а into -і, and the stem change soften turns к into ц",
    "Дюма, exception, line 11: an exception puts it in class fixed, which keeps the ending",
  ]

  expect inflected(Name { text: "Сорока-Дюма-Білий" }, :dative).reasons.map(reason => reason.word)
    == ["Сорока", "Дюма", "Білий"]

  expect reasoning("Кобзар", :dative) == [
    "Кобзару, ending, line 8: its ending -ар is in class hard, which turns -∅ into -у",
    "Кобзарю, ending, line 9: its ending -ар is in class soft, which turns -∅ into -ю",
  ]

  expect reasoning("Рот", :genitive) == [
    "Рота, exception, line 13: an exception gives this form",
    "Рту, exception, line 14: an exception gives this form",
  ]
}

fn genitive_by(rule_file: Str, text: Str) -> Verdict {
  role = Role { part: :given, gender: :feminine, case: :genitive }
  inflect(compiled(rule_file), Name { text }, role).verdict
}

test "a word goes to review if even one of its best rules would leave no stem" {
  rule_file = """
    class short -я: -ї - - - - -
    class long -ія: -ії - - - - -
    ending given feminine -ія: short
    ending given feminine -ія: long
    """

  expect genitive_by(rule_file, "Лія") == :settled("Лії")
  expect genitive_by(rule_file, "Ія") is :review(Review { doubt: :too_short, .. })
}

test "any apostrophe in a rule matches any in a name, which keeps its own, and a new one is the rule's" {
  theirs = each("'", "’", "\u{2bc}")
  own = each("'", "’", "\u{2bc}")
  rule_file = """
    change drop: р{theirs}>р
    change insert: в>в{theirs}
    class in-ending -: -{theirs}ї - - - - -
    class in-stem -а: -ї+insert - - - - -
    class out-of-ending -{theirs}я: -і - - - - -
    class out-of-stem -я: -і+drop - - - - -
    ending given feminine -в: in-ending
    ending given feminine -ва: in-stem
    ending given feminine -ф{theirs}я: out-of-ending
    ending given feminine -р{theirs}я: out-of-stem
    exception given feminine Мар{theirs}яна: Мар{theirs}яни _ _ _ _ _
    exception given feminine Руф: Руф{theirs}ї _ _ _ _ _
    """

  expect genitive_by(rule_file, "Мар{own}яна") == :settled("Мар{own}яни")
  expect genitive_by(rule_file, "Соф{own}я") == :settled("Софі")
  expect genitive_by(rule_file, "Дар{own}я") == :settled("Дарі")
  expect genitive_by(rule_file, "Любов") == :settled("Любов{theirs}ї")
  expect genitive_by(rule_file, "Єва") == :settled("Єв{theirs}ї")
  expect genitive_by(rule_file, "Руф") == :settled("Руф{theirs}ї")
}

test "two rules that add different apostrophes disagree" {
  book = compiled(sample, "exception given feminine Любов: _ _ _ Любов'ю _ _")
  name = Name { text: "Любов" }
  role = Role { part: :given, gender: :feminine, case: :instrumental }
  held = inflect(book, name, role)
  expect outcome(held) == "disagreement: Любов could be Любов’ю or Любов'ю"
  expect held.reasons.map(reason => reason.form) == ["Любов’ю", "Любов'ю"]
  expect outcome(inflect(book, name, Role { ..role, case: :genitive })) == "Любові"
}
