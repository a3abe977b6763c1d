import ./tests/helpers { compiled, sample, with_records }

fn search(query: Query) -> List<BaseName> { base_names(compiled(sample), query) }

fn mans_surname(form: Str, case: Case) -> Query {
  Query { form, part: :surname, gender: :masculine, case, max_combinations: 100 }
}

fn texts(query: Query) -> Text { search(query).map(base => base.name.text).join(" ") }

fn surnames(form: Str, case: Case) -> Text { texts(mans_surname(form, case)) }

// The rules are no dictionary, so a base needn't be a name that anyone has.
test surnames {
  "Петренка", :genitive         => "Петренк Петренко"
  "ПЕТРЕНКА", :genitive         => "ПЕТРЕНК ПЕТРЕНКО"
  "Шевця", :genitive            => "Швець Шевець Шевцй Шевць Шевцьо"
  "Швця", :genitive             => "Швцй Швць Швцьо"
  "Сороці", :dative             => "Сорока Сороца Сороця Сороці"
  "Кара-Мурзою", :instrumental  => "Кара-Мурза"
  "Петренка-Гнатюка", :genitive => "Петренк-Гнатюк Петренк-Гнатюко Петренко-Гнатюк Петренко-Гнатюко"
  "Петренко", :nominative       => "Петренко"
  "Петренк\u{6f}", :nominative  => ""
  "Петренко", :genitive         => ""
  "Петренка ", :genitive        => ""
  "Петренка-", :genitive        => ""
  "а", :genitive                => ""
  "", :genitive                 => ""
  "", :nominative               => ""
}

test "a base has the form's own apostrophe, and a new one has to be the rule file's" {
  mark = each("'", "’", "\u{2bc}")
  query = Query {
    form: "Дар{mark}єю",
    part: :given,
    gender: :feminine,
    case: :instrumental,
    max_combinations: 1,
  }

  expect texts(query).words().has("Дар{mark}я")
  expect texts(Query { ..query, form: "Любов{mark}ю" }).words().has("Любов") == (mark == "’")
  expect texts(Query { ..query, form: "Любов'ю" }) == ""
}

// Кобзар itself goes to review, so it doesn't inflect back.
expect surnames("Кобзара", :genitive) == "Кобзаро"

test "with no gender or case, each base says which it needs" {
  found = search(Query { form: "Іванівні", part: :patronymic, max_combinations: 100 })
  expect found.map(base => "{base.name.text} {base.role.gender} {base.role.case}") == [
    "Іванівні masculine nominative",
    "Іванівні feminine nominative",
    "Іванівна feminine dative",
    "Іванівна feminine locative",
  ]

  expect found[2].reasons[0].source == :ending
}

test "with no gender or case, a name that never changes is listed in all fourteen roles, in order" {
  found = search(Query { form: "Дюма", part: :surname, max_combinations: 1 })
  expect found.filter(base => base.name.text == "Дюма").map(base => base.role)
    == Gender.all.flat_map(gender => Case.all.map(case => Role { part: :surname, gender, case }))
}

test "a name on file is found by its recorded form, and not by the form that it overrules" {
  name = with_records("Кравець", [(:genitive, "Кравеця")])
  found = search(Query { ..mans_surname("Кравеця", :genitive), on_file: [name, name] })
  expect found.map(base => base.name.text) == ["Кравеець", "Кравецй", "Кравець", "Кравецьо"]
  expect found[2].name == name and found[2].reasons[0].source == :recorded

  expect surnames("Кравця", :genitive) == "Кравець Кравцй Кравць Кравцьо"
  expect texts(Query { ..mans_surname("Кравця", :genitive), on_file: [name] })
    == "Кравцй Кравць Кравцьо"
}

test "a name on file is found in a case that has no record, unless a record departs" {
  query = mans_surname("Кравцю", :dative)
  expect texts(Query { ..query, on_file: [with_records("Кравець", [(:genitive, "Кравця")])] })
    == "Кравець Кравцй Кравць Кравцьо Кравцю"
  expect texts(Query { ..query, on_file: [with_records("Кравець", [(:genitive, "Кравеця")])] })
    == "Кравцй Кравць Кравцьо Кравцю"
}

test "every name on file is set aside, and not just the first" {
  names = ["Кравцй", "Кравець", "Кравцьо"].map(text => with_records(text, [(:genitive, "{text}а")]))
  expect texts(Query { ..mans_surname("Кравця", :genitive), on_file: names }) == "Кравць"
}

test "a recorded nominative overrules the name itself" {
  name = with_records("Кравець", [(:nominative, "Кравец")])
  expect texts(Query { ..mans_surname("Кравець", :nominative), on_file: [name] }) == ""
  expect search(Query { ..mans_surname("Кравец", :nominative), on_file: [name] })
      .map(base => base.name)
    == [Name { text: "Кравец" }, name]
}

test "a name on file is the same name with spaces around it, or with й as a letter and a mark" {
  name = with_records(each("Гай", " Гай\u{a0}", "Гаи\u{306}"), [(:genitive, "Гайя")])
  expect surnames("Гая", :genitive) == "Гай Гаь Гаьо"
  expect texts(Query { ..mans_surname("Гая", :genitive), on_file: [name] }) == "Гаь Гаьо"
}

test "two people with one name are each found by their own form" {
  names = [
    with_records("Кравець", [(:genitive, "Кравеця")]),
    with_records("Кравець", [(:dative, "Кравцю")]),
  ]
  at = each(0, 1)
  query = Query { ..mans_surname(["Кравеця", "Кравця"][at], :genitive), on_file: names }
  expect search(query).map(base => base.name).filter(name => name.text == "Кравець") == [names[at]]
}

// The bases of a man's surname, with a * after each that has records.
fn beside(filed: [(Str, Case, Str)], form: Str, case: Case) -> Text {
  names =
    filed.map(((text, recorded_case, recorded)) => with_records(text, [(recorded_case, recorded)]))
  found = search(Query { ..mans_surname(form, case), on_file: names })
  found.map(base => base.name.text + "*".repeat(base.name.recorded.size)).join(" ")
}

// Other capitals, or another apostrophe, don't get around a record.
test beside {
  [("Кравець", :genitive, "Кравеця")], "КРАВЦЯ", :genitive     => "КРАВЦЙ КРАВЦЬ КРАВЦЬО"
  [("Кравець", :genitive, "Кравеця")], "КРАВЦЮ", :dative       => "КРАВЦЙ КРАВЦЬ КРАВЦЬО КРАВЦЮ"
  [("Кравець", :genitive, "Кравеця")], "Кравеця", :genitive    => "Кравеець Кравецй Кравець* Кравецьо"
  [("Кравець", :genitive, "Кравеця")], "КРАВЕЦЯ", :genitive    => "КРАВЕЕЦЬ КРАВЕЦЙ КРАВЕЦЬО"
  [(" КРАВЕЦЬ", :genitive, "КРАВЕЦЯ")], "Кравця", :genitive    => "Кравцй Кравць Кравцьо"
  [("Кравець", :genitive, "")], "КРАВЦЯ", :genitive            => "КРАВЦЙ КРАВЦЬ КРАВЦЬО"
  [("Лук'ян", :genitive, "Лук'яня")], "Лук’яна", :genitive     => "Лук’яно"
  [("Кравець", :nominative, "Кравец")], "КРАВЕЦЬ", :nominative => ""
  [("Παππάς", :nominative, "Паппас")], "ΠΑΠΠΆΣ", :nominative   => ""
}

// Such a base stays if any of the names on file that are like it takes the form too.
test beside {
  [("Литвин", :instrumental, "Литвином")], "ЛИТВИНА", :genitive               => "ЛИТВИН ЛИТВИНО"
  [("Кравець", :genitive, "Кравця")], "КРАВЦЯ", :genitive                     => "КРАВЕЦЬ КРАВЦЙ КРАВЦЬ КРАВЦЬО"
  [("Лук'ян", :genitive, " лук\u{2bc}яна")], "Лук’яна", :genitive             => "Лук’ян Лук’яно"
  [("Кіт", :genitive, "Кота"), ("кіт", :genitive, "кіта")], "КІТА", :genitive => "КІТ КІТО"
  [("Кіт", :genitive, "Кіта"), ("Кіт", :genitive, "Кота")], "КІТА", :genitive => "КІТ КІТО"
}

// But it still gives way to the very same text, and an unrelated name can't keep it.
test beside {
  [("Кіт", :genitive, "Кіта"), ("КІТ", :genitive, "КОТА")], "КІТА", :genitive  => "КІТО"
  [("Кіт", :genitive, "Кота"), ("Кіто", :genitive, "Кіта")], "КІТА", :genitive => "КІТО"
}

test "a name on file is like another one letter at a time, so ß isn't like SS" {
  expect beside([("Strauß", :nominative, "Штраус")], "STRAUß", :nominative) == ""
  expect beside([("Strauß", :nominative, "Штраус")], "STRAUSS", :nominative) == "STRAUSS"
}

test "too many combinations are refused, and not cut short" {
  query = mans_surname("Петренка-Гнатюка", :genitive)
  expect search(Query { ..query, max_combinations: 4 }).size == 4
  expect search(Query { ..query, max_combinations: 3 }) fails TooManyCombinations { limit: 3 }

  // These have more combinations than an Int can count.
  expect surnames("Вця", :genitive) == "Вець Вцй Вць Вцьо"
  long = "Вця-".repeat(48)
  expect search(Query { ..query, form: "{long}Гнатюка" }) fails TooManyCombinations { limit: 100 }
  expect search(Query { ..query, form: "{long}Гнатюк" }).is_empty()
}

test "a form of 200 code points is looked up, and a longer one is refused though its base inflects" {
  base = "Б" + "б".repeat(198)
  expect surnames("{base}а", :genitive) == "{base} {base}о"
  expect surnames("{base}ба", :genitive) fails FormTooLong { limit: 200 }

  role = Role { part: :surname, gender: :masculine, case: :genitive }
  expect inflect(compiled(sample), Name { text: "{base}б" }, role).verdict == :settled("{base}ба")
}

test "a form's length is in code points as it's given, whatever tidying would leave" {
  start = each("a", " ", "-", "\u{306}", "\u{20000}").repeat(198)
  query = Query { form: "{start}Ян", part: :surname, max_combinations: 0 }
  _ = search(query)
  expect search(Query { ..query, form: "{start}Яна" }) fails FormTooLong { limit: 200 }
}

expect surnames("Петренка-".repeat(80) + "Гнатюка", :genitive) fails FormTooLong { limit: 200 }

// Each base has its number, and a * if it has records.
fn numbered(found: [BaseName]) -> List<Text> {
  found.map(base => "{base.name.text}{"*".repeat(base.name.recorded.size)} {base.number}")
}

fn mans_given(form: Str, case: Case) -> Query { Query { ..mans_surname(form, case), part: :given } }

fn beside_taras(record: (Case, Str)?, dative: Str) -> Text {
  var query = mans_given(dative, :dative)
  if record is some((case, form)) { query.on_file.push(with_records("Тарас", [(case, form)])) }
  numbered(search(query)).join(", ")
}

test beside_taras {
  none, "Тарасу"                  => "Тарас 2, Тарасо 2"
  none, "Тарасові"                => "Тарас 1, Тарасо 1, Тарасова 1, Тарасовя 1"
  (:dative, "Тарасові"), "Тарасу" => "Тарасо 2"
  (:dative, "Тарасові"), "ТАРАСУ" => "ТАРАСО 2"
  (:dative, "Тарасу"), "Тарасу"   => "Тарас* 1, Тарасо 2"
  (:dative, "Тарасу"), "ТАРАСУ"   => "ТАРАС 2, ТАРАСО 2"
  (:genitive, "Тараса"), "Тарасу" => "Тарас* 2, Тарасо 2"
  (:genitive, "Тараса"), "ТАРАСУ" => "ТАРАС 2, ТАРАСО 2"
}

// The number of each entry that a lookup of `dative` has for this surname.
fn numbers_of(surname: Str, dative: Str) -> List<Int> {
  search(mans_surname(dative, :dative))
    .filter(base => base.name.text == surname)
    .map(base => base.number)
}

test numbers_of {
  "Литвин", "Литвину"                       => [1]
  "Литвин", "Литвинові"                     => []
  "Швець", "Шевцеві"                        => [2]
  "Кравець-Шевченко", "Кравцеві-Шевченкові" => [2]
  "Кравець-Шевченко", "Кравцеві-Шевченку"   => []
  "Нечуй-Левицький", "Нечуєві-Левицькому"   => [2]
}

test "a third variant leads back to its base, unless an exception overrules it" {
  rule_file = """
    change soften: г>з
    class a -: -а -ові/-у -а -ом -ові/-у/-і+soften -у
    ending given masculine -г: a
    """

  query = mans_given("Олезі", :locative)
  expect numbered(base_names(compiled(rule_file), query)) == ["Олег 3"]

  exception = "exception given masculine Олег: _ _ _ _ Олегові Олеже/Олегу"
  expect base_names(compiled(rule_file, exception), query).is_empty()
}

test "the limit on combinations applies to each number by itself" {
  book = compiled("""
    exception given masculine Ян: _ Яну/Янові _ _ _ _
    exception given masculine Яно: _ Янові/Яну _ _ _ _
    exception given masculine Яне: _ Яневі/Яну _ _ _ _
    """)

  query = mans_given("Яну-Яну", :dative)
  expect numbered(base_names(book, Query { ..query, max_combinations: 4 }))
    == ["Ян-Ян 1", "Яне-Яне 2", "Яне-Яно 2", "Яно-Яне 2", "Яно-Яно 2"]
  expect base_names(book, Query { ..query, max_combinations: 3 }) fails TooManyCombinations {
    limit: 3,
  }
}

test "a hyphenated form is found by a number that isn't the lowest for any of its words" {
  book = compiled("""
    exception given masculine Ян: _ Янові/Яну/Яну _ _ _ _
    exception given masculine Лев: _ Левові/Леву _ _ _ _
    """)

  expect numbered(base_names(book, mans_given("Яну-Левові", :dative))) == ["Ян-Лев 3"]
}
