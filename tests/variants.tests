// Cases that have more than one right form. All the names are men's.

import ../full_name { FullInflection, FullName, VariantNumbers, inflect_full }
import ../grammar { Case, Part, Role, VariantNumber }
import ../inflection { inflect }
import ../names { Name }
import ../verdicts { Inflection }
import ./helpers { compiled, listed, outcome, sample, with_records }

const one_class = """
  change soften: г>з
  class a -: -а -ові/-у -а -ом -ові/-у/-і+soften -у
  ending given masculine -г: a
  """

const exception = "exception given masculine Олег: _ _ _ _ Олегові Олеже/Олегу"

const second_class = """
  class b -: -а -у/-ові -а -ом -ові/-у/-і -у
  ending given masculine -г: b
  """

// The answers for 1, 2 and 3.
fn answers(rule_file: [u8], name: Name, part: Part, case: Case) -> List<Inflection> {
  book = compiled(rule_file)
  [1, 2, 3].map(number => inflect(book, name, Role { part, gender: :masculine, case }, number))
}

fn answers_with(lines: Str, name: Name, case: Case) -> List<Inflection> {
  answers("{one_class}\n{lines}", name, :given, case)
}

fn given_with(lines: Str, text: Str, case: Case) -> Text {
  answers_with(lines, Name { text }, case).map(outcome).join(" ")
}

test given_with {
  "", "Олег", :locative             => "Олегові Олегу Олезі"
  "", "Олег", :dative               => "Олегові Олегу Олегові"
  "", "Олег", :nominative           => "Олег Олег Олег"
  exception, "Олег", :locative      => "Олегові Олегові Олегові"
  exception, "Олег", :vocative      => "Олеже Олегу Олеже"
  exception, "Олег-Грег", :locative => "Олегові-Грегові Олегові-Грегу Олегові-Грезі"
  second_class, "Олег", :locative   => "Олегові Олегу Олегові"
}

test "rules that have the same variants in another order disagree, whatever the number" {
  for answer in answers_with(second_class, Name { text: "Олег" }, :dative) {
    expect outcome(answer) == "disagreement: Олег could be Олегові or Олегу"
  }
}

test "an exception for a whole hyphenated name has variants of the whole" {
  line = "exception given masculine Грег-Олег: _ Грег-Олегові/Грегові-Олегу _ _ _ _"
  expect given_with(line, "Грег-Олег", :dative) == "Грег-Олегові Грегові-Олегу Грег-Олегові"
}

test "a variant that the rules share doesn't settle a word whose usual form they dispute" {
  lines = "class b -: -а -еві/-у -а -ом -ові -у\nending given masculine -г: b"
  found = answers_with(lines, Name { text: "Олег" }, :dative)
  expect found[0].verdict is :review(review)
    and review.message == "Олег could be Олегові or Олегеві"
  expect found[1] == found[0] and found[2] == found[0]
}

test "a recorded form ignores the number" {
  name = with_records("Олег", [(:locative, "Олегу")])
  expect answers_with("", name, :locative).map(outcome).join(" ") == "Олегу Олегу Олегу"
}

fn locative_reasons(lines: Str, number: Int) -> List<Text> {
  answer = answers_with(lines, Name { text: "Олег" }, :locative)[number - 1]
  answer.reasons.map(reason => "{reason.form}: {reason.explanation}")
}

test "the reasons show the variant that was really used" {
  expect locative_reasons("", 3) == [
    "Олезі: its ending -г is in class a, which turns -∅ into -і, and the stem change soften turns г into з",
  ]

  expect locative_reasons(second_class, 2) == [
    "Олегу: its ending -г is in class a, which turns -∅ into -у",
    "Олегу: its ending -г is in class b, which turns -∅ into -у",
  ]

  expect locative_reasons(second_class, 3) == [
    "Олегові: its ending -г is in class a, which turns -∅ into -ові",
    "Олегові: its ending -г is in class b, which turns -∅ into -ові",
  ]
}

fn datives(part: Part, text: Str) -> Text {
  answers(sample, Name { text }, part, :dative).map(outcome).join(" ")
}

test datives {
  :given, "Тарас"      => "Тарасові Тарасу Тарасові"
  :given, "Олег"       => "Олегові Олегу Олегові"
  :given, "Лукаш"      => "Лукашеві Лукашу Лукашеві"
  :given, "Ігор"       => "Ігореві Ігорю Ігореві"
  :given, "Василь"     => "Василеві Василю Василеві"
  :given, "Андрій"     => "Андрієві Андрію Андрієві"
  :given, "Петро"      => "Петрові Петру Петрові"
  :given, "Марко"      => "Маркові Марку Маркові"
  :given, "ФЕДІР"      => "ФЕДОРОВІ ФЕДОРУ ФЕДОРОВІ"
  :given, "Лука"       => "Луці Луці Луці"
  :patronymic, "Ілліч" => "Іллічу Іллічеві Іллічу"
}

test datives {
  :surname, "Мороз"           => "Морозу Морозові Морозу"
  :surname, "Гнатюк"          => "Гнатюку Гнатюкові Гнатюку"
  :surname, "Ткач"            => "Ткачу Ткачеві Ткачу"
  :surname, "Коваль"          => "Ковалю Ковалеві Ковалю"
  :surname, "Гай"             => "Гаю Гаєві Гаю"
  :surname, "Шило"            => "Шилу Шилові Шилу"
  :surname, "Іваньо"          => "Іваню Іваньові Іваню"
  :surname, "Кравець"         => "Кравцю Кравцеві Кравцю"
  :surname, "Швець"           => "Шевцю Шевцеві Шевцю"
  :surname, "Нечуй-Левицький" => "Нечую-Левицькому Нечуєві-Левицькому Нечую-Левицькому"
  :surname, "Іванов"          => "Іванову Іванову Іванову"
  :surname, "Литвин"          => "Литвину Литвину Литвину"
}

test "a review names the usual forms, whatever the number" {
  for answer in answers(sample, Name { text: "Бондар" }, :surname, :dative) {
    expect answer.verdict is :review(review)
      and review.doubt == :disagreement
      and review.message == "Бондар could be Бондару or Бондарю"
  }
}

test "a settled word's reason follows the number, even if its part goes to review" {
  disputed = answers(sample, Name { text: "Кравець-Бондар" }, :surname, :dative)[1]
  expect outcome(disputed) == "disagreement: Бондар could be Бондару or Бондарю"
  expect disputed.reasons.map(reason => reason.form) == ["Кравцеві", "Бондару", "Бондарю"]

  held = answers(sample, with_records("Кіт", [(:genitive, "Кота")]), :surname, :dative)[1]
  expect held.verdict is :review(review) and review.doubt == :departing_record
  expect held.reasons.map(reason => reason.form) == ["Кітові"]
}

fn shevchenko(case: Case, numbers: VariantNumbers = VariantNumbers {}) -> FullInflection {
  book = compiled(sample)
  name = FullName {
    surname: Name { text: "Шевченко" },
    given: Name { text: "Тарас" },
    patronymic: Name { text: "Григорович" },
  }

  inflect_full(book, name, :masculine, case, numbers)
}

fn for_each_part(number: VariantNumber) -> VariantNumbers {
  VariantNumbers { surname: number, given: number, patronymic: number }
}

test "each part of a full name has its own number" {
  expect shevchenko(:dative).verdict == :settled("Шевченку Тарасові Григоровичу")
  expect shevchenko(:dative, for_each_part(3)) == shevchenko(:dative)
  expect shevchenko(:dative, VariantNumbers { given: 2 }).verdict
    == :settled("Шевченку Тарасу Григоровичу")
  expect shevchenko(:dative, for_each_part(2)).verdict
    == :settled("Шевченкові Тарасу Григоровичеві")
  expect shevchenko(:genitive, for_each_part(2)).verdict == :settled("Шевченка Тараса Григоровича")
}

fn beside_record(text: Str, recorded_case: Case, form: Str, case: Case) -> Text {
  answers(sample, with_records(text, [(recorded_case, form)]), :surname, case)
    .map(outcome)
    .join(" ")
}

// A record may be a variant that no number gives.
test beside_record {
  "Шевченко", :dative, "Шевченкові", :genitive                => "Шевченка Шевченка Шевченка"
  "Шевченко", :dative, "Шевченкові", :dative                  => "Шевченкові Шевченкові Шевченкові"
  "Литвин", :dative, "Литвинові", :genitive                   => "Литвина Литвина Литвина"
  "Швець", :dative, "ШЕВЦЕВІ", :genitive                      => "Шевця Шевця Шевця"
  "Кравець-Шевченко", :dative, "Кравцеві-Шевченку", :genitive => "Кравця-Шевченка Кравця-Шевченка Кравця-Шевченка"
}

test "a record that's none of the variants departs, whatever the number" {
  for answer in answers(sample, with_records("Кіт", [(:genitive, "Кота")]), :surname, :dative) {
    expect outcome(answer)
      == "departing_record: the recorded genitive Кота departs from the rules for Кіт"
  }
}

test "a record may be a variant that the best rules disagree on" {
  name = with_records("Олег", [(:locative, each("Олезі", "Олегі"))])
  expect answers_with(second_class, name, :genitive).map(outcome).join(" ") == "Олега Олега Олега"
}

// The list doesn't depend on the number that was asked for.
fn lists(found: [Inflection]) -> List<Text> { Set.of(found.map(answer => listed(answer))).keys() }

test "each part of a full name lists its forms" {
  numbers = each(VariantNumbers {}, VariantNumbers { given: 2 }, for_each_part(2), for_each_part(3))
  expect shevchenko(:dative, numbers).given.map(part => listed(part)) == "Тарасові (1), Тарасу (2)"
  expect shevchenko(:genitive, numbers).given.map(part => listed(part)) == "Тараса (1)"
}

test "a form is listed once, with its lowest number" {
  line = "exception given masculine Лев: _ Левові/Левові/Леву _ _ Левові/Леву/Леву _"
  expect lists(answers_with(line, Name { text: "Лев" }, :dative)) == ["Левові (1), Леву (3)"]
  expect lists(answers_with(line, Name { text: "Лев" }, :locative)) == ["Левові (1), Леву (2)"]
  expect lists(answers_with(line, Name { text: "Олег-Лев" }, :dative))
    == ["Олегові-Левові (1), Олегу-Левові (2), Олегові-Леву (3)"]
}

test "a recorded form and the nominative list only themselves" {
  name = with_records("Шевченко", [(:dative, "Шевченкові")])
  expect lists(answers(sample, name, :surname, :dative)) == ["Шевченкові (1)"]
  expect lists(answers(sample, name, :surname, :nominative)) == ["Шевченко (1)"]
}

test "a part in review lists no form" {
  name = each(
    Name { text: "Шевченко-Бондар" },
    with_records("Кіт", [(:genitive, "Кота")]),
    with_records("Кіт", [(:dative, " ")]),
  )

  expect lists(answers(sample, name, :surname, :dative)) == [""]
}
