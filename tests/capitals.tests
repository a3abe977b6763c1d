// A full name whose surname is asked for in capitals, by the sample rules.

import ../full_name { FullInflection, FullName, VariantNumbers, inflect_full }
import ../grammar { Case, Gender }
import ../names { Name }
import ../verdicts { Verdict }
import ./helpers { compiled, listed, sample, with_records }

// An empty text is a part that the person doesn't have.
fn named(surname: Str, given: Str = "", patronymic: Str = "") -> FullName {
  FullName { surname: part_of(surname), given: part_of(given), patronymic: part_of(patronymic) }
}

fn part_of(text: Str) -> Name? {
  if text == "" { none } else { Name { text } }
}

fn asked(
  name: FullName,
  case: Case,
  gender: Gender = :masculine,
  numbers: VariantNumbers = VariantNumbers {},
) -> FullInflection {
  inflect_full(compiled(sample), name, gender, case, numbers, surname_in_capitals: true)
}

fn unasked(name: FullName, case: Case) -> FullInflection {
  inflect_full(compiled(sample), name, :masculine, case)
}

test "the surname is in capitals in the full name, its own form and its list, with any number" {
  name = named("Шевченко", "Тарас", "Григорович")
  usual = asked(name, :dative)
  expect usual.verdict == :settled("ШЕВЧЕНКУ Тарасові Григоровичу")
  expect usual.surname?.verdict == :settled("ШЕВЧЕНКУ")
  expect usual.surname.map(it => listed(it)) == "ШЕВЧЕНКУ (1), ШЕВЧЕНКОВІ (2)"

  second = asked(name, :dative, numbers: VariantNumbers { surname: 2, given: 2, patronymic: 2 })
  expect second.verdict == :settled("ШЕВЧЕНКОВІ Тарасу Григоровичеві")
  expect second.surname?.forms == usual.surname?.forms
  expect unasked(name, :dative).verdict == :settled("Шевченку Тарасові Григоровичу")
}

test "the surname's reason keeps its small letters" {
  answer = asked(named("Лісова", "Ольга"), :dative, :feminine)
  expect answer.verdict == :settled("ЛІСОВІЙ Ользі")
  expect answer.surname is some(surname)
    and surname.reasons is [reason]
    and reason.word == "Лісова"
    and reason.form == "Лісовій"
}

fn mans(case: Case, surname: Str, given: Str) -> Verdict {
  asked(named(surname, given), case).verdict
}

test mans {
  :genitive, "Нечуй-Левицький", "Іван" => :settled("НЕЧУЯ-ЛЕВИЦЬКОГО Івана")
  :genitive, "Кара-Мурза", ""          => :settled("КАРА-МУРЗИ")
  :genitive, "Швець", ""               => :settled("ШЕВЦЯ")
  :instrumental, "Лук'янець", "Ігор"   => :settled("ЛУК'ЯНЦЕМ Ігорем")
  :instrumental, "Ґалаґан", "Ігор"     => :settled("ҐАЛАҐАНОМ Ігорем")
  :instrumental, "ҐАЛАҐАН", "Ігор"     => :settled("ҐАЛАҐАНОМ Ігорем")
  :nominative, "Müller", "Hans"        => :settled("MÜLLER Hans")
  :nominative, "Strauß", "Johann"      => :settled("STRAUß Johann")
  :nominative, "де Голль", "Шарль"     => :settled("ДЕ ГОЛЛЬ Шарль")
}

test "capitals take no account of language, and aren't put in NFC again" {
  expect mans(:nominative, "Şahin", "") == :settled("ŞAHIN")
  expect mans(:nominative, "Şahi\u{307}n", "") == :settled("ŞAHI\u{307}N")
}

test "a surname in review gets the same answer as without asking" {
  name = named("Литвин", "Ігор")
  expect asked(name, :instrumental) == unasked(name, :instrumental)
  expect asked(name, :instrumental).verdict is :review(review)
    and review.message == "Литвин could be Литвином or Литвиним"
}

test "a settled surname is in capitals even if another part goes to review" {
  answer = asked(named("Лісова", "Наталя"), :vocative, :feminine)
  expect answer.verdict is :review(_) and answer.given?.verdict == answer.verdict
  expect answer.surname?.verdict == :settled("ЛІСОВА")
}

test "a person with no surname gets the same answer as without asking" {
  name = named("", "Тарас", "Григорович")
  expect asked(name, :dative).verdict == :settled("Тарасові Григоровичу")
  expect asked(name, :dative) == unasked(name, :dative)
}

fn with_taras(surname: Name) -> FullName { FullName { surname, given: Name { text: "Тарас" } } }

test "a recorded form stays exactly as it was recorded" {
  case = each(Case.all)
  form = each("Шевченкові", " де Шевченко")
  name = with_taras(with_records("Шевченко", [(case, form)]))
  expect asked(name, case).surname?.verdict == :settled(form)
  expect asked(name, case) == unasked(name, case)
}

test "a record for another case doesn't stop the capitals, or lose its review" {
  expect asked(with_taras(with_records("Шевченко", [(:genitive, "Шевченка")])), :dative).verdict
    == :settled("ШЕВЧЕНКУ Тарасові")

  departing = with_taras(with_records("Кіт", [(:genitive, "Кота")]))
  expect asked(departing, :nominative).verdict == :settled("КІТ Тарас")
  expect asked(departing, :dative).verdict is :review(_)
  expect asked(departing, :dative) == unasked(departing, :dative)
}
