// What a form that's recorded for one case does to the other cases.

import ../full_name { FullName, inflect_full }
import ../grammar { Case, Part, Role }
import ../inflection { inflect }
import ../lookup { Query, base_names }
import ../names { Name }
import ./helpers { compiled, outcome, sample, with_records }

fn mans(part: Part, case: Case) -> Role { Role { part, gender: :masculine, case } }

fn surname(text: Str, records: [(Case, Str)], case: Case) -> Text {
  outcome(inflect(compiled(sample), with_records(text, records), mans(:surname, case)))
}

// A record that departs holds up the cases that have none, apart from the nominative.
test surname {
  "Кіт", [(:genitive, "Кота")], :nominative                            => "Кіт"
  "Кіт", [(:genitive, "Кота")], :genitive                              => "Кота"
  "Кіт", [(:genitive, "Кота")], :dative                                => "departing_record: the recorded genitive Кота departs from the rules for Кіт"
  "Кіт", [(:genitive, "Кота"), (:dative, "Коту")], :dative             => "Коту"
  "Кіт", [(:genitive, "Кіта"), (:genitive, "Кота")], :dative           => "departing_record: the recorded genitive Кота departs from the rules for Кіт"
  "Шевченко", [(:dative, "Шевченкеві")], :genitive                     => "departing_record: the recorded dative Шевченкеві departs from the rules for Шевченко"
  "Литвин-Кравець", [(:instrumental, "Литвиним-Кравецем")], :genitive  => "departing_record: the recorded instrumental Литвиним-Кравецем departs from the rules for Литвин-Кравець"
  "Литвин-Кравець", [(:instrumental, "Литвиним")], :genitive           => "departing_record: the recorded instrumental Литвиним departs from the rules for Литвин-Кравець"
  "Литвин-Кравець", [(:instrumental, "Литвиним - Кравцем")], :genitive => "departing_record: the recorded instrumental Литвиним - Кравцем departs from the rules for Литвин-Кравець"
  "Кара-Мурза", [(:genitive, "Кари-Мурзи")], :dative                   => "departing_record: the recorded genitive Кари-Мурзи departs from the rules for Кара-Мурза"
}

// A record that's among the rules' choices holds up nothing, and nor does a blank one.
test surname {
  "Литвин", [(:instrumental, "Литвином")], :genitive                              => "Литвина"
  "Литвин", [(:instrumental, "Литвином"), (:instrumental, "Литвиним")], :genitive => "Литвина"
  "Кравець", [(:genitive, "КРАВЦЯ")], :dative                                     => "Кравцю"
  "Литвин-Кравець", [(:instrumental, "Литвиним-Кравцем")], :genitive              => "Литвина-Кравця"
  "Кара-Мурза", [(:genitive, "Кара-Мурзи")], :dative                              => "Кара-Мурзі"
  "Д'Артаньян", [(:genitive, "д\u{2bc}Артаньяна")], :dative                       => "Д'Артаньяну"
  "Бойко", [(:genitive, "\u{a0}Бои\u{306}ка\n")], :dative                         => "Бойку"
  " Бои\u{306}ко", [(:nominative, "БОЙКО ")], :dative                             => "Бойку"
  "Кіт", [(:genitive, "\u{200b}"), (:nominative, "")], :dative                    => "Кіту"
}

// A name that's in doubt anyway keeps its own doubt.
test surname {
  "Литвин", [(:genitive, "Литвиня")], :instrumental => "disagreement: Литвин could be Литвином or Литвиним"
  "Smith", [(:nominative, "Сміт")], :dative         => "stray_character: \"S\" (U+0053) in Smith isn't a Ukrainian letter"
  "Т", [(:nominative, "Ткач")], :dative             => "too_short: \"Т\" is too short to inflect"
  "Кац", [(:nominative, "Кацман")], :dative         => "no_rule: no rule fits Кац"
  " ", [(:nominative, "Кіт")], :dative              => "blank: the name is blank"
}

test "the review names the first record that departs, and has the rules' reasons" {
  book = compiled(sample)
  role = mans(:surname, :dative)
  name = with_records("Кіт", [(:vocative, "Кіте"), (:genitive, "Кота"), (:nominative, "Кот")])
  held = inflect(book, name, role)
  expect held.verdict is :review(review)
    and review.message == "the recorded genitive Кота departs from the rules for Кіт"
  expect held.reasons == inflect(book, Name { text: "Кіт" }, role).reasons
  expect held.reasons.map(reason => reason.form) == ["Кіту"]
}

test "a record that departs holds up the full name, but not its other parts" {
  name = FullName {
    surname: with_records("Кіт", [(:genitive, "Кота")]),
    given: Name { text: "Іван" },
  }

  held = inflect_full(compiled(sample), name, :masculine, :dative)
  expect held.verdict is :review(_)
  expect held.given?.verdict == :settled("Іванові")
}

test "a lookup doesn't suggest a name in a case that its record holds up" {
  book = compiled(sample)
  query = Query {
    form: "Кіту",
    part: :surname,
    gender: :masculine,
    case: :dative,
    max_combinations: 1,
  }

  expect base_names(book, query).any(base => base.name.text == "Кіт")

  name = with_records("Кіт", [(:genitive, "Кота")])
  expect not base_names(book, Query { ..query, on_file: [name] })
    .any(base => base.name.text == "Кіт")
}

test "a recorded nominative departs if it isn't the name itself" {
  book = compiled(sample)
  name = with_records("Наталя", [(:nominative, "Наталія")])
  expect outcome(inflect(book, name, Role { part: :given, gender: :feminine, case: :nominative }))
    == "Наталія"
  expect outcome(inflect(book, name, Role { part: :given, gender: :feminine, case: :genitive }))
    == "departing_record: the recorded nominative Наталія departs from the rules for Наталя"
}

test "a record doesn't depart in a case that has no rule" {
  book = compiled("exception given masculine Олег: _ _ _ _ _ Олеже")
  name = with_records("Олег", [(:genitive, "Олега")])
  expect outcome(inflect(book, name, mans(:given, :vocative))) == "Олеже"
}

test "a record doesn't depart in a case where one word is too short to get a form" {
  book = compiled(sample, "exception surname masculine О: _ О _ _ _ _")
  name = with_records("Кіт-О", [(:genitive, "Кіта-О")])
  expect outcome(inflect(book, name, mans(:surname, :dative))) == "Кіту-О"
}

test "a record is compared whole or word by word, as the name is inflected in its case" {
  book = compiled(sample, "exception surname masculine Тер-Ованес: Тер-Ованеса _ _ _ _ _")
  (genitive, dative) = (mans(:surname, :genitive), mans(:surname, :dative))
  expect outcome(inflect(book, Name { text: "Тер-Ованес" }, genitive)) == "Тер-Ованеса"
  expect outcome(inflect(book, Name { text: "Тер-Ованес" }, dative)) == "Теру-Ованесу"

  agreeing = with_records("Тер-Ованес", [(:dative, "Теру-Ованесові")])
  expect outcome(inflect(book, agreeing, genitive)) == "Тер-Ованеса"

  departing = with_records("Тер-Ованес", [(:genitive, "Тера-Ованеса")])
  expect outcome(inflect(book, departing, dative))
    == "departing_record: the recorded genitive Тера-Ованеса departs from the rules for Тер-Ованес"
}
