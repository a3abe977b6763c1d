// What a form that's recorded for one case does to the other cases.

import ../full_name { FullName, inflect_full }
import ../grammar { Case, Gender, Part, Role }
import ../inflection { Name, inflect }
import ../lookup { Query, base_names }
import ./helpers { compiled, sample, with_records }

fn outcome(rule_file: [u8], name: Name, part: Part, gender: Gender, case: Case) -> Text {
  book = compiled(rule_file)
  match inflect(book, name, Role { part, gender, case }).verdict {
    :settled(form) => form
    :review(review) => "{review.doubt}"
  }
}

fn surname(text: Str, records: [(Case, Str)], case: Case) -> Text {
  outcome(sample, with_records(text, records), :surname, :masculine, case)
}

// A record that departs holds up the cases that have none, apart from the nominative.
test surname {
  "Кіт", [(:genitive, "Кота")], :nominative                            => "Кіт"
  "Кіт", [(:genitive, "Кота")], :genitive                              => "Кота"
  "Кіт", [(:genitive, "Кота")], :dative                                => "departing_record"
  "Кіт", [(:genitive, "Кота"), (:dative, "Коту")], :dative             => "Коту"
  "Кіт", [(:genitive, "Кіта"), (:genitive, "Кота")], :dative           => "departing_record"
  "Шевченко", [(:dative, "Шевченкеві")], :genitive                     => "departing_record"
  "Литвин-Кравець", [(:instrumental, "Литвиним-Кравецем")], :genitive  => "departing_record"
  "Литвин-Кравець", [(:instrumental, "Литвиним")], :genitive           => "departing_record"
  "Литвин-Кравець", [(:instrumental, "Литвиним - Кравцем")], :genitive => "departing_record"
  "Кара-Мурза", [(:genitive, "Кари-Мурзи")], :dative                   => "departing_record"
}

// A record that's among the rules' choices holds up nothing, and nor does a blank one.
test surname {
  "Литвин", [(:instrumental, "Литвином")], :genitive                              => "Литвина"
  "Литвин", [(:instrumental, "Литвином"), (:instrumental, "Литвиним")], :genitive => "Литвина"
  "Кравець", [(:genitive, "КРАВЦЯ")], :dative                                     => "Кравцю"
  "Литвин-Кравець", [(:instrumental, "Литвиним-Кравцем")], :genitive              => "Литвина-Кравця"
  "Кара-Мурза", [(:genitive, "Кара-Мурзи")], :dative                              => "Кара-Мурзі"
  "Д'Артаньян", [(:genitive, "д\u{2bc}Артаньяна")], :dative                       => "Д'Артаньяну"
  "Бойко", [(:genitive, "\u{a0}Бои\u{306}ка\n")], :dative                         => "Бойку"
  " Бои\u{306}ко", [(:nominative, "БОЙКО ")], :dative                             => "Бойку"
  "Кіт", [(:genitive, "\u{200b}"), (:nominative, "")], :dative                    => "Кіту"
}

// A name that's in doubt anyway keeps its own doubt.
test surname {
  "Литвин", [(:genitive, "Литвиня")], :instrumental => "disagreement"
  "Smith", [(:nominative, "Сміт")], :dative         => "stray_character"
  "Т", [(:nominative, "Ткач")], :dative             => "too_short"
  "Кац", [(:nominative, "Кацман")], :dative         => "no_rule"
  " ", [(:nominative, "Кіт")], :dative              => "blank"
}

test "the review names the first record that departs, and has the rules' reasons" {
  book = compiled(sample)
  role = Role { part: :surname, gender: :masculine, case: :dative }
  name = with_records("Кіт", [(:vocative, "Кіте"), (:genitive, "Кота"), (:nominative, "Кот")])
  held = inflect(book, name, role)
  expect held.verdict is :review(review)
    and review.message == "the recorded genitive Кота departs from the rules for Кіт"
  expect held.reasons == inflect(book, Name { text: "Кіт" }, role).reasons
  expect held.reasons.map(reason => reason.form) == ["Кіту"]
}

test "a record that departs holds up the full name, but not its other parts" {
  name = FullName {
    surname: with_records("Кіт", [(:genitive, "Кота")]),
    given: Name { text: "Іван" },
  }

  held = inflect_full(compiled(sample), name, :masculine, :dative)
  expect held.verdict is :review(_)
  expect held.given?.verdict == :settled("Іванові")
}

test "a lookup doesn't suggest a name in a case that its record holds up" {
  book = compiled(sample)
  query = Query {
    form: "Кіту",
    part: :surname,
    gender: :masculine,
    case: :dative,
    max_combinations: 1,
  }

  expect base_names(book, query).any(base => base.name.text == "Кіт")

  name = with_records("Кіт", [(:genitive, "Кота")])
  expect not base_names(book, Query { ..query, on_file: [name] })
    .any(base => base.name.text == "Кіт")
}

test "a recorded nominative departs if it isn't the name itself" {
  name = with_records("Наталя", [(:nominative, "Наталія")])
  expect outcome(sample, name, :given, :feminine, :nominative) == "Наталія"
  expect outcome(sample, name, :given, :feminine, :genitive) == "departing_record"
}

test "a record doesn't depart in a case that has no rule" {
  rule_file = "exception given masculine Олег: _ _ _ _ _ Олеже"
  name = with_records("Олег", [(:genitive, "Олега")])
  expect outcome(rule_file, name, :given, :masculine, :vocative) == "Олеже"
}

test "a record doesn't depart in a case where one word is too short to get a form" {
  rule_file = concat([sample, "exception surname masculine О: _ О _ _ _ _"])
  name = with_records("Кіт-О", [(:genitive, "Кіта-О")])
  expect outcome(rule_file, name, :surname, :masculine, :dative) == "Кіту-О"
}
