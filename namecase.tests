// Real declensions, from compiling the rules to looking a form up again.

import ./grammar { Case, Gender, Part, Role }
import ./inflection { inflect }
import ./lookup { Query, base_names }
import ./names { Name }
import ./tests/helpers { compiled, outcome, sample, with_records }

// The six cases after the nominative, with "?" for one that goes to review.
fn declined(part: Part, gender: Gender, text: Str) -> Text {
  book = compiled(sample)
  forms = Case.all[1..].map(case => {
    verdict = inflect(book, Name { text }, Role { part, gender, case }).verdict
    :settled(form) = verdict else return "?"

    // Each of these forms also leads back to its name.
    query = Query { form, part, gender, case, max_combinations: 100 }
    if not base_names(book, query).any(base => base.name.text == text) { return "lost" }
    form
  })

  forms.join(" ")
}

fn mans(part: Part, text: Str) -> Text { declined(part, :masculine, text) }

fn womans(part: Part, text: Str) -> Text { declined(part, :feminine, text) }

test mans {
  :given, "Тарас"        => "Тараса Тарасові Тараса Тарасом Тарасові Тарасе"
  :given, "Андрій"       => "Андрія Андрієві Андрія Андрієм Андрієві Андрію"
  :given, "Ігор"         => "Ігоря Ігореві Ігоря Ігорем Ігореві Ігорю"
  :given, "Федір"        => "Федора Федорові Федора Федором Федорові Федоре"
  :given, "Олег"         => "Олега Олегові Олега Олегом Олегові Олеже"
  :given, "Лука"         => "Луки Луці Луку Лукою Луці Луко"
  :given, "Ілля"         => "Іллі Іллі Іллю Іллею Іллі Ілле"
  :surname, "Петренко"   => "Петренка Петренку Петренка Петренком Петренкові Петренку"
  :surname, "Кравець"    => "Кравця Кравцю Кравця Кравцем Кравцеві Кравцю"
  :surname, "Стрілець"   => "Стрільця Стрільцю Стрільця Стрільцем Стрільцеві Стрільцю"
  :surname, "ШВЕЦЬ"      => "ШЕВЦЯ ШЕВЦЮ ШЕВЦЯ ШЕВЦЕМ ШЕВЦЕВІ ШЕВЦЮ"
  :surname, "Іванов"     => "Іванова Іванову Іванова Івановим Іванову Іванове"
  :surname, "Литвин"     => "Литвина Литвину Литвина ? ? Литвине"
  :surname, "Задорожній" => "? ? ? ? ? ?"
  :patronymic, "Ілліч"   => "Ілліча Іллічу Ілліча Іллічем Іллічу Іллічу"
}

test womans {
  :given, "Ольга"         => "Ольги Ользі Ольгу Ольгою Ользі Ольго"
  :given, "Анна-Марія"    => "Анни-Марії Анні-Марії Анну-Марію Анною-Марією Анні-Марії Анно-Маріє"
  :given, "Дар'я"         => "Дар'ї Дар'ї Дар'ю Дар'єю Дар'ї Дар'є"
  :given, "Любов"         => "Любові Любові Любов Любов’ю Любові Любове"
  :given, "Наталя"        => "Наталі Наталі Наталю Наталею Наталі ?"
  :given, "Кармен"        => "? ? ? ? ? ?"
  :surname, "Коваль"      => "Коваль Коваль Коваль Коваль Коваль Коваль"
  :surname, "Лісова"      => "Лісової Лісовій Лісову Лісовою Лісовій Лісова"
  :surname, "Підкова"     => "Підкови Підкові Підкову Підковою Підкові Підково"
  :surname, "Широка"      => "? ? Широку Широкою ? ?"
  :patronymic, "Іванівна" => "Іванівни Іванівні Іванівну Іванівною Іванівні Іванівно"
}

test "a name that no rule fits waits for review, unless a line gives the ending - by itself" {
  role = Role { part: :surname, gender: :masculine, case: :genitive }
  names = [Name { text: "Кац" }, Name { text: "Кураї" }]
  line = "ending surname masculine -ц: mixed"
  one = compiled(sample, line)
  expect names.map(name => outcome(inflect(one, name, role)))
    == ["Каца", "no_rule: no rule fits Кураї"]

  both = compiled(sample, "{line}\nending surname masculine -: fixed")
  expect names.map(name => outcome(inflect(both, name, role))) == ["Каца", "Кураї"]
}

test "an empty rule file gives only the nominative and recorded forms" {
  book = compiler.compile("")
  name = with_records("Кіт", [(:genitive, "Кота")])
  role = Role { part: :surname, gender: :masculine, case: :nominative }
  expect outcome(inflect(book, Name { text: "Кіт" }, role)) == "Кіт"
  expect outcome(inflect(book, name, Role { ..role, case: :dative })) == "no_rule: no rule fits Кіт"

  query = Query {
    form: "Кота",
    part: :surname,
    gender: :masculine,
    case: :genitive,
    max_combinations: 1,
  }

  expect base_names(book, Query { ..query, on_file: [name] }).map(base => base.name) == [name]
  expect base_names(book, query).is_empty()
}
