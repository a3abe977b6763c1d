// Real declensions, by the sample rules.

import ./grammar { Case, Gender, Part, Role }
import ./inflection { Name, inflect }
import ./tests/helpers { compiled, outcome, sample }

// The six cases after the nominative, with "?" for one that goes to review.
fn declined(part: Part, gender: Gender, text: Str) -> Text {
  book = compiled(sample)
  forms = Case.all[1..].map(case => {
    verdict = inflect(book, Name { text }, Role { part, gender, case }).verdict
    :settled(form) = verdict else return "?"

    // Each of these forms also leads back to its name.
    query = lookup.Query { form, part, gender, case, max_combinations: 100 }
    if not lookup.base_names(book, query).any(base => base.name.text == text) { return "lost" }
    form
  })

  forms.join(" ")
}

fn mans(part: Part, text: Str) -> Text { declined(part, :masculine, text) }

fn womans(part: Part, text: Str) -> Text { declined(part, :feminine, text) }

test mans {
  :given, "Тарас"        => "Тараса Тарасові Тараса Тарасом Тарасові Тарасе"
  :given, "Андрій"       => "Андрія Андрієві Андрія Андрієм Андрієві Андрію"
  :given, "Ігор"         => "Ігоря Ігореві Ігоря Ігорем Ігореві Ігорю"
  :given, "Федір"        => "Федора Федорові Федора Федором Федорові Федоре"
  :given, "Олег"         => "Олега Олегові Олега Олегом Олегові Олеже"
  :given, "Лука"         => "Луки Луці Луку Лукою Луці Луко"
  :given, "Ілля"         => "Іллі Іллі Іллю Іллею Іллі Ілле"
  :surname, "Петренко"   => "Петренка Петренку Петренка Петренком Петренкові Петренку"
  :surname, "Кравець"    => "Кравця Кравцю Кравця Кравцем Кравцеві Кравцю"
  :surname, "Стрілець"   => "Стрільця Стрільцю Стрільця Стрільцем Стрільцеві Стрільцю"
  :surname, "ШВЕЦЬ"      => "ШЕВЦЯ ШЕВЦЮ ШЕВЦЯ ШЕВЦЕМ ШЕВЦЕВІ ШЕВЦЮ"
  :surname, "Іванов"     => "Іванова Іванову Іванова Івановим Іванову Іванове"
  :surname, "Литвин"     => "Литвина Литвину Литвина ? ? Литвине"
  :surname, "Задорожній" => "? ? ? ? ? ?"
  :patronymic, "Ілліч"   => "Ілліча Іллічу Ілліча Іллічем Іллічу Іллічу"
}

test womans {
  :given, "Ольга"         => "Ольги Ользі Ольгу Ольгою Ользі Ольго"
  :given, "Анна-Марія"    => "Анни-Марії Анні-Марії Анну-Марію Анною-Марією Анні-Марії Анно-Маріє"
  :given, "Дар'я"         => "Дар'ї Дар'ї Дар'ю Дар'єю Дар'ї Дар'є"
  :given, "Любов"         => "Любові Любові Любов Любов’ю Любові Любове"
  :given, "Наталя"        => "Наталі Наталі Наталю Наталею Наталі ?"
  :given, "Кармен"        => "? ? ? ? ? ?"
  :surname, "Коваль"      => "Коваль Коваль Коваль Коваль Коваль Коваль"
  :surname, "Лісова"      => "Лісової Лісовій Лісову Лісовою Лісовій Лісова"
  :surname, "Підкова"     => "Підкови Підкові Підкову Підковою Підкові Підково"
  :surname, "Широка"      => "? ? Широку Широкою ? ?"
  :patronymic, "Іванівна" => "Іванівни Іванівні Іванівну Іванівною Іванівні Іванівно"
}

test "a name that no rule fits waits for review, unless a line gives the ending - by itself" {
  role = Role { part: :surname, gender: :masculine, case: :genitive }
  names = [Name { text: "Кац" }, Name { text: "Кураї" }]
  line = "ending surname masculine -ц: mixed"
  one = compiled(sample, line)
  expect names.map(name => outcome(inflect(one, name, role)))
    == ["Каца", "no_rule: no rule fits Кураї"]

  both = compiled(sample, "{line}\nending surname masculine -: fixed")
  expect names.map(name => outcome(inflect(both, name, role))) == ["Каца", "Кураї"]
}
