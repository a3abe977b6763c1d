// Names that arrive with something in them that doesn't belong there.

import ../full_name { FullName, inflect_full }
import ../grammar { Case, Gender, Role }
import ../inflection { inflect }
import ../lookup { Query, base_names }
import ../names { Name }
import ../verdicts { Inflection }
import ./helpers { compiled, outcome, sample, with_records }

const exceptions = """
  exception surname feminine Канту': fixed
  exception surname feminine 'Ара-Ту': fixed
  exception surname feminine Лі': Лі' _ _ _ _ _
  """

fn inflected(name: Name, gender: Gender, case: Case) -> Inflection {
  inflect(compiled(sample, exceptions), name, Role { part: :surname, gender, case })
}

fn surname(text: Str, gender: Gender, case: Case) -> Text {
  outcome(inflected(Name { text }, gender, case))
}

test surname {
  "'Лісова'", :feminine, :dative           => "stray_character: 'Лісова' begins or ends with an apostrophe"
  "Лісова’", :feminine, :dative            => "stray_character: Лісова’ begins or ends with an apostrophe"
  "Біла-\u{2bc}Лісова", :feminine, :dative => "stray_character: \u{2bc}Лісова begins or ends with an apostrophe"
  "Кравець'", :masculine, :dative          => "stray_character: Кравець' begins or ends with an apostrophe"
  "Д'Артаньян", :masculine, :dative        => "Д'Артаньяну"
  "'Лісова'", :feminine, :nominative       => "'Лісова'"
  "'Л'", :feminine, :dative                => "too_short: \"'Л'\" is too short to inflect"
}

// An exception allows the apostrophe, but only in the word or the name, and the case, that it
// covers.
test surname {
  "Канту'", :feminine, :dative         => "Канту'"
  "Канту’-Лісова", :feminine, :dative  => "Канту’-Лісовій"
  "Канту'-Лісова'", :feminine, :dative => "stray_character: Лісова' begins or ends with an apostrophe"
  "'Ара-Ту'", :feminine, :dative       => "'Ара-Ту'"
  "'Ара-Ту'-Біла", :feminine, :dative  => "stray_character: 'Ара begins or ends with an apostrophe"
  "Лі'", :feminine, :genitive          => "Лі'"
  "Лі'", :feminine, :dative            => "stray_character: Лі' begins or ends with an apostrophe"
}

test "a recorded form settles a name in quotes, exactly as it's recorded" {
  name = with_records("'Лісова'", [(:dative, "'Лісовій'")])
  expect outcome(inflected(name, :feminine, :dative)) == "'Лісовій'"
}

test "each of the three apostrophes is stray at either end of any word" {
  mark = each("'", "’", "\u{2bc}")
  word = if each(true, false) { "{mark}Коваль" } else { "Коваль{mark}" }
  expect surname("{each("", "Лісова-")}{word}{each("", "-Біла")}", :feminine, :vocative)
    == "stray_character: {word} begins or ends with an apostrophe"
}

fn nominative(text: Str) -> Text { surname(text, :masculine, :nominative) }

test nominative {
  "Шевченк\u{6f}"   => "stray_character: Шевченк\u{6f} has both Latin and Cyrillic letters"
  "Мамед \u{6f}гли" => "stray_character: \u{6f}гли has both Latin and Cyrillic letters"
  "Шев\nченко"      => "stray_character: U+000A in Шев\nченко is a control or formatting character"
  "Шевченко\u{0}"   => "stray_character: U+0000 in Шевченко\u{0} is a control or formatting character"
  "-"               => "stray_character: \"-\" has no letter"
  "\u{2bc}"         => "stray_character: \"\u{2bc}\" has no letter"
  "\u{0}"           => "blank: the name is blank"
  "\tШевченко\r\n"  => "Шевченко"
  "O'Neil"          => "O'Neil"
  "Мамед огли"      => "Мамед огли"
  "Smith-Шевченко"  => "Smith-Шевченко"
  "李"              => "李"
}

test "U+2010 may be in a nominative, but is no hyphen to the rules" {
  text = "Нечуй\u{2010}Левицький"
  expect nominative(text) == text
  expect surname(text, :masculine, :genitive)
    == "stray_character: \"\u{2010}\" (U+2010) in {text} isn't a Ukrainian letter"
}

test "a recorded nominative settles damaged text, exactly as it's recorded" {
  text = each("-", "Шевченк\u{6f}", "Шев\nченко ")
  name = with_records(text, [(:nominative, text)])
  expect outcome(inflected(name, :masculine, :nominative)) == text
}

test "a nominative that has lost a letter is given out by no call" {
  text = each("Пет\u{fffd}енко", "M\u{fffd}ller")
  expect nominative(text)
    == "stray_character: \"\u{fffd}\" (U+FFFD) in {text} stands for a character that was lost"

  book = compiled(sample)
  name = FullName { surname: Name { text }, given: Name { text: "Тарас" } }
  full = inflect_full(book, name, :masculine, :nominative, surname_in_capitals: each(false, true))
  expect full.verdict is :review(_) and full.given?.verdict == :settled("Тарас")

  query = Query { form: text, part: :surname, case: :nominative, max_combinations: 100 }
  expect base_names(book, query).is_empty()
}

test "a nominative with an invisible character goes to review, which names it" {
  (unseen, code) = each(
    ("\u{3164}", "U+3164"),
    ("\u{34f}", "U+034F"),
    ("\u{fe0f}", "U+FE0F"),
    ("\u{2800}", "U+2800"),
  )

  answer = nominative("Петренко{unseen}")
  expect answer.starts_with("stray_character: ") and answer.contains(code)
}

test nominative {
  "\u{3164}"        => "blank: the name is blank"
  "Мамед\u{a0}огли" => "Мамед\u{a0}огли"
  "Петре\u{301}нко" => "Петре\u{301}нко"
}

test "a recorded nominative wins, whether it or the name has lost a letter" {
  (text, form) = each(("Петренко", "Пет\u{fffd}енко"), ("Пет\u{fffd}енко", "Петренко"))
  name = with_records(text, [(:nominative, form)])
  expect outcome(inflected(name, :masculine, :nominative)) == form
}

test "a name that's damaged in another way too keeps its doubt, and the message has a code point" {
  (text, code) = each(
    ("\u{fffd}\u{fffd}", "U+FFFD"),
    ("Пет\u{fffd}енк\u{6f}", "U+FFFD"),
    (".\u{2800}", "U+2800"),
    ("Пет\u{fffd}енко\u{200b}", "U+200B"),
  )

  expect nominative(text).starts_with("stray_character: ") and nominative(text).contains(code)
}
