// Names that arrive with something in them that doesn't belong there.

import ../compiler
import ../grammar { Case, Gender, Role }
import ../inflection { Name, RecordedForm, inflect }

const sample: [u8] = embed "../rules/sample.rules"

const exceptions = """
  exception surname feminine Канту': fixed
  exception surname feminine 'Ара-Ту': fixed
  exception surname feminine Лі': Лі' _ _ _ _ _
  """

fn outcome(name: Name, gender: Gender, case: Case) -> Text {
  book = compiler.compile(concat([sample, exceptions])) catch e { panic("{e.message}") }
  match inflect(book, name, Role { part: :surname, gender, case }).verdict {
    :settled(form) => form
    :review(review) => "{review.doubt}: {review.message}"
  }
}

fn surname(text: Str, gender: Gender, case: Case) -> Text { outcome(Name { text }, gender, case) }

test surname {
  "'Лісова'", :feminine, :dative           => "stray_character: 'Лісова' begins or ends with an apostrophe"
  "Лісова’", :feminine, :dative            => "stray_character: Лісова’ begins or ends with an apostrophe"
  "Біла-\u{2bc}Лісова", :feminine, :dative => "stray_character: \u{2bc}Лісова begins or ends with an apostrophe"
  "Кравець'", :masculine, :dative          => "stray_character: Кравець' begins or ends with an apostrophe"
  "Д'Артаньян", :masculine, :dative        => "Д'Артаньяну"
  "'Лісова'", :feminine, :nominative       => "'Лісова'"
  "'Л'", :feminine, :dative                => "too_short: \"'Л'\" is too short to inflect"
}

// An exception allows the apostrophe, but only in the word or the name, and the case, that it
// covers.
test surname {
  "Канту'", :feminine, :dative         => "Канту'"
  "Канту’-Лісова", :feminine, :dative  => "Канту’-Лісовій"
  "Канту'-Лісова'", :feminine, :dative => "stray_character: Лісова' begins or ends with an apostrophe"
  "'Ара-Ту'", :feminine, :dative       => "'Ара-Ту'"
  "'Ара-Ту'-Біла", :feminine, :dative  => "stray_character: 'Ара begins or ends with an apostrophe"
  "Лі'", :feminine, :genitive          => "Лі'"
  "Лі'", :feminine, :dative            => "stray_character: Лі' begins or ends with an apostrophe"
}

test "a recorded form settles a name in quotes, exactly as it's recorded" {
  name = Name { text: "'Лісова'", recorded: [RecordedForm { case: :dative, form: "'Лісовій'" }] }
  expect outcome(name, :feminine, :dative) == "'Лісовій'"
}

test "each of the three apostrophes is stray at either end of any word" {
  mark = each("'", "’", "\u{2bc}")
  word = if each(true, false) { "{mark}Коваль" } else { "Коваль{mark}" }
  expect surname("{each("", "Лісова-")}{word}{each("", "-Біла")}", :feminine, :vocative)
    == "stray_character: {word} begins or ends with an apostrophe"
}

fn nominative(text: Str) -> Text { surname(text, :masculine, :nominative) }

test nominative {
  "Шевченк\u{6f}"   => "stray_character: Шевченк\u{6f} has both Latin and Cyrillic letters"
  "Мамед \u{6f}гли" => "stray_character: \u{6f}гли has both Latin and Cyrillic letters"
  "Шев\nченко"      => "stray_character: U+000A in Шев\nченко is a control or formatting character"
  "Шевченко\u{0}"   => "stray_character: U+0000 in Шевченко\u{0} is a control or formatting character"
  "-"               => "stray_character: \"-\" has no letter"
  "\u{2bc}"         => "stray_character: \"\u{2bc}\" has no letter"
  "\u{0}"           => "blank: the name is blank"
  "\tШевченко\r\n"  => "Шевченко"
  "O'Neil"          => "O'Neil"
  "Мамед огли"      => "Мамед огли"
  "Smith-Шевченко"  => "Smith-Шевченко"
  "李"              => "李"
}

test "a recorded nominative settles damaged text, exactly as it's recorded" {
  text = each("-", "Шевченк\u{6f}", "Шев\nченко ")
  name = Name { text, recorded: [RecordedForm { case: :nominative, form: text }] }
  expect outcome(name, :masculine, :nominative) == text
}
