fn stray(text: Str) -> Text? {
  stray_character(spelling.tidy(text)).map(found => describe(found))
}

test stray {
  "Квітка-Основ'яненко" => none
  "ЄЇҐЩЬ"               => none
  "Шевченк\u{6f}"       => "\"o\" (U+006F)"
  "Рыбак"               => "\"ы\" (U+044B)"
  "Семёнов"             => "\"ё\" (U+0451)"
  "Эдуард"              => "\"Э\" (U+042D)"
  "Объедков"            => "\"ъ\" (U+044A)"
  "Ван Дейк"            => "\" \" (U+0020)"
  "Ган\u{200b}на"       => "U+200B"
}

// Every character in Unicode that passes `is_wanted`, in the order of their codes.
fn characters(is_wanted: fn(Char) -> Bool) -> Text {
  var text = ""
  for code in 0..0x110000 {
    if Char.of(u32(code)) is some(character) and is_wanted(character) { text.push_char(character) }
  }

  text
}

test "the letters are the 33 of the Ukrainian alphabet, and no other character in Unicode" {
  expect characters(each => is_ukrainian_letter(each))
    == "ЄІЇАБВГДЕЖЗИЙКЛМНОПРСТУФХЦЧШЩЬЮЯабвгдежзийклмнопрстуфхцчшщьюяєіїҐґ"
}

test "besides letters, a name may have only three apostrophes and the plain hyphen" {
  expect characters(each => stray_character([each]) is none and not is_ukrainian_letter(each))
    == "'-\u{2bc}\u{2019}"
}
