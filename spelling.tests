fn key(text: Str) -> Text { text_of(key_of(tidy(text))) }

// U+1E030 is a raised а. It has to stay stray, and not be tidied into the letter.
test key {
  "ҐАЛАҐАН"       => "ґалаґан"
  "\u{a0}Ганна\t" => "ганна"
  "Андріи\u{306}" => "андрій"
  "Іван\u{1e030}" => "іван\u{1e030}"
  "Лук'ян"        => "лук’ян"
  "Лук\u{2bc}ян"  => "лук’ян"
}

test capitals {
  "ґєіїй"             => "ҐЄІЇЙ"
  "д'а-д’а д\u{2bc}а" => "Д'А-Д’А Д\u{2bc}А"
  "Strauß"            => "STRAUß"
  "Gri\u{fb03}n"      => "GRI\u{fb03}N"
  "Παππάς"            => "ΠΑΠΠΆΣ"
  "Işık"              => "IŞIK"
  "李"                => "李"
}

// If two letters had one key, a name would get another name's exception.
expect key("АБВГҐДЕЄЖЗИІЇЙКЛМНОПРСТУФХЦЧШЩЬЮЯ") == "абвгґдеєжзиіїйклмнопрстуфхцчшщьюя"
expect key("абвгґдеєжзиіїйклмнопрстуфхцчшщьюя") == "абвгґдеєжзиіїйклмнопрстуфхцчшщьюя"

fn respelled(form: Str, written: Str) -> Text { respell(form.char_list(), written.char_list()) }

test respelled {
  "ользі", "Ольга"                      => "Ользі"
  "ользі", "ОЛЬГА"                      => "ОЛЬЗІ"
  "ользі", "ольга"                      => "ользі"
  "макдональда", "МакДональд"           => "МакДональда"
  "ользі", "ОльгА"                      => "Ользі"
  "вівці", "овець"                      => "вівці"
  "вівці", "Овець"                      => "Вівці"
  "лук’яна", "Лук'ян"                   => "Лук'яна"
  "лук’яна", "ЛУК\u{2bc}ЯН"             => "ЛУК\u{2bc}ЯНА"
  "любов'ю", "Любов"                    => "Любов'ю"
  "нечуя-левицького", "Нечуй-ЛЕВИЦЬКИЙ" => "Нечуя-ЛЕВИЦЬКОГО"
}

expect words_of("-а--".char_list()).map(word => text_of(word)) == ["", "а", "", ""]

test "a name that doesn't change keeps its spelling" (written: List<Char>) {
  expect respell(key_of(written), written) == text_of(written)
}
