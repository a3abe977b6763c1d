// How a name is written: its letters, words and capitals. Rules work on a name's key, which ignores
// capitals and the kind of apostrophe, and their answer is then written the way that the name was.

import unicode

const apostrophe: Char = '’'

// Drops the spaces around a name, and joins a й or an ї that was typed as a letter and a mark.
pub fn tidy(text: Str) -> List<Char> { unicode.nfc(unicode.trim(text)).char_list() }

pub fn text_of(letters: [Char]) -> Text {
  var text = ""
  for letter in letters { text.push_char(letter) }
  text
}

pub fn lower(letters: [Char]) -> List<Char> { letters.map(letter => unicode.lower_char(letter)) }

// Goes one letter at a time, so one with no single capital stays, where `unicode.upper` makes ß SS.
pub fn capitals(text: Str) -> Text {
  text_of(text.char_list().map(letter => unicode.upper_char(letter)))
}

pub fn key_of(letters: [Char]) -> List<Char> {
  claim result == folded(letters)

  letters.map(letter => fold(letter))
}

// The same for a proof's lists, which can be longer than the code's.
pub spec fn folded(letters: [Char]) -> [Char] { letters.map(letter => fold(letter)) }

pub fn is_ukrainian_letter(character: Char) -> Bool {
  fold(character) is 'а'..='щ' | 'ь' | 'ю' | 'я' | 'ґ' | 'є' | 'і' | 'ї'
}

// All three apostrophes are in everyday use.
pub fn is_apostrophe(character: Char) -> Bool { character is '\'' | '’' | '\u{2bc}' }

fn fold(letter: Char) -> Char {
  if is_apostrophe(letter) { apostrophe } else { unicode.lower_char(letter) }
}

// Two texts are alike if this is the same for both. It leaves out the spaces around them, their
// capitals and their kind of apostrophe. A text can be in any script, so it goes by way of the
// capital, which two small letters may share, as σ and ς do.
pub fn likeness(text: Str) -> List<Char> {
  tidy(text).map(letter => fold(unicode.upper_char(letter)))
}

// Splits a name at its hyphens. An empty word is kept.
pub fn words_of(name: [Char]) -> List<[Char]> { name.split_where(each => each == '-') }

// Writes `form`, which is in lower case, with the capitals and apostrophes of `written`.
pub fn respell(form: [Char], written: [Char]) -> Text {
  // The compiler refuses a rule that adds or removes a hyphen.
  require words_of(form).size == words_of(written).size

  forms = words_of(form)
  words = words_of(written)
  List.filled_by(forms.size, at => respell_word(forms[at], words[at])).join("-")
}

fn respell_word(form: [Char], written: [Char]) -> Text {
  kept = key_of(form).common_prefix(key_of(written)).size
  is_all_capitals = not written.any(letter => unicode.is_lower(letter))
  starts_with_capital = written.first() is some(first) and unicode.is_upper(first)

  var text = text_of(written[..kept])
  for at in kept..form.size {
    is_capital = is_all_capitals or (at == 0 and starts_with_capital)
    text.push_char(if is_capital { unicode.upper_char(form[at]) } else { form[at] })
  }

  text
}
