// How a name is written. Rules work on a name's key, which ignores capitals and the kind of
// apostrophe, and their answer is then written the way that the name was.

import unicode

const alphabet = "абвгґдеєжзиіїйклмнопрстуфхцчшщьюя".char_list()
const apostrophe: Char = '’'

// A decoder leaves this in place of what it couldn't read.
const replacement_character: Char = '\u{fffd}'

// Drops the spaces around a name, and joins a й or an ї that was typed as a letter and a mark.
pub fn tidy(text: Str) -> List<Char> { unicode.nfc(unicode.trim(text)).char_list() }

pub fn text_of(letters: [Char]) -> Text {
  var text = ""
  for letter in letters { text.push_char(letter) }
  text
}

pub fn lower(letters: [Char]) -> List<Char> { letters.map(letter => unicode.lower_char(letter)) }

// Goes one letter at a time, so one with no single capital stays, where `unicode.upper` makes ß SS.
pub fn capitals(text: Str) -> Text {
  text_of(text.char_list().map(letter => unicode.upper_char(letter)))
}

pub fn key_of(letters: [Char]) -> List<Char> {
  claim result == folded(letters)

  letters.map(letter => fold(letter))
}

// The same for a proof's lists, which can be longer than the code's.
pub spec fn folded(letters: [Char]) -> [Char] { letters.map(letter => fold(letter)) }

// All three apostrophes are in everyday use.
fn is_apostrophe(character: Char) -> Bool { character is '\'' | '’' | '\u{2bc}' }

fn fold(letter: Char) -> Char {
  if is_apostrophe(letter) { apostrophe } else { unicode.lower_char(letter) }
}

pub fn has_outer_apostrophe(word: [Char]) -> Bool {
  not word.is_empty() and (is_apostrophe(word[0]) or is_apostrophe(word[word.size - 1]))
}

// Two texts are alike if this is the same for both. It leaves out the spaces around them, their
// capitals and their kind of apostrophe. A text can be in any script, so it goes by way of the
// capital, which two small letters may share, as σ and ς do.
pub fn likeness(text: Str) -> List<Char> {
  tidy(text).map(letter => fold(unicode.upper_char(letter)))
}

pub fn is_letter(character: Char) -> Bool { alphabet.has(fold(character)) }

// Returns the first character that isn't a Ukrainian letter, an apostrophe or a hyphen. A Latin
// "o" looks like a Cyrillic one, but would make a name miss its exception or its ending.
pub fn stray_character(name: [Char]) -> Char? {
  claim (result is none) == every each in name { may_be_in_a_name(each) }
  claim if result is some(stray) { name.has(stray) and not may_be_in_a_name(stray) }

  at = try name.find_where(each => not is_letter(each) and fold(each) != apostrophe and each != '-')
  name[at]
}

spec fn may_be_in_a_name(character: Char) -> Bool {
  is_letter(character) or fold(character) == apostrophe or character == '-'
}

// Says what's wrong with a name that no script would write that way.
pub fn damage(name: [Char]) -> Text? {
  if name.first_where(each => is_control_or_format(each)) is some(stray) {
    return "{describe(stray)} in {text_of(name)} is a control or formatting character"
  }

  if name.first_where(each => each == replacement_character) is some(stray) {
    return "{describe(stray)} in {text_of(name)} stands for a character that was lost"
  }

  if name.first_where(each => is_blank(each) and not each.is_space()) is some(stray) {
    return "{describe(stray)} in {text_of(name)} is an invisible character"
  }

  if not name.any(each => is_any_letter(each)) { return "\"{text_of(name)}\" has no letter" }
  for word in name.split_where(each => each == '-' or each.is_space()) {
    if has_letter_of(word, :latin) and has_letter_of(word, :cyrillic) {
      return "{text_of(word)} has both Latin and Cyrillic letters"
    }
  }

  none
}

// A space, or any other character that can't be seen.
pub fn is_blank(character: Char) -> Bool {
  braille_blank: Char = '\u{2800}'
  character.is_space()
    or character == braille_blank
    or unicode.is_default_ignorable(character)
    or is_control_or_format(character)
}

// This includes every line break.
fn is_control_or_format(character: Char) -> Bool {
  unicode.category(character) is :control | :format | :line_separator | :paragraph_separator
}

// Unicode counts one of the apostrophes as a letter.
fn is_any_letter(character: Char) -> Bool {
  unicode.is_letter(character) and not is_apostrophe(character)
}

fn has_letter_of(word: [Char], script: unicode.Script) -> Bool {
  word.any(each => unicode.script(each) == script and is_any_letter(each))
}

// Shows a character along with its code, since it may be invisible or look like another.
pub fn describe(character: Char) -> Text {
  code = "U+{Int(character).hex(4).upper_ascii()}"
  if unicode.is_printable(character) { "\"{character}\" ({code})" } else { code }
}

// Splits a name at its hyphens. An empty word is kept.
pub fn words_of(name: [Char]) -> List<[Char]> { name.split_where(each => each == '-') }

// Writes `form`, which is in lower case, with the capitals and apostrophes of `written`.
pub fn respell(form: [Char], written: [Char]) -> Text {
  // The compiler refuses a rule that adds or removes a hyphen.
  require words_of(form).size == words_of(written).size

  forms = words_of(form)
  words = words_of(written)
  List.filled_by(forms.size, at => respell_word(forms[at], words[at])).join("-")
}

fn respell_word(form: [Char], written: [Char]) -> Text {
  kept = key_of(form).common_prefix(key_of(written)).size
  is_all_capitals = not written.any(letter => unicode.is_lower(letter))
  starts_with_capital = written.first() is some(first) and unicode.is_upper(first)

  var text = text_of(written[..kept])
  for at in kept..form.size {
    is_capital = is_all_capitals or (at == 0 and starts_with_capital)
    text.push_char(if is_capital { unicode.upper_char(form[at]) } else { form[at] })
  }

  text
}
