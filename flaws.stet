// Finds what's wrong with a name's text: it may be blank or damaged, or have a character that the
// rules can't work with.

import unicode
import ./spelling { is_apostrophe, is_ukrainian_letter, text_of }

// A decoder leaves this in place of what it couldn't read.
const replacement_character: Char = '\u{fffd}'

// A zero-width space or a NUL looks as empty as a space does, and would leave a gap in a document.
pub fn is_blank(text: Str) -> Bool {
  for each in text.chars {
    if not is_space_or_invisible(each) { return false }
  }

  true
}

// A space, or any other character that can't be seen.
pub fn is_space_or_invisible(character: Char) -> Bool {
  braille_blank: Char = '\u{2800}'
  character.is_space()
    or character == braille_blank
    or unicode.is_default_ignorable(character)
    or is_control_or_format(character)
}

// This includes every line break.
fn is_control_or_format(character: Char) -> Bool {
  unicode.category(character) is :control | :format | :line_separator | :paragraph_separator
}

// Says what's wrong with a name that no script would write that way.
pub fn damage(name: [Char]) -> Text? {
  claim if result is none {
    every each in name {
      each != '\u{fffd}' and (each.is_space() or not is_space_or_invisible(each))
    }
  }

  if name.first_where(each => is_control_or_format(each)) is some(stray) {
    return "{describe(stray)} in {text_of(name)} is a control or formatting character"
  }

  if name.first_where(each => each == replacement_character) is some(stray) {
    return "{describe(stray)} in {text_of(name)} stands for a character that was lost"
  }

  if name.first_where(each => is_space_or_invisible(each) and not each.is_space()) is some(stray) {
    return "{describe(stray)} in {text_of(name)} is an invisible character"
  }

  if not name.any(each => is_any_letter(each)) { return "\"{text_of(name)}\" has no letter" }
  for word in name.split_where(each => each == '-' or each.is_space()) {
    if has_letter_of(word, :latin) and has_letter_of(word, :cyrillic) {
      return "{text_of(word)} has both Latin and Cyrillic letters"
    }
  }

  none
}

// Unicode counts one of the apostrophes as a letter.
fn is_any_letter(character: Char) -> Bool {
  unicode.is_letter(character) and not is_apostrophe(character)
}

fn has_letter_of(word: [Char], script: unicode.Script) -> Bool {
  word.any(each => unicode.script(each) == script and is_any_letter(each))
}

// Returns the first character that isn't a Ukrainian letter, an apostrophe or a hyphen. A Latin
// "o" looks like a Cyrillic one, but would make a name miss its exception or its ending.
pub fn stray_character(name: [Char]) -> Char? {
  claim (result is none) == every each in name { may_be_in_a_name(each) }
  claim if result is some(stray) { name.has(stray) and not may_be_in_a_name(stray) }

  at = try name.find_where(
    each => not is_ukrainian_letter(each) and not is_apostrophe(each) and each != '-'
  )
  name[at]
}

spec fn may_be_in_a_name(character: Char) -> Bool {
  is_ukrainian_letter(character) or is_apostrophe(character) or character == '-'
}

pub fn has_outer_apostrophe(word: [Char]) -> Bool {
  not word.is_empty() and (is_apostrophe(word[0]) or is_apostrophe(word[word.size - 1]))
}

// Shows a character along with its code, since it may be invisible or look like another.
pub fn describe(character: Char) -> Text {
  code = "U+{Int(character).hex(4).upper_ascii()}"
  if unicode.is_printable(character) { "\"{character}\" ({code})" } else { code }
}
