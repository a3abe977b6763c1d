// Guesses the bases of a hyphenated form whose words were inflected one by one.

import ./grammar { Role, VariantNumber, max_variants }
import ./inflection { inflect }
import ./names { Name }
import ./rulebook { Rulebook }

// Unlike a Size, this can be the largest Int, which callers pass for no limit.
pub type Limit = Int where it >= 0

// The form's words have more combinations of bases than the query's `max_combinations`.
pub data TooManyCombinations { limit: Int }

// A base of one word of a form, and all the numbers that turn it into that word.
type WordBase { text: Text, numbers: List<VariantNumber> }

// Returns each way to choose a base for every word of the form, such that one number suits them
// all.
pub fn word_combinations(book: Rulebook, form: Str, role: Role, limit: Limit) -> List<Text> {
  words = form.split('-').map(word => word_bases(book, word, role))

  // The numbers often leave the same choices, which are only combined once.
  var different = List<List<List<Text>>>()
  for number in 1..=max_variants {
    different.push_unique(words.map(bases => bases_for(bases, number)))
  }

  different.flat_map(choices => combinations(choices, limit))
}

fn word_bases(book: Rulebook, word: Str, role: Role) -> List<WordBase> {
  book.guesses(role, word).filter_map(text => {
    name = Name { text }
    forms = inflect(book, name, role).forms
    if not forms.any(each => each.form == word) { return none }

    // `forms` has only the lowest number for each form, so every number has to be tried. But if it
    // has just one form, then all of them give it, and the name needn't be inflected again.
    var numbers = List<VariantNumber>()
    for number in 1..=max_variants {
      if forms.size == 1 or inflect(book, name, role, number).verdict == :settled(word) {
        numbers.push(number)
      }
    }

    WordBase { text, numbers }
  })
}

fn bases_for(bases: [WordBase], number: VariantNumber) -> List<Text> {
  bases.filter_map(base => if base.numbers.has(number) { base.text } else { none })
}

fn combinations(choices: [List<Text>], limit: Limit) -> List<Text> {
  if choices.any(bases => bases.is_empty()) { return [] }

  var count = 1
  for bases in choices {
    if count > limit / bases.size { fail TooManyCombinations { limit } }
    count *= bases.size
  }

  List.filled_by(count, index => combination(choices, index))
}

// Reads `index` as one digit for each word, which picks that word's base.
fn combination(choices: [List<Text>], index: Int) -> Text {
  var words = List<Str>(), rest = index
  for bases in choices {
    words.push(bases[rest % bases.size])
    rest /= bases.size
  }

  words.join("-")
}
