// Stem changes with many pairs, which several classes share.

import ../grammar { Case, Role }
import ../inflection { inflect }
import ../lookup { Query, base_names }
import ../names { Name }
import ../rulebook { Rulebook }
import ./helpers { compiled, outcome }

const role = Role { part: :surname, gender: :masculine, case: :genitive }

fn genitive(book: Rulebook, text: Str) -> Text { outcome(inflect(book, Name { text }, role)) }

fn bases(book: Rulebook, form: Str, case: Case = :genitive) -> List<Text> {
  query = Query { form, part: role.part, gender: role.gender, case, max_combinations: 0 }
  base_names(book, query).map(base => base.name.text)
}

test "a name gets the longest pair that fits, or none" {
  book = compiled("""
    change c: іт>от віт>вет
    class k -: -а+c -у+c/-ові+c -а+c -ом+c -ові+c -е+c
    ending surname masculine -т: k
    """)

  expect genitive(book, "Кіт") == "Кота"
  expect genitive(book, "Цвіт") == "Цвета"
  expect genitive(book, "Брат") == "Брата"
  expect bases(book, "Цвета") == ["Цвет", "Цвіт"]
}

test "a lookup only undoes a stem change for the names whose class has it" {
  book = compiled("""
    change c: к>ц
    change d: т>ц
    class plain -а: -и -і -у -ою -і -о
    class soft -а: -и -і+c -у -ою -і+c -о
    ending surname masculine -а: plain
    ending surname masculine -ока: soft
    """)

  expect bases(book, "Сороці", :dative) == ["Сорока", "Сороца"]
  expect bases(book, "Сорокі", :dative).is_empty()
  expect bases(book, "Щукі", :dative) == ["Щука"]
  expect bases(book, "Щуці", :dative) == ["Щуца"]
}

// With only two letters, pairs overlap, and changes have pairs and results in common.
table Letter | text: Str {
  o          | "о"
  t          | "т"
}

type Ending = List<Letter> where it.size <= 2
type Side = List<Letter> where 1 <= it.size <= 4
type Pairs = List<(Side, Side)> where 1 <= it.size <= 30
type ChangeIndex = Int where 0 <= it <= 2

type Class { removed: Ending, added: Ending, change: ChangeIndex }

fn spell(letters: [Letter]) -> Text { letters.map(letter => letter.text).join("") }

// A class's names begin with a letter of its own.
const initials: List<Text> = ["б", "в", "г", "д"]

fn stems(initial: Str) -> List<Text> {
  var longest: List<Text> = [initial], all = List<Text>()
  for _ in 0..4 {
    longest = longest.flat_map(stem => Letter.all.map(letter => "{stem}{letter.text}"))
    all.extend(longest)
  }

  all
}

fn changed(stem: Str, pairs: Map<Text, Text>) -> Text {
  fitting = pairs.keys().filter(from => stem.ends_with(from))
  longest = fitting.max_by(from => from.size) else return stem
  "{stem.trim_suffix(longest)}{pairs[longest]}"
}

test "a form's bases are exactly the names whose longest pair gives it" (
  drawn: [Pairs; 3],
  classes: [Class; 4],
) {
  changes = drawn.map(pairs => Map.of(pairs, ((from, to)) => (spell(from), spell(to))))
  var source = "", names_by_form = Map<Text, List<Text>>()
  for at, pairs in changes {
    source.add("change c{at}: {pairs.map((from, to) => "{from}>{to}").join(" ")}\n")
  }

  for at, class in classes {
    (removed, added) = (spell(class.removed), spell(class.added))
    source.add("class k{at} -{removed}: -{added}+c{class.change} - - - - -\n")
    for stem in stems(initials[at]) {
      source.add("exception surname masculine {stem}{removed}: k{at}\n")
      form = changed(stem, changes[class.change]) + added
      names_by_form.get_or_insert(form, []).push("{stem}{removed}")
    }
  }

  book = compiled(source)
  for form, names in names_by_form {
    expect names.all(name => genitive(book, name) == form)
    expect bases(book, form) == names.sorted()
  }
}

test "a lookup undoes a pair and an ending that have any kind of apostrophe" {
  mark = each("'", "’", "\u{2bc}")
  book = compiled("""
    change c: б{mark}ю>в{mark}ят
    class k -: -{mark}я+c - - - - -
    ending surname masculine -ю: k
    """)

  expect genitive(book, "Лоб’ю") == "Лов{mark}ят{mark}я"
  expect bases(book, "Лов{mark}ят{mark}я") == ["Лоб’ю"]
}
