// Stem changes with many pairs, which several classes share.

import ../compiler
import ../grammar { Role }
import ../inflection { Name, inflect }
import ../lookup { Query, base_names }
import ../rulebook { Rulebook }

const role = Role { part: :surname, gender: :masculine, case: :genitive }

fn genitive(book: Rulebook, text: Str) -> Text? {
  :settled(form) = inflect(book, Name { text }, role).verdict else return none
  form
}

fn bases(book: Rulebook, form: Str) -> List<Text> {
  query = Query { form, part: role.part, gender: role.gender, case: role.case, max_combinations: 0 }
  base_names(book, query).map(base => base.name.text)
}

test "a name gets the longest pair that fits, or none" {
  book = compiler.compile("""
    change c: іт>от віт>вет
    class k -: -а+c -у+c/-ові+c -а+c -ом+c -ові+c -е+c
    ending surname masculine -т: k
    """)

  expect genitive(book, "Кіт") == "Кота"
  expect genitive(book, "Цвіт") == "Цвета"
  expect genitive(book, "Брат") == "Брата"
  expect bases(book, "Цвета") == ["Цвет", "Цвіт"]
}
