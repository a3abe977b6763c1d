// Why judging a guess by its namesakes is the same as judging it by all the names on file.

part of on_file

spec fn are_grouped(groups: Map<List<Char>, List<read Name>>, names: [Name]) -> Bool {
  every key, group in groups {
    every name: Name {
      group.has(name) == (names.has(name) and likeness(name.text) == key)
    }
  }
}

spec fn allows(book: Rulebook, guess: Name, namesakes: [read Name], role: Role, form: Str) -> Bool {
  opaque

  namesakes.size == 0
    or ((every filed in namesakes { tidy(filed.text) != tidy(guess.text) })
      and any filed in namesakes { takes_form_like(book, filed, role, form) })
}

spec fn namesakes_decide(
  book: Rulebook,
  name: Name,
  namesakes: [read Name],
  on_file: [Name],
  role: Role,
  form: Str,
) -> Bool {
  allows(book, name, namesakes, role, form)
    == (is_new(name, on_file) and suits_namesakes(book, name, on_file, role, form))
}

proof fn only_namesakes_matter(
  book: Rulebook,
  name: Name,
  namesakes: [read Name],
  on_file: [Name],
  role: Role,
  form: Str,
) {
  require name.recorded.is_empty()
  require every filed: Name {
    namesakes.has(filed) == (on_file.has(filed) and are_alike(filed.text, name.text))
  }

  claim namesakes_decide(book, name, namesakes, on_file, role, form)

  prove every filed in on_file {
    tidy(filed.text) != tidy(name.text) or are_alike(filed.text, name.text)
  }

  prove every filed in namesakes { on_file.has(filed) and are_alike(filed.text, name.text) }
  prove every filed in on_file { namesakes.has(filed) == are_alike(filed.text, name.text) }
  prove namesakes.size == 0 or on_file.has(namesakes[0])
}
