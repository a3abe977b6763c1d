import ./tests/helpers { compiled, with_records }

// Each part has another dative, so a part that got the wrong rules would show.
const source = """
  class in-u -: -а -у -а -ом -ові -е
  class in-ovi -: -а -ові -а -ом -ові -е
  class patronymic -ич: -ича -ичу -ича -ичем -ичу -ичу
  ending surname masculine -н: in-u
  ending given masculine -н: in-ovi
  ending patronymic masculine -ич: patronymic
  """

const roman = Name { text: "Роман" }
const ivanovych = Name { text: "Іванович" }

fn dative(name: FullName, gender: Gender = :masculine) -> FullInflection {
  inflect_full(compiled(source), name, gender, :dative)
}

expect dative(FullName { surname: roman, given: roman, patronymic: ivanovych }).verdict
  == :settled("Роману Романові Івановичу")

test "a part that a person doesn't have leaves no gap" {
  expect dative(FullName { surname: roman, patronymic: ivanovych }).verdict
    == :settled("Роману Івановичу")

  expect dative(FullName { given: roman }).verdict == :settled("Романові")
  expect dative(FullName {}).verdict is :review(Review { doubt: :blank, .. })
}

test "one part in doubt holds up the whole name, until its form is recorded" {
  held = dative(FullName { surname: roman, given: Name { text: "Лука" } })
  expect held.verdict == :review(Review { doubt: :no_rule, message: "no rule fits Лука" })
  expect held.surname?.verdict == :settled("Роману")

  given = with_records("Лука", [(:dative, "Луці")])
  expect dative(FullName { surname: roman, given }).verdict == :settled("Роману Луці")
}

test "a man's rules aren't used for a woman" {
  expect dative(FullName { surname: roman }, :feminine).verdict is :review(_)
}

test "a part that can't be seen holds up the whole name, as its text or as its recorded form" {
  unseen = each(
    "",
    " ",
    "\u{a0}",
    "\u{200b}",
    "\u{feff}",
    "\u{ad}",
    " \u{200e} ",
    "\u{0}\u{0}",
    "\u{1f}",
    "\u{2800}",
  )
  recorded = with_records("Роман", [(:nominative, unseen)])
  name = FullName { surname: roman, given: each(Name { text: unseen }, recorded) }
  book = compiled(source)
  expect inflect_full(book, name, :masculine, :nominative).verdict
    is :review(Review { doubt: :blank, .. })
}
