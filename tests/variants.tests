// Cases that have more than one right form. All the names are men's.

import ../compiler
import ../grammar { Case, Part, Role }
import ../inflection { Name, RecordedForm, inflect }
import ../verdicts { Inflection }

const one_class = """
  change soften: г>з
  class a -: -а -ові/-у -а -ом -ові/-у/-і+soften -у
  ending given masculine -г: a
  """

const exception = "exception given masculine Олег: _ _ _ _ Олегові Олеже/Олегу"

const second_class = """
  class b -: -а -у/-ові -а -ом -ові/-у/-і -у
  ending given masculine -г: b
  """

// The answers for 1, 2 and 3.
fn answers(rule_file: [u8], name: Name, part: Part, case: Case) -> List<Inflection> {
  book = compiler.compile(rule_file) catch e { panic("{e.message}") }
  [1, 2, 3].map(number => inflect(book, name, Role { part, gender: :masculine, case }, number))
}

fn outcomes(found: [Inflection]) -> Text {
  found
    .map(answer => match answer.verdict {
      :settled(form) => form
      :review(review) => "{review.doubt}"
    })
    .join(" ")
}

fn answers_with(lines: Str, name: Name, case: Case) -> List<Inflection> {
  answers("{one_class}\n{lines}", name, :given, case)
}

fn given_with(lines: Str, text: Str, case: Case) -> Text {
  outcomes(answers_with(lines, Name { text }, case))
}

test given_with {
  "", "Олег", :locative             => "Олегові Олегу Олезі"
  "", "Олег", :dative               => "Олегові Олегу Олегові"
  "", "Олег", :nominative           => "Олег Олег Олег"
  exception, "Олег", :locative      => "Олегові Олегові Олегові"
  exception, "Олег", :vocative      => "Олеже Олегу Олеже"
  exception, "Олег-Грег", :locative => "Олегові-Грегові Олегові-Грегу Олегові-Грезі"
  second_class, "Олег", :dative     => "disagreement disagreement disagreement"
  second_class, "Олег", :locative   => "Олегові Олегу Олегові"
}

test "an exception for a whole hyphenated name has variants of the whole" {
  line = "exception given masculine Грег-Олег: _ Грег-Олегові/Грегові-Олегу _ _ _ _"
  expect given_with(line, "Грег-Олег", :dative) == "Грег-Олегові Грегові-Олегу Грег-Олегові"
}

test "a variant that the rules share doesn't settle a word whose usual form they dispute" {
  lines = "class b -: -а -еві/-у -а -ом -ові -у\nending given masculine -г: b"
  found = answers_with(lines, Name { text: "Олег" }, :dative)
  expect found[0].verdict is :review(review)
    and review.message == "Олег could be Олегові or Олегеві"
  expect found[1] == found[0] and found[2] == found[0]
}

test "a recorded form ignores the number" {
  name = Name { text: "Олег", recorded: [RecordedForm { case: :locative, form: "Олегу" }] }
  expect outcomes(answers_with("", name, :locative)) == "Олегу Олегу Олегу"
}

fn locative_reasons(lines: Str, number: Int) -> List<Text> {
  answer = answers_with(lines, Name { text: "Олег" }, :locative)[number - 1]
  answer.reasons.map(reason => "{reason.form}: {reason.explanation}")
}

test "the reasons show the variant that was really used" {
  expect locative_reasons("", 3) == [
    "Олезі: its ending -г is in class a, which turns -∅ into -і, and the stem change soften turns г into з",
  ]

  expect locative_reasons(second_class, 2) == [
    "Олегу: its ending -г is in class a, which turns -∅ into -у",
    "Олегу: its ending -г is in class b, which turns -∅ into -у",
  ]

  expect locative_reasons(second_class, 3) == [
    "Олегові: its ending -г is in class a, which turns -∅ into -ові",
    "Олегові: its ending -г is in class b, which turns -∅ into -ові",
  ]
}
