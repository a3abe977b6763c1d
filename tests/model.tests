// Compares the library with a plain reading of the spec, on generated rule files. With only three
// letters, the rules often overlap and tie. The model calls nothing of the library's.

import ../compiler
import ../full_name { FullName, VariantNumbers, inflect_full }
import ../grammar { Case, Gender, Part, Role, VariantNumber }
import ../inflection { inflect }
import ../lookup { Query, base_names }
import ../names { Name, RecordedForm }

table Letter | text: Str {
  a          | "а"
  k          | "к"
  c          | "ц"
}

type Piece = List<Letter> where it.size <= 2
type Shape = ending | classed_exception | spelled_exception | hyphenated_exception

type Parts = List<Part> where 1 <= it.size <= 3
type Genders = List<Gender> where 1 <= it.size <= 2

type Variant { added: Piece, changes_stem: Bool }
type Variants = List<Variant> where 1 <= it.size <= 3

// What a line says of one case. Only a spelled-out exception can leave a case to other rules.
type Cell { variants: Variants, is_left_out: Bool }

// A line may change the stem in two ways, one longer than the other.
type Line {
  shape: Shape,
  parts: Parts,
  genders: Genders,
  before: Piece,
  removed: Letter?,
  change: (Letter, Letter),
  cells: [Cell; 6],
}

type Lines = List<Line> where it.size <= 8

fn spell(piece: [Letter]) -> Text { piece.map(letter => letter.text).join("") }

fn Line.nominative(self) -> Str { @removed?.text else "" }

fn Line.pattern(self) -> Text {
  ending = "{spell(@before)}{@nominative()}"
  match @shape {
    :ending => ending
    :classed_exception | :spelled_exception => "к{ending}"
    :hyphenated_exception => "ка-к{ending}"
  }
}

const columns: List<Case> = [:genitive, :dative, :accusative, :instrumental, :locative, :vocative]

fn Line.cell(self, case: Case) -> read Cell { @cells[columns.find(case) else panic("no column")] }

// The compiler refuses an exception that leaves out all six, so then none is.
fn Line.gives(self, case: Case) -> Bool {
  @shape != :spelled_exception
    or not @cell(case).is_left_out
    or @cells.all(cell => cell.is_left_out)
}

fn Line.form(self, word: Str, variant: Variant) -> Text {
  if @shape == :spelled_exception { return "ц{spell(variant.added)}" }
  var stem: Text = word.trim_suffix(@nominative())
  if variant.changes_stem {
    (from, to) = @change
    if stem.ends_with("а{from.text}") {
      stem = stem.trim_suffix("а{from.text}") + to.text
    } else if stem.ends_with(from.text) {
      stem = stem.trim_suffix(from.text) + to.text + to.text
    }
  }

  stem + spell(variant.added)
}

fn Line.forms(self, word: Str, case: Case) -> List<Text> {
  @cell(case).variants.map(variant => @form(word, variant))
}

fn rule_file(lines: [Line]) -> Text {
  var text = ""
  for at, line in lines {
    (from, to) = line.change
    text.add("change s{at}: {from.text}>{to.text}{to.text} а{from.text}>{to.text}\n")

    cells = line.cells.map(cell => {
      endings = cell.variants.map(each => {
        if each.changes_stem { "-{spell(each.added)}+s{at}" } else { "-{spell(each.added)}" }
      })

      endings.join("/")
    })

    text.add("class c{at} -{line.nominative()}: {cells.join(" ")}\n")

    parts = line.parts.map(part => part.name).join(",")
    scope = "{parts} {line.genders.map(gender => gender.name).join(",")}"
    forms = columns.map(case => if line.gives(case) { line.forms("", case).join("/") } else { "_" })
    text.add(match line.shape {
      :ending => "ending {scope} -{line.pattern()}: c{at}\n"
      :spelled_exception => "exception {scope} {line.pattern()}: {forms.join(" ")}\n"
      :classed_exception | :hyphenated_exception => "exception {scope} {line.pattern()}: c{at}\n"
    })
  }

  text
}

// What each of a word's best rules gives it, variant by variant.
type Opinions = List<List<Text>>

// A name that's inflected as a whole counts as one word.
fn opinions_by_word(lines: [Line], name: Str, role: Role) -> List<Opinions> {
  if role.case == :nominative { return [[[name]]] }
  own = lines.filter(line => {
    line.parts.has(role.part) and line.genders.has(role.gender) and line.gives(role.case)
  })

  exceptions = own.filter(line => line.shape != :ending and line.pattern() == name)
  if not exceptions.is_empty() { return [exceptions.map(line => line.forms(name, role.case))] }
  if name.has('-') {
    return name.split('-').list().flat_map(word => opinions_by_word(lines, word, role))
  }

  endings = own.filter(line => line.shape == :ending and name.ends_with(line.pattern()))
  longest = endings.map(line => line.pattern().size).max() else return [[]]
  if name.char_count() < 2 { return [[]] }
  [endings.filter(line => line.pattern().size == longest).map(line => line.forms(name, role.case))]
}

// The form of a name in small letters, or none if it needs review.
fn model(lines: [Line], name: Str, role: Role, number: Int = 1) -> Text? {
  var words = List<Text>()
  for opinions in opinions_by_word(lines, name, role) {
    usual = try shared_form(opinions, 1)
    words.push(shared_form(opinions, number) else usual)
  }

  words.join("-")
}

fn shared_form(opinions: Opinions, number: Int) -> Text? {
  if opinions.any(forms => forms.size < number) { return none }
  if Set.of(opinions.map(forms => forms[number - 1])).keys() is [form] { form } else { none }
}

const all_numbers: List<Int> = [1, 2, 3]

fn lowest_number(lines: [Line], name: Str, role: Role, form: Str) -> Int? {
  all_numbers.filter(number => model(lines, name, role, number) == form).min()
}

// The different forms that any variants of the best rules give.
fn offers(lines: [Line], name: Str, role: Role) -> List<Text> {
  words = opinions_by_word(lines, name, role)
    .map(opinions => { Set.of(opinions.flat_map(forms => forms)).keys() })

  var forms = copy words[0]
  for next in words[1..] {
    forms = forms.flat_map(start => next.map(end => "{start}-{end}"))
  }

  forms
}

// Every word of up to three letters, alone and on either side of a hyphen, and a few of three
// words.
fn small_names() -> List<Text> {
  var words: List<Text> = [""], names: List<Text> = ["ка-ка-ка", "ак-кц-ца", "ка-к-ац"]
  for _ in 0..3 {
    words = words.flat_map(word => Letter.all.map(letter => "{word}{letter.text}"))
    for word in words { names.extend([word, "ка-{word}", "{word}-ац"]) }
  }

  names
}

fn capitals(text: Str) -> Text { text.replace("а", "А").replace("к", "К").replace("ц", "Ц") }

fn small(text: Str) -> Text { text.replace("А", "а").replace("К", "к").replace("Ц", "ц") }

// Says which of a name's characters are capitals.
type Style = [Bool; 8]

fn styled(text: Str, style: Style) -> Text {
  var written = ""
  for at, letter in text.char_list() {
    written.add(if style[at % style.size] { capitals("{letter}") } else { "{letter}" })
  }

  written
}

test "a name gets the model's form, in any capitals and any order of lines" (
  lines: Lines,
  role: Role,
  number: VariantNumber,
  style: Style,
) {
  book = compiler.compile(rule_file(lines))
  reversed = compiler.compile(rule_file(lines.reversed()))
  for text in small_names() {
    verdict = inflect(book, Name { text }, role, number).verdict
    in_capitals = inflect(reversed, Name { text: capitals(text) }, role, number).verdict
    mixed = inflect(book, Name { text: styled(text, style) }, role, number).verdict
    if model(lines, text, role, number) is some(form) {
      expect verdict == :settled(form) and in_capitals == :settled(capitals(form))
      expect mixed is :settled(written) and small(written) == form
    } else {
      expect verdict is :review(_) and in_capitals is :review(_) and mixed is :review(_)
      expect verdict == inflect(book, Name { text }, role).verdict
    }
  }
}

test "a name lists the model's different forms, each with its lowest number" (
  lines: Lines,
  role: Role,
  asked: VariantNumber,
) {
  book = compiler.compile(rule_file(lines))
  for text in small_names() {
    expected = all_numbers.filter_map(number => {
      form = try model(lines, text, role, number)
      if lowest_number(lines, text, role, form) == number { "{form} {number}" } else { none }
    })

    forms = inflect(book, Name { text }, role, asked).forms
    expect forms.map(each => "{each.form} {each.number}") == expected
  }
}

test "a surname that's asked for in capitals has the model's forms in capitals" (
  lines: Lines,
  role: Role,
  numbers: VariantNumbers,
  style: Style,
) {
  book = compiler.compile(rule_file(lines))
  for text in small_names() {
    name = FullName { surname: Name { text: styled(text, style) }, given: Name { text } }
    without = inflect_full(book, name, role.gender, role.case, numbers)
    found = inflect_full(book, name, role.gender, role.case, numbers, surname_in_capitals: true)
    surname = model(lines, text, Role { ..role, part: :surname }, numbers.surname) else {
      expect found == without
      continue
    }

    expect found.surname?.verdict == :settled(capitals(surname))
    expect found.surname?.reasons == without.surname?.reasons and found.given == without.given
    expect found.surname.map(it => it.forms.map(each => (each.number, each.form)))
      == without.surname.map(it => it.forms.map(each => (each.number, capitals(each.form))))

    if model(lines, text, Role { ..role, part: :given }, numbers.given) is some(given) {
      expect found.verdict == :settled("{capitals(surname)} {given}")
    } else {
      expect found.verdict == without.verdict
    }
  }
}

// A record is one of the forms on offer, or is near one.
type Variation = as_offered | longer | another_word | first_word | the_name | blank

type Record { case: Case, choice: u8, variation: Variation, style: Style }
type Records = List<Record> where 1 <= it.size <= 3

fn Record.small_form(self, name: Str, offered: [Text]) -> Text {
  form = if offered.is_empty() { name } else { offered[Int(@choice) % offered.size][..] }
  match @variation {
    :as_offered => form
    :longer => "{form}а"
    :another_word => "{form}-ка"
    :first_word => form.cut('-').0
    :the_name => name
    :blank => ""
  }
}

test "a case with no record is held up exactly if another's record isn't on offer" (
  lines: Lines,
  role: Role,
  number: VariantNumber,
  records: Records,
) {
  book = compiler.compile(rule_file(lines))
  for text in small_names() {
    var recorded = List<RecordedForm>(), departing = List<RecordedForm>()
    for record in records.filter(each => each.case != role.case) {
      offered = offers(lines, text, Role { ..role, case: record.case })
      form = record.small_form(text, offered)
      own = RecordedForm { case: record.case, form: " {styled(form, record.style)}" }
      recorded.push(own)
      if form != "" and not offered.is_empty() and not offered.has(form) { departing.push(own) }
    }

    without = inflect(book, Name { text }, role, number)
    found = inflect(book, Name { text, recorded }, role, number)
    if role.case != :nominative and without.verdict is :settled(_) and departing is [first, ..] {
      expect found.verdict is :review(review)
        and review.doubt == :departing_record
        and review.message.contains("{first.case} {first.form} ")
      expect found.reasons == without.reasons
    } else {
      expect found == without
    }
  }
}

fn query_for(form: Str, role: Role) -> Query {
  Query { form, part: role.part, gender: role.gender, case: role.case, max_combinations: 9999 }
}

test "a form's bases are the names that the model inflects to it" (
  lines: Lines,
  role: Role,
  number: VariantNumber,
) {
  book = compiler.compile(rule_file(lines))
  for text in small_names() {
    form = model(lines, text, role, number) else continue
    found = base_names(book, query_for(form, role))
    bases = found.map(base => base.name.text)
    expect bases.has(text) and Set.of(bases).size == bases.size and bases.is_sorted()
    for base in found {
      expect lowest_number(lines, base.name.text, role, form) == base.number
      expect base.reasons == inflect(book, base.name, role, base.number).reasons
    }
  }
}

// A form doesn't show the capitals of letters that were replaced, so the base may have others.
test "a name in any capitals is among the bases of its form" (
  lines: Lines,
  role: Role,
  number: VariantNumber,
  style: Style,
) {
  book = compiler.compile(rule_file(lines))
  for text in small_names() {
    for written in [capitals(text), styled(text, style)] {
      :settled(form) = inflect(book, Name { text: written }, role, number).verdict else continue
      expect base_names(book, query_for(form, role)).any(base => small(base.name.text) == text)
    }
  }
}

test "leaving out the gender or the case lists the bases for each in turn" (
  lines: Lines,
  role: Role,
  at: u8,
) {
  book = compiler.compile(rule_file(lines))
  names = small_names()
  text = names[Int(at) % names.size]
  query = query_for(model(lines, text, role) else text, role)
  for gender in [role.gender, none] {
    for case in [role.case, none] {
      genders: List<Gender> = if gender is some(one) { [one] } else { [:masculine, :feminine] }
      cases: List<Case> = if case is some(one) { [one] } else { [Case.nominative] + columns }
      expect base_names(book, Query { ..query, gender, case }) == genders.flat_map(each_gender => {
        cases.flat_map(each_case => base_names(book, Query {
          ..query,
          gender: each_gender,
          case: each_case,
        }))
      })
    }
  }
}
