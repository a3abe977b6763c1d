// Compares the library with a plain reading of the spec, on generated rule files. With only three
// letters, the rules often overlap and tie. The model calls nothing of the library's.

import ../compiler
import ../grammar { Gender, Role }
import ../inflection { Name, inflect }
import ../lookup { Query, base_names }

table Letter | text: Str {
  a          | "а"
  k          | "к"
  c          | "ц"
}

type Piece = List<Letter> where it.size <= 2
type Shape = ending | classed_exception | spelled_exception | hyphenated_exception

// A line for the dative of surnames. It may change the stem in two ways, one longer than the other.
type Line {
  shape: Shape,
  gender: Gender,
  before: Piece,
  removed: Letter?,
  added: Piece,
  change: (Letter, Letter)?,
}

type Lines = List<Line> where it.size <= 8

fn spell(piece: [Letter]) -> Text { piece.map(letter => letter.text).join("") }

fn Line.nominative(self) -> Str { @removed?.text else "" }

fn Line.pattern(self) -> Text {
  ending = "{spell(@before)}{@nominative()}"
  match @shape {
    :ending => ending
    :classed_exception | :spelled_exception => "к{ending}"
    :hyphenated_exception => "ка-к{ending}"
  }
}

fn Line.form(self, word: Str) -> Text {
  if @shape == :spelled_exception { return "ц{spell(@added)}" }
  var stem: Text = word.trim_suffix(@nominative())
  if @change is some((from, to)) {
    if stem.ends_with("а{from.text}") {
      stem = stem.trim_suffix("а{from.text}") + to.text
    } else if stem.ends_with(from.text) {
      stem = stem.trim_suffix(from.text) + to.text + to.text
    }
  }

  stem + spell(@added)
}

fn rule_file(lines: [Line]) -> Text {
  var text = ""
  for at, line in lines {
    var dative = "-{spell(line.added)}"
    if line.change is some((from, to)) {
      text.add("change s{at}: {from.text}>{to.text}{to.text} а{from.text}>{to.text}\n")
      dative.add("+s{at}")
    }

    text.add("class c{at} -{line.nominative()}: -о {dative} -о -о -о -о\n")
    scope = "surname {line.gender}"
    text.add(match line.shape {
      :ending => "ending {scope} -{line.pattern()}: c{at}\n"
      :spelled_exception => "exception {scope} {line.pattern()}: _ {line.form("")} _ _ _ _\n"
      :classed_exception | :hyphenated_exception => "exception {scope} {line.pattern()}: c{at}\n"
    })
  }

  text
}

// The dative of a man's surname, or none if it needs review.
fn model(lines: [Line], name: Str) -> Text? {
  mens = lines.filter(line => line.gender == :masculine)
  exceptions = mens.filter(line => line.shape != :ending and line.pattern() == name)
  if not exceptions.is_empty() { return common_form(exceptions, name) }

  (first, rest) = name.cut('-')
  if rest is some(second) {
    return "{try model(lines, first)}-{try model(lines, second)}"
  }

  endings = mens.filter(line => line.shape == :ending and name.ends_with(line.pattern()))
  longest = try endings.map(line => line.pattern().size).max()
  if name.char_count() < 2 { return none }
  common_form(endings.filter(line => line.pattern().size == longest), name)
}

fn common_form(lines: [Line], word: Str) -> Text? {
  forms = Set.of(lines.map(line => line.form(word))).keys()
  if forms is [form] { form } else { none }
}

// Every word of up to three letters, alone and on either side of a hyphen.
fn small_names() -> List<Text> {
  var words: List<Text> = [""], names = List<Text>()
  for _ in 0..3 {
    words = words.flat_map(word => Letter.all.map(letter => "{word}{letter.text}"))
    for word in words { names.extend([word, "ка-{word}", "{word}-ац"]) }
  }

  names
}

const role = Role { part: :surname, gender: :masculine, case: :dative }

test "a name gets the model's form, in any capitals and any order of lines" (lines: Lines) {
  book = compiler.compile(rule_file(lines))
  reversed = compiler.compile(rule_file(lines.reversed()))
  for text in small_names() {
    verdict = inflect(book, Name { text }, role).verdict
    in_capitals = inflect(reversed, Name { text: capitals(text) }, role).verdict
    if model(lines, text) is some(form) {
      expect verdict == :settled(form) and in_capitals == :settled(capitals(form))
    } else {
      expect verdict is :review(_) and in_capitals is :review(_)
    }
  }
}

fn capitals(text: Str) -> Text { text.replace("а", "А").replace("к", "К").replace("ц", "Ц") }

test "a form's bases are the names that the model inflects to it" (lines: Lines) {
  book = compiler.compile(rule_file(lines))
  for text in small_names() {
    form = model(lines, text) else continue
    query = Query { form, part: :surname, gender: :masculine, case: :dative, max_combinations: 999 }
    bases = base_names(book, query).map(base => base.name.text)
    expect bases.has(text) and Set.of(bases).size == bases.size
    expect bases.all(base => model(lines, base) == form)
  }
}
