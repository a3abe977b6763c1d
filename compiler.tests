import ./tests/helpers { compiled, sample }

const definitions = """
  # Each test adds its own lines, from line 4 on.
  change soften: г>з к>ц х>с
  class hard-a -а: -и -і+soften -у -ою -і+soften -о
  """

// What the best rules make of a woman's given name, in each of the six cases.
fn forms(book: Rulebook, name: Str) -> Text {
  key = name.char_list()
  columns
    .map(case => {
      best = book.rules_for(Role { part: :given, gender: :feminine, case }).best_for(key)
      best
        .map(rule => rule.variants.map(each => spelling.text_of(rule.apply(each, key))).join("/"))
        .join("|")
    })
    .join(" ")
}

test "an ending gets its class's forms and stem changes" {
  book = compiled(definitions, "ending given feminine -а: hard-a  # Ганна, Ольга")
  expect forms(book, "ганна") == "ганни ганні ганну ганною ганні ганно"
  expect forms(book, "ольга") == "ольги ользі ольгу ольгою ользі ольго"
}

test "a line applies only to the parts and genders that it names" {
  book = compiled(definitions, "ending surname,given,given feminine -а: hard-a")
  role = Role { part: each(Part.all), gender: each(Gender.all), case: :dative }
  is_named = role.part != :patronymic and role.gender == :feminine
  expect book.rules_for(role).best_for("ганна".char_list()).size == if is_named { 1 } else { 0 }
}

test "an exception can put names in a class" {
  book = compiled(definitions, "exception given feminine Ольга Анна-Віка: hard-a")
  expect forms(book, "ольга") == "ольги ользі ольгу ольгою ользі ольго"
  expect forms(book, "анна-віка").starts_with("анна-віки анна-віці ")
}

test "an exception can spell out some forms, and leave the rest to the endings" {
  book = compiled(
    definitions,
    "ending given feminine -а: hard-a\nexception given feminine Інга: _ Інгі _ _ Інгі _",
  )
  expect forms(book, "інга") == "інги інгі інгу інгою інгі інго"
}

test "the last pair of a long stem change is used too" {
  pairs = "бвгґджзклмнпрстфхцчш".char_list().map(letter => "{letter}>{letter}{letter}").join(" ")
  book = compiled(
    definitions,
    "change double: {pairs}\nclass long -а: -и - - - - -о+double\nending given feminine -а: long",
  )
  expect forms(book, "даша") == "даши даш даш даш даш дашшо"
}

test "a file from a word processor compiles" {
  book = compile(
    "\u{feff}class мʼяка -Я: -Ї -і\u{308} -ю\u{a0}-єю -ї -є\r\n\r\nending given feminine -ія: мʼяка\r\n"
  )

  expect forms(book, "марія") == "марії марії марію марією марії маріє"
}

test "a file in another encoding is refused" {
  expect compile(concat(["\n", [0xe0, 0xe1]])) fails RuleError {
    line: 2,
    message: "this line isn't valid UTF-8",
  }
}

// Unicode's line breaks, apart from LF.
const breaks: List<Char> = ['\u{b}', '\u{c}', '\r', '\u{85}', '\u{2028}', '\u{2029}']

test "no kind of line break lets a comment hide a rule" {
  before = each("# note", "ending given feminine -ка: hard-a # note")
  line_break = each(breaks)
  expect mistake("{before}{line_break}exception given feminine Інга: _ Інгі _ _ _ _")
    == "4: lines have to end with LF or CR LF, and not U+{Int(line_break).hex(4).upper_ascii()}"
}

test "a line break with nothing after it hides nothing" {
  line_break = each(breaks)
  book = compiled(
    definitions,
    "{line_break}\n# note{line_break} \r\nending given feminine -а: hard-a{line_break}",
  )
  expect forms(book, "ганна") == "ганни ганні ганну ганною ганні ганно"
}

fn mistake(line: Str) -> Text {
  _ = compile("{definitions}\n{line}") catch e { return "{e.line}: {e.message}" }
  "none"
}

// Mistakes that any line can have.
test mistake {
  ""                                         => "none"
  "# note\rending given feminine -а: hard-a" => "4: lines have to end with LF or CR LF, and not U+000D"
  "ending given feminine -а hard-a"          => "4: this line needs a colon"
  "rule given feminine -а: hard-a"           => "4: a line has to begin with change, class, ending or exception"
  ": hard-a"                                 => "4: a line has to begin with change, class, ending or exception"
  "\u{feff}# A second file begins here."     => "4: this line needs a colon"
}

// Mistakes in a `change` line.
test mistake {
  "change: к>ч"          => "4: expected change NAME: FROM>TO ..."
  "change soften: к>ч"   => "4: the stem change soften is already defined"
  "change hush:"         => "4: a stem change needs at least one FROM>TO"
  "change hush: к ч"     => "4: expected FROM>TO, and found к"
  "change hush: >ч"      => "4: >ч needs letters on both sides"
  "change hush: к>"      => "4: к> needs letters on both sides"
  "change hush: к>ч К>ц" => "4: К is changed twice"
  "change hush: к>ч-"    => "4: ч- can't have a hyphen in it"
  "change hush it: к>ч"  => "4: expected change NAME: FROM>TO ..."
  "change a/b: к>ц"      => "4: the stem change a/b can't have a / in its name"
}

// Mistakes in a `class` line.
test mistake {
  "class fixed: - - - - - -"                     => "4: expected class NAME -NOMINATIVE: and six endings"
  "class hard-a -: - - - - - -"                  => "4: the class hard-a is already defined"
  "class fixed -: - - - - -"                     => "4: a class needs six endings, from genitive to vocative, and has 5"
  "class fixed -: - - - - - о"                   => "4: the ending о needs a hyphen before it"
  "class fixed -: - - - - - -+hush"              => "4: no stem change hush is defined above"
  "class fixed -: - - - - - - -"                 => "4: a class needs six endings, from genitive to vocative, and has 7"
  "class fixed - -а: - - - - - -"                => "4: expected class NAME -NOMINATIVE: and six endings"
  "class a -: -а -ові/ -а -ом -ові -е"           => "4: -ові/ has an empty variant"
  "class a -: -а /-ові -а -ом -ові -е"           => "4: /-ові has an empty variant"
  "class a -: -а -ові//-у -а -ом -ові -е"        => "4: -ові//-у has an empty variant"
  "class a -: -а -ові / -у -а -ом -ові -е"       => "4: a class needs six endings, from genitive to vocative, and has 8"
  "class a -: -а -ові/у -а -ом -ові -е"          => "4: the ending у needs a hyphen before it"
  "class a -: -а -ові/-у/-і/-е -а -ом -ові -е"   => "4: -ові/-у/-і/-е has more than 3 variants"
  "class a -: -а -ові/-у+missing -а -ом -ові -е" => "4: no stem change missing is defined above"
  "class a -: -а -ові/-\u{79} -а -ом -ові -е"    => "4: \"y\" (U+0079) in \u{79} isn't a Ukrainian letter"
  "class a -: -а -ові/_ -а -ом -ові -е"          => "4: -ові/_ can't have _ as a variant"
  "class a -: -а _ -а -ом -ові -е"               => "4: the ending _ needs a hyphen before it"
}

// Mistakes in an `ending` line.
test mistake {
  "ending given feminine: hard-a"           => "4: expected ending PARTS GENDERS -ENDING ...: CLASS"
  "ending first feminine -а: hard-a"        => "4: \"first\" isn't surname, given or patronymic"
  "ending given feminine, -а: hard-a"       => "4: \"\" isn't masculine or feminine"
  "ending given feminine -а:"               => "4: expected one class after the colon"
  "\nending given feminine -а: soft"        => "5: no class soft is defined above"
  "ending given feminine -а -ія: hard-a"    => "4: ія doesn't end in -а, as hard-a needs"
  "ending given feminine -к\u{61}: hard-a"  => "4: \"a\" (U+0061) in к\u{61} isn't a Ukrainian letter"
  "ending given feminine -а: hard-a hard-a" => "4: expected one class after the colon"
  "ending given feminine а: hard-a"         => "4: the ending а needs a hyphen before it"
  "ending given feminine -а-ка: hard-a"     => "4: а-ка can't have a hyphen in it"
}

// Mistakes in an `exception` line.
test mistake {
  "exception given feminine: hard-a"                                       => "4: expected exception PARTS GENDERS NAME: a class or six forms"
  "exception given feminine Ія: Ії Ії"                                     => "4: an exception needs either a class, or one name and its six forms"
  "exception given feminine Ія Лія: _ _ _ _ _ Іє"                          => "4: an exception needs either a class, or one name and its six forms"
  "exception given feminine Ія: _ _ _ _ _ _"                               => "4: the exception for Ія gives no form"
  "exception given feminine Ія: _ _ _ _ _ І-є"                             => "4: І-є needs as many hyphens as Ія has"
  "exception given feminine Ія: _ _ _ _ _ '"                               => "4: each word of ' needs a letter"
  "exception given feminine -ка: hard-a"                                   => "4: each word of -ка needs a letter"
  "exception given feminine Ія: hard-a"                                    => "4: ія doesn't end in -а, as hard-a needs"
  "exception given feminine Лі-А: hard-a"                                  => "4: hard-a would leave Лі-А with no stem"
  "exception given feminine Ія: _ _ _ _ _ Іє Іє"                           => "4: an exception needs either a class, or one name and its six forms"
  "exception given feminine Ія-Ія: _ _ _ _ _ Іє"                           => "4: Іє needs as many hyphens as Ія-Ія has"
  "exception given masculine Лев: _ Левові/_ _ _ _ _"                      => "4: Левові/_ can't have _ as a variant"
  "exception given masculine Лев: _ _/_ _ _ _ _"                           => "4: _/_ can't have _ as a variant"
  "exception given masculine Лев: _ Левові/ _ _ _ _"                       => "4: Левові/ has an empty variant"
  "exception given masculine Лев: _ Левові/' _ _ _ _"                      => "4: each word of ' needs a letter"
  "exception given feminine Ія: Ії/Ію/Іє/Ія _ _ _ _ _"                     => "4: Ії/Ію/Іє/Ія has more than 3 variants"
  "exception surname masculine Кара-Мурза: _ Кара-Мурзі/Карамурзі _ _ _ _" => "4: Карамурзі needs as many hyphens as Кара-Мурза has"
}

test "a mistake is refused with its own line, wherever it is in a file" {
  line_end = each("\n", "\r\n")
  lines = sample.utf8_lossy().lines().map(line => "{line}")
  for at in 0..=lines.size {
    var spoiled = copy lines
    spoiled.insert(at, "ending given feminine -а: missing")
    expect compile(spoiled.join(line_end)) fails RuleError {
      line: at + 1,
      message: "no class missing is defined above",
    }
  }
}

// Otherwise the rule would never match, or would put that letter in a document.
test "a Latin letter is refused in every place that has letters" {
  line = each(
    "change hush: \u{78}>ш",
    "change hush: х>\u{78}",
    "class other -\u{78}: - - - - - -",
    "class other -: - - - - - -\u{78}",
    "exception given feminine Ольга Во\u{78}а: hard-a",
    "exception given feminine Во\u{78}а: Вохи _ _ _ _ _",
    "exception given feminine Воха: _ _ _ _ _ Во\u{78}о",
  )

  expect mistake(line).starts_with("4: \"x\" (U+0078) in ")
}

test "a column keeps its variants in order, each with its own stem change" {
  book = compiled(definitions, """
    class a/b -а: -и/- -і+soften/-і/-у -у/-у -ою -і/-у/-і+soften -о
    ending given feminine -а: a/b
    exception given feminine Інга: _ Інгі/Інзі _ _ _ Інго/Інга/Інже
    """)

  expect forms(book, "ольга")
    == "ольги/ольг ользі/ольгі/ольгу ольгу/ольгу ольгою ольгі/ольгу/ользі ольго"
  expect forms(book, "інга") == "інги/інг інгі/інзі інгу/інгу інгою інгі/інгу/інзі інго/інга/інже"
}

test "a stray hyphen among a line's endings is refused" {
  line = "ending surname masculine {each("- -ц", "-ц -", "- -")}: mixed"
  expect compile(concat([sample, line])) fails RuleError {
    line: 111,
    message: "the ending - matches every word, so it needs a line of its own",
  }
}
