# namecase

Puts Ukrainian personal names into the case that a sentence needs, for a program in Go. It compiles
a linguist's rule file, and returns a form with its reasoning, or a request for review where the
rules can't settle a name. It also lists the base names of an inflected form. It stores nothing, and
reads no files.

A person's own recorded form wins, then an exception, then the longest matching ending.

## Try it

The library is written in Stet, and Go calls it through cgo. Build it first:

    stet release namecase.stet --lib c -o go/lib
    cd go

go/cmd/decline is a small caller:

    $ go run ./cmd/decline ../rules/sample.rules inflect -gender feminine -case dative -surname Лісова -given Ольга
    Лісовій Ользі
      Лісова → Лісовій: its ending -ова is in class adjective-a, which turns -а into -ій (line 71)
      Ольга → Ользі: its ending -а is in class hard-a, which turns -а into -і, and the stem change soften turns г into з (line 49)

    $ go run ./cmd/decline ../rules/sample.rules inflect -gender masculine -case instrumental -surname Литвин
      Литвин → Литвином: its ending -ин is in class hard, which turns -∅ into -ом (line 88)
      Литвин → Литвиним: its ending -ин is in class possessive, which turns -∅ into -им (line 90)
    needs review: Литвин could be Литвином or Литвиним
    exit status 3

    $ go run ./cmd/decline ../rules/sample.rules inflect -gender masculine -case dative -given Тарас -variant-given 2
    Тарасу
      Тарас → Тарасу: its ending -с is in class given-hard, which turns -∅ into -у (line 76)
        or Тарасові (variant 1)

    $ go run ./cmd/decline ../rules/sample.rules bases -part patronymic -case dative -form Іванівні
    Іванівна (feminine, dative)
      Іванівна → Іванівні: its ending -вна is in class hard-a, which turns -а into -і (line 110)

**No linguist has checked rules/sample.rules.** It's for the demo and the tests, and not for documents.

## From Go

Add `require namecase v0.0.0` and `replace namecase => PATH/go` to your go.mod. `go mod vendor`
doesn't copy the C files in go/lib, so a build that uses vendor/ needs those copied in too.

```go
rules, err := namecase.Compile(source) // The rule file's contents. A mistake is a *RuleError.
if err != nil {
	log.Fatal(err)
}
defer rules.Close() // Until then, any number of goroutines may use the rules.

result, err := rules.InflectFull(namecase.FullName{
	Surname: namecase.Name{
		Text:     "Литвин",
		Recorded: []namecase.RecordedForm{{Case: namecase.Instrumental, Form: "Литвином"}},
	},
	Given:      namecase.Name{Text: "Ігор"},
	Patronymic: namecase.Name{Text: "Ілліч"},
}, namecase.Masculine, namecase.Instrumental)

var review *namecase.Review
switch {
case errors.As(err, &review):
	fmt.Println("ask a person:", review.Message) // Each part's Reasons have the choices.
case err != nil:
	log.Fatal(err)
default:
	fmt.Println(result.Form) // Литвином Ігорем Іллічем
}
```

`Inflect` does the same for one part. `BaseNames` takes one part's inflected form, with its gender
and case if you know them. It goes by the rules and not by a dictionary, so it lists names that
nobody has too. To have it honor recorded forms, pass those names in `Query.OnFile`. It refuses a form
of more than 200 code points, with a `*FormTooLong`.

A base has to inflect back to the form byte for byte. So the rules find none for a form with spaces
around it, and the sample rules, which write Любов’ю, find none for the instrumental Любов'ю with a
plain apostrophe.

**A lookup leaves out a name that would go to review,** so even a list of one base may lack the real
name. By the sample rules, the masculine instrumental Литвином leads only to Литвино. A lookup's time
grows with the number of names on file, since it inflects each of them.

## Variants

A case can have up to three right forms, such as the datives Тарасові and Тарасу. `Inflect` and
`InflectFull` give the usual one, which is number 1. `InflectVariant` takes a number, and
`InflectFullVariants` takes one for each part, where a field that's left zero means 1. Any other
number outside 1 to 3 is `ErrVariantNumber`, and not a review.

```go
result, err := rules.InflectFullVariants(name, namecase.Masculine, namecase.Dative, namecase.Variants{Given: 2})
// result.Form is Шевченку Тарасу Григоровичу, and result.Given.Forms is [{1 Тарасові} {2 Тарасу}].
```

The first variants of a word's best rules decide whether it's settled. It then takes the variant asked
for if all of those rules have one of that number and give the same form, and otherwise its usual
form. Each word of a name that's inflected word by word does that by itself, and the reasons show the
variant that was used. A recorded form and the nominative ignore the number. A settled part's `Forms`
lists the different forms that 1, 2 and 3 give it, each with its lowest number.

A lookup lists a base if some number gives the form, and its `Number` is the lowest that does. Pass
that to `InflectVariant` to get the form back. **A hyphenated form that no single number gives isn't
found.** So Кравцеві-Шевченкові leads to Кравець-Шевченко, and Кравцеві-Шевченку doesn't, unless it's
a recorded form of a name on file.

## The surname in capitals

`InflectFullWith` takes `Options`, which has the variant numbers and `SurnameInCapitals`. The small
caller's switch is `-surname-in-capitals`.

```go
result, err := rules.InflectFullWith(name, namecase.Masculine, namecase.Dative, namecase.Options{SurnameInCapitals: true})
// result.Form is ШЕВЧЕНКУ Тарасові Григоровичу, and result.Surname.Forms is [{1 ШЕВЧЕНКУ} {2 ШЕВЧЕНКОВІ}].
```

It works in every case and script, one letter at a time, so Strauß becomes STRAUß. A settled surname's
own `Form` and `Forms` are in capitals even if another part goes to review. Reasons and reviews don't
change. **A surname's form that's recorded for the case stays exactly as it was recorded,** so it's
only in capitals if the record is.

## Recorded forms

**A recorded form isn't checked for damage.** Unless it's blank or another contradicts it, it's given
out exactly as it is, even with U+FFFD, an invisible character or a line break in it.

A recorded form *departs* if the rules offer at least one form for its case, and it's none of them.
They offer every variant of any of the best rules, in any combination for a hyphenated name's words,
and in the nominative they offer the name itself. Forms are compared without the spaces around them,
in NFC, and ignoring capitals and the kind of apostrophe. A blank record never departs.

If one of a part's records departs, each of its cases that has no record goes to review, except the
nominative. The doubt is `DepartingRecord`, and the reasons show what the rules would have given. So
with the genitive of Кіт recorded as Кота, the dative isn't Кіту, and waits for a record of its own.
**A right form that the rule file doesn't list causes reviews too,** such as the locative Шевченку
where the sample rules give only Шевченкові.

## Rule files

A rule file is UTF-8, with one statement on each line. `#` begins a comment. Define a stem change or
a class before you use it. Apart from that, the order of lines never affects a form.

    change soften: г>з к>ц х>с
    class hard-a -а: -и -і+soften -у -ою -і+soften -о
    class fixed -: - - - - - -
    ending given,surname masculine,feminine -а: hard-a
    exception surname masculine,feminine Дюма Гюго: fixed
    exception given masculine Лев: Лева Левові/Леву Лева Левом Левові Леве
    exception given masculine Олег: _ _ _ _ _ Олеже

| Line | What it says |
|-|-|
| `change` | How the end of a stem changes. The longest pair that fits is used. If none fits, the stem stays. |
| `class` | The nominative ending, and what replaces it in the genitive, dative, accusative, instrumental, locative and vocative. `-` is the empty ending, and `+NAME` also changes the stem. |
| `ending` | For these parts (`surname`, `given`, `patronymic`) and genders, words with any of these endings are in this class. `-` matches every word, and has to be the only ending on its line. |
| `exception` | These whole names are in this class, or this one name has these six forms. `_` leaves a case to the other rules. |

A column of a class or of a spelled-out exception may list up to three variants, joined by `/` with no
spaces, as in `-ові/-у/-і+soften`. The first is the usual one, and a stem change belongs to its own
variant alone. These are mistakes: an empty variant, a fourth, `_` among variants, and a `/` in a stem
change's name.

**Spaces separate an exception's names,** so Ван Гог is two names there.

**Every word of a hyphenated name is inflected,** unless the whole name has an exception for that case.
So a first word that never changes, such as Тер in Тер-Петросян, needs an exception, as in
`exception surname masculine,feminine Тер: fixed`.

If an ending can go two ways, and only one is right for a given name, give it two lines. Its names
then go to review in just the cases where the two lines' usual forms disagree.
NOTES.md has the finer points.

## What's proved

These hold for every rule file, name and query, in calls that return. They're about the Stet library.
The Go package and the command that wrap it are only tested.

**Compiling**
- No rule is silently dropped. If a file compiles, each `ending` and `exception` line has a rule for
  every part, gender, case and ending or name that it covers, and there are no other rules.
- A comment never hides what an editor shows as the next line, whatever kind of line break it has.
- An ending only matches every word if it's the only one on its line.

So it's proved that each rule is there, but not what it does. These are only tested:
- that a rule gets the right letters and variants, and every pair of its stem change
- that a good file is accepted, and that a mistake is refused with its line

**Inflecting**
- A recorded form is returned exactly as it is, whatever the rules say. If it's blank, or another
  for the same case contradicts it, the name goes to review.
- With no record for the case, a blank name goes to review.
- With no record, the nominative is the name itself, in NFC and without the spaces around it. It goes to
  review if it's damaged: if it has no letter, U+FFFD (the mark of a failed decoding), a control,
  formatting or other invisible character, or a word that mixes Latin and Cyrillic. Other damage, such
  as a Greek ο or a zero in Шевченко, isn't caught.
- A part's nominative never has U+FFFD or an invisible character unless it's recorded. Invisible means
  any character that a blank name may have, other than a space. For the other cases, and for a surname
  in capitals, that's only tested.
- In the other cases, a word's *best rules* are its exceptions, or else those with the longest matching
  ending. It only gets a form that all of them allow. A hyphenated name counts as one word if it has an
  exception of its own.
- A word is settled if it has best rules and their usual forms agree, and otherwise goes to review. It
  also goes to review if it has no exception and is too short, or begins or ends with an apostrophe. So
  does a name with anything but Ukrainian letters, apostrophes and hyphens.
- A settled word gets the variant asked for if its best rules all have it and agree on it, and
  otherwise its usual form. Its reasons have the form that it got.
- The number never changes whether a part goes to review, or the review's doubt and message.
- A settled part lists exactly the forms that 1, 2 and 3 give it, in that order, each once with its
  lowest number. A part in review lists none.
- A case with no record that the rules would settle goes to review exactly when one of the part's
  records departs, and it keeps the rules' reasons. The nominative is never held up that way.
- A rule replaces only its ending, and the end of the stem by the longest pair that fits.
- A full name is settled exactly when it has a part and all its parts are settled. It's then their
  forms, in order, with spaces between them.
- Asking for capitals never changes whether a full name goes to review, or the review's doubt and
  message. It puts a settled surname's form and its listed forms in capitals, unless the form is a
  recorded one. The list's numbers, the reasons and the other parts stay as they are.

Those proofs rely on these jobs, which are only tested:
- deciding which records depart
- telling which characters are invisible
- telling whether a name is blank, damaged or too short, has a character that isn't Ukrainian, or has
  an apostrophe at a word's end
- dropping the spaces around a name, putting it in NFC, and splitting it at hyphens
- matching a name to its rules whatever its capitals and apostrophes, and writing the form with them
- wording the reasons, and gathering those of a hyphenated name's words
- putting a text in capitals, so that each letter gets its capital and nothing else changes

The alphabet, what's blank or damaged, and the capitals are tested against all of Unicode.

**Looking up**
- Every suggested base, inflected with its number, gives exactly the form given. That's because each
  is checked on every call, and dropped if it doesn't. No lower number gives the form, and the base's
  reasons are its number's.
- A name on file is only suggested with its recorded forms, and no other base has any.
- Respelling a name doesn't get around its records. If a base is like names on file, it's only
  suggested if it's one of them, or if one of them takes a form like the one given, in that gender and
  case. Texts are *alike* if they differ only in capitals, the kind of apostrophe, the spaces around
  them or Unicode's normal form.
- A lookup tries all the genders and cases that the query allows, and no others.
- It lists every name on file that takes the form, with any number.
- It also lists the form itself as a nominative, and every word that one rule turns into the form,
  written with the form's capitals and apostrophes. Each has to inflect back to the form, and the rules
  above for names on file can leave it out.
- A form is refused as too long exactly when it has more than 200 code points. A lookup of any other
  form with no hyphen never fails.

Other spellings of a base aren't listed unless they're on file. So Петренка leads to Петренко, and not
to ПетренкО. These are only tested:
- finding the bases of a hyphenated form whose words are inflected one by one, and the limit on their
  combinations, which applies to each number by itself
- that a name in other capitals is still found, in some spelling
- telling whether two texts are alike
- the order of the list, and that a base is listed only once

## How the rest is tested

tests/model.tests compares inflection and lookup with a plain model, on generated rule files, for any
part, gender, case and number, in mixed capitals, and with generated records. namecase.tests,
tests/variants.tests and tests/capitals.tests have real declensions. tests/stem_changes.tests checks
forms and lookups on generated stem changes that classes share.

test/hosts.sh runs the tests of the Go package and the command, which include calls from many
goroutines, and every kind of call while Go's garbage collector runs. It isn't proved that no call
panics, and Go would get a panic as an error.

On one core, a full name takes about 5 µs. A file of 100,000 spelled-out exceptions takes about half
a gigabyte once it's compiled, or nearly one with three variants in every column. The largest lookup
that we could make up, with the sample rules and the default limits, takes about 70 MB. With rules
made to reach the limit on combinations for all three numbers, one takes about 115 MB.

A stem change's pairs are kept once, however many classes, names and endings use it. A small program
that compiles 1,000 pairs for 1,000 names takes under 10 MB, and about 60 MB with 20,000 of each.
go/cmd/decline/memory_test.go tests that the two don't multiply.
