# namecase

Ukrainian names change their endings with their role in a sentence, so a backend can't simply paste
them into a certificate. This library puts a person's name into the grammatical case that the
sentence needs, by rules that a linguist supplies, and explains each form. Where the rules can't
settle a name, it asks for a person to review it. It can also work backward, and list the names that
an inflected form could have come from.

It's written in Stet, and a Go program calls it through cgo. It stores nothing and reads no files.

**No linguist has checked rules/sample.rules.** The examples and the tests use that file, but it gets
some real surnames wrong, so don't use it for documents.

## Inflect a full name

First build the library, in this folder:

    stet release namecase.stet --lib c -o go/lib
    cd go

Save this program as go/example/main.go:

```go
package main

import (
	"errors"
	"fmt"
	"log"
	"os"

	"namecase"
)

func main() {
	source, err := os.ReadFile("../rules/sample.rules")
	if err != nil {
		log.Fatal(err)
	}
	rules, err := namecase.Compile(source) // A mistake in the file is a *RuleError, with its line.
	if err != nil {
		log.Fatal(err)
	}
	defer rules.Close() // Until then, any number of goroutines may use the rules.

	name := namecase.FullName{
		Surname:    namecase.Name{Text: "Шевченко"},
		Given:      namecase.Name{Text: "Тарас"},
		Patronymic: namecase.Name{Text: "Григорович"},
	}
	result, err := rules.InflectFull(name, namecase.Masculine, namecase.Dative)

	var review *namecase.Review
	switch {
	case errors.As(err, &review):
		fmt.Println("ask a person:", review.Message) // Each part's Reasons have the choices.
	case err != nil:
		log.Fatal(err)
	default:
		fmt.Println(result.Form)
	}
}
```

Then run it:

    $ go run ./example
    Шевченку Тарасові Григоровичу

The surname, the given name and the patronymic are the name's *parts*, and they're written in that
order. Give each in the nominative, and leave out any that the person doesn't have. A part that gets
a form is *settled*. The full name only gets one if all its parts are settled. `Inflect` does the same
job for a single part.

To use the library from your own module, add `require namecase v0.0.0` and
`replace namecase => PATH/go` to your go.mod. `go mod vendor` doesn't copy the C files in go/lib, so a
build that uses vendor/ needs those copied in too.

To try names without writing a program, use the small command in go/cmd/decline:

    $ go run ./cmd/decline ../rules/sample.rules inflect -gender feminine -case dative -surname Лісова -given Ольга
    Лісовій Ользі
      Лісова → Лісовій: its ending -ова is in class adjective-a, which turns -а into -ій (line 71)
      Ольга → Ользі: its ending -а is in class hard-a, which turns -а into -і, and the stem change soften turns г into з (line 49)

    $ go run ./cmd/decline ../rules/sample.rules inflect -gender masculine -case instrumental -surname Литвин
      Литвин → Литвином: its ending -ин is in class hard, which turns -∅ into -ом (line 88)
      Литвин → Литвиним: its ending -ин is in class possessive, which turns -∅ into -им (line 90)
    needs review: Литвин could be Литвином or Литвиним
    exit status 3

    $ go run ./cmd/decline ../rules/sample.rules inflect -gender masculine -case dative -given Тарас -variant-given 2
    Тарасу
      Тарас → Тарасу: its ending -с is in class given-hard, which turns -∅ into -у (line 76)
        or Тарасові (variant 1)

    $ go run ./cmd/decline ../rules/sample.rules bases -part patronymic -case dative -form Іванівні
    Іванівна (feminine, dative)
      Іванівна → Іванівні: its ending -вна is in class hard-a, which turns -а into -і (line 110)

## How a name gets its form

A form that the person has had recorded always wins. Without one, the library drops the spaces around
the name and puts it in Unicode's NFC. That's the nominative, which may be in any script.

In the other cases, a word goes by its *best rules*. Those are the exceptions for that word if it has
any, and otherwise the rules with the longest ending that matches it. A rule may give several right
forms, and its first is its *usual form*. The word is settled if the usual forms of its best rules
agree.

**Every word of a hyphenated name is inflected,** as in Нечуя-Левицького, unless the whole name has an
exception for that case and so counts as one word. A first word that never changes, such as Тер in
Тер-Петросян, needs an exception, as in `exception surname masculine,feminine Тер: fixed`.

### Recorded forms

Pass a person's recorded forms along with the name:

```go
namecase.Name{Text: "Кіт", Recorded: []namecase.RecordedForm{{Case: namecase.Genitive, Form: "Кота"}}}
```

**A recorded form isn't checked for damage.** Unless it's blank or another contradicts it, it's given
out exactly as it is, even with U+FFFD, an invisible character or a line break in it.

A record *departs* if the rules offer at least one form for its case, and it's like none of them. Two
texts are *alike* if they differ only in capitals, the kind of apostrophe, the spaces around them or
Unicode's normal form. The rules offer every form of any of the best rules, in any combination for a
hyphenated name's words. In the nominative they offer the name itself. A blank record never departs.

A record that departs shows that the rules get this name wrong, so each of its cases that has no record
goes to review, except the nominative. The dative of the name above isn't given as Кіту, and waits for
a record of its own, though the reasons still show what the rules would have given. **A right form
that the rule file doesn't list causes reviews too,** such as the locative Шевченку where the sample
rules give only Шевченкові.

### When a name goes to review

The error is then a `*Review`, whose `Doubt` says why.

| Doubt | When it's given |
|-|-|
| `Disagreement` | The usual forms of a word's best rules differ, or two records for the case do. |
| `NoRule` | No exception or ending fits a word. |
| `TooShort` | A word with no exception has fewer than two letters, or its rule would leave it no stem. |
| `Blank` | The name, or its record for the case, has only spaces and invisible characters. A full name with no parts is blank too. |
| `DepartingRecord` | A record for another case departs. |
| `StrayCharacter` | The name's spelling is in doubt in one of the ways below, and the case has no record. |

A nominative goes to review if it's *damaged*. That means that it has no letter, or that it has U+FFFD
(the mark of a failed decoding), a control, formatting or other invisible character, or a word that
mixes Latin and Cyrillic. **Other damage isn't caught,** such as a Greek ο or a zero in Шевченко.

In the other cases, a name goes to review if it has anything but Ukrainian letters, apostrophes and
plain hyphens, such as a Latin letter, a stress mark, a dot or a space inside it. It also does if a word
begins or ends with an apostrophe, unless an exception covers that word or the whole name in that case.

### Choosing a variant

A case can have up to three right forms, or *variants*, such as the datives Тарасові and Тарасу.
`Inflect` and `InflectFull` give the usual form, which is number 1. `InflectVariant` takes a number, and
`InflectFullVariants` takes one for each part, where a field that's left zero means 1. Any other
number outside 1 to 3 is `ErrVariantNumber`, and not a review.

```go
result, err := rules.InflectFullVariants(name, namecase.Masculine, namecase.Dative, namecase.Variants{Given: 2})
// result.Form is Шевченку Тарасу Григоровичу, and result.Given.Forms is [{1 Тарасові} {2 Тарасу}].
```

A settled word takes the variant that you ask for if all its best rules have one of that number and
agree on it, and otherwise it takes its usual form. Each word does that by itself, and the reasons show
the variant that was used. A recorded form and the nominative ignore the number. A settled part's
`Forms` lists the different forms that 1, 2 and 3 give it, each with its lowest number.

### The surname in capitals

`InflectFullWith` takes `Options`, which has the variant numbers and `SurnameInCapitals`. The command's
switch is `-surname-in-capitals`.

```go
result, err := rules.InflectFullWith(name, namecase.Masculine, namecase.Dative, namecase.Options{SurnameInCapitals: true})
// result.Form is ШЕВЧЕНКУ Тарасові Григоровичу, and result.Surname.Forms is [{1 ШЕВЧЕНКУ} {2 ШЕВЧЕНКОВІ}].
```

It works in every case and script, one letter at a time, so Strauß becomes STRAUß. A settled surname's
own `Form` and `Forms` are in capitals even if another part goes to review. Reasons and reviews don't
change. **A surname's form that's recorded for the case stays exactly as it was recorded,** so it's
only in capitals if the record is.

## Look up a form

`BaseNames` takes one part's inflected form, with its gender and case if you know them, and lists its
*bases*, which are the names that take that form. It goes by the rules and not by a dictionary, so it
also lists names that nobody has.

```go
found, err := rules.BaseNames(namecase.Query{Form: "Петренка", Part: namecase.Surname, Gender: namecase.Masculine, Case: namecase.Genitive})
// found has Петренк and Петренко.
```

A base's `Number` is the lowest variant number that gives the form. Pass it to `InflectVariant` to get
the form back.

To have a lookup honor recorded forms, pass those names in `Query.OnFile`. A name on file is judged by
its records, and the same text isn't also suggested without them, even if the two differ in the spaces
around them or their normal form. Any other base that's like names on file is only suggested if one of
them takes a form like the one given, in that gender and case.

A lookup has these limits:
- **It leaves out a name that would go to review,** so even a list of one base may lack the real name.
  The masculine instrumental Литвином leads only to Литвино.
- **A base has to inflect back to the form byte for byte.** So the rules find none for a form with
  spaces around it. The sample rules write Любов’ю, and so find none for the instrumental Любов'ю with a
  plain apostrophe.
- **A base is written with the form's capitals and apostrophes.** Other spellings aren't listed unless
  they're on file, so Петренка doesn't lead to ПетренкО.
- **A hyphenated form that no single number gives isn't found.** Кравцеві-Шевченкові leads to
  Кравець-Шевченко, but Кравцеві-Шевченку doesn't, unless it's a recorded form of a name on file.
- **It refuses a form of more than 200 code points,** with a `*FormTooLong`. There's no such limit on a
  name that you inflect or have on file.
- **It refuses a hyphenated form whose words have too many combinations of bases,** with a
  `*TooManyCombinations`, and never returns part of the list. `Query.MaxCombinations` is the most for any
  one gender, case and number. It's 1,000 by default, and can't be negative.
- **Its time grows with the number of names on file,** since it inflects each of them.
- **It can take a lot of memory.** The largest lookup that we could make up, with the sample rules and the
  default limits, takes about 70 MB. With rules made to reach the limit on combinations for all three
  numbers, one takes about 115 MB.

## Rule files

A rule file is UTF-8, with one statement on each line. `#` begins a comment. Define a stem change or
a class before you use it. Apart from that, the order of lines never affects a form.

    change soften: г>з к>ц х>с
    class hard-a -а: -и -і+soften -у -ою -і+soften -о
    class fixed -: - - - - - -
    ending given,surname masculine,feminine -а: hard-a
    exception surname masculine,feminine Дюма Гюго: fixed
    exception given masculine Лев: Лева Левові/Леву Лева Левом Левові Леве
    exception given masculine Олег: _ _ _ _ _ Олеже

| Line | What it says |
|-|-|
| `change` | How the end of a stem changes. The longest pair that fits is used. If none fits, the stem stays. |
| `class` | The nominative ending, and what replaces it in the genitive, dative, accusative, instrumental, locative and vocative. `-` is the empty ending, and `+NAME` also changes the stem. |
| `ending` | For these parts (`surname`, `given`, `patronymic`) and genders, words with any of these endings are in this class. `-` matches every word, and has to be the only ending on its line. |
| `exception` | These whole names are in this class, or this one name has these six forms. `_` leaves a case to the other rules. |

A column of a class or of a spelled-out exception may list up to three variants, joined by `/` with no
spaces, as in `-ові/-у/-і+soften`. The first is the usual one, and a stem change belongs to its own
variant alone. These are mistakes: an empty variant, a fourth, `_` among variants, and a `/` in a stem
change's name.

**Spaces separate an exception's names,** so Ван Гог is two names there.

If an ending can go two ways, and only one is right for a given name, give it two lines. Its names
then go to review in just the cases where the two lines' usual forms disagree.

NOTES.md has the finer points of rule files, spelling and reviews.

## Time and memory

On one core, a full name takes about 5 µs. A file of 100,000 spelled-out exceptions takes about half
a gigabyte once it's compiled, or nearly one with three variants in every column.

A stem change's pairs are kept once, however many classes, names and endings use it. A small program
that compiles 1,000 pairs for 1,000 names takes under 10 MB, and about 60 MB with 20,000 of each.

**Time grows with a stem change's length.** Inflecting a word tries every pair of its change, and
compiling compares every pair with the others. With 20,000 pairs, compiling takes about half a second
and a word takes about 0.1 ms. With 100,000, they take about 20 s and 1 ms.

## What's proved and what's only tested

The proofs hold for every rule file, name and query, in calls that return. It isn't proved that no call
panics, and Go would get a panic as an error. The proofs are about the Stet library, so the Go package
and the command that wrap it are only tested.

### Compiling

These are proved:
- No rule is silently dropped. If a file compiles, each `ending` and `exception` line has a rule for
  every part, gender, case and ending or name that it covers, and there are no other rules.
- A comment never hides what an editor shows as the next line, whatever kind of line break it has.
- An ending only matches every word if it's the only one on its line.

So it's proved that each rule is there, but it's only tested that the rule gets the right letters and
variants, and every pair of its stem change. It's also only tested that a good file is accepted, and
that a mistake is refused with its line.

### Inflecting

These are proved:
- A recorded form is returned exactly as it is, whatever the rules say. If it's blank, or another for
  the same case contradicts it, the name goes to review.
- With no record for the case, a blank name goes to review, and so does a damaged nominative. Any other
  nominative is the name itself, and never has U+FFFD or an invisible character other than a space.
- A word only gets a form that all its best rules allow. It's settled exactly when it has best rules,
  their usual forms agree, it isn't too short, and it has no stray character.
- A settled word gets the variant that's described above, and its reasons have the form that it got.
- The number never changes whether a part goes to review, or the review's doubt and message.
- A settled part lists exactly the forms that 1, 2 and 3 give it, in that order, each once with its
  lowest number. A part in review lists none.
- A case with no record that the rules would settle goes to review exactly when one of the part's
  records departs, and it keeps the rules' reasons. The nominative is never held up that way.
- A rule replaces only its ending, and the end of the stem by the longest pair that fits.
- A full name is settled exactly when it has a part and all its parts are settled. It's then their
  forms, in order, with spaces between them.
- Asking for capitals puts a settled surname's form and its listed forms in capitals, unless the form is
  a recorded one. It changes no review, reason, number or other part.

Those proofs rely on jobs that are only tested:
- The library decides which records depart and which characters are invisible, and whether a name is
  blank, damaged or too short or has a stray character.
- It drops the spaces around a name, puts it in NFC, and splits it at hyphens.
- It matches a name to its rules whatever its capitals and apostrophes, and writes the form with them.
- It words the reasons, and gathers those of a hyphenated name's words.
- It puts a text in capitals, so that each letter gets its capital and nothing else changes.

It's also only tested that U+FFFD and invisible characters stay out of the other cases, and out of a
surname in capitals.

### Looking up

These are proved:
- Every base, inflected with its number, gives exactly the form given. That's because each is checked
  on every call, and dropped if it doesn't. No lower number gives the form, and the base's reasons are
  its number's.
- A name on file is only suggested with its recorded forms, and no other base has any. Respelling a name
  doesn't get around its records.
- A lookup tries all the genders and cases that the query allows, and no others.
- It lists every name on file that takes the form, with any number.
- It also lists the form itself as a nominative, and every word that one rule turns into the form, if
  that base inflects back and the names on file allow it.
- A form is refused as too long exactly when it's over the limit. A lookup of any other form with no
  hyphen never fails.

These are only tested:
- The bases of a hyphenated form whose words are inflected one by one are found, and the limit on their
  combinations is kept.
- A name in other capitals is still found, in some spelling.
- Two texts are found alike just when they should be.
- The list is in order, and has each base only once.

### The tests

`stet prove` checks the proofs, and `stet test --scripts` runs all the tests.

tests/model.tests compares inflection and lookup with a plain model, on generated rule files, for any
part, gender, case and number, in mixed capitals, and with generated records. namecase.tests,
tests/variants.tests and tests/capitals.tests have real declensions. tests/stem_changes.tests checks
forms and lookups on generated stem changes that classes share.

test/hosts.sh runs the tests of the Go package and the command. They run the program above, make calls
from many goroutines, and make every kind of call while Go's garbage collector runs. They also check
that memory doesn't grow as a stem change's pairs times its names or endings. The alphabet, what's blank
or damaged, and the capitals are tested against all of Unicode.
