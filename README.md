# namecase

Puts Ukrainian personal names into the case that a sentence needs, for a program in Go. It compiles
a linguist's rule file, and returns a form with its reasoning, or a request for review where the
rules can't settle a name. It also lists the base names of an inflected form. It stores nothing, and
reads no files.

A person's own recorded form wins, then an exception, then the longest matching ending.

## Try it

The library is written in Stet, and Go calls it through cgo. Build it first:

    stet release namecase.stet --lib c -o go/lib
    cd go

go/cmd/decline is a small caller:

    $ go run ./cmd/decline ../rules/sample.rules inflect -gender feminine -case dative -surname Лісова -given Ольга
    Лісовій Ользі
      Лісова → Лісовій: its ending -ова is in class adjective-a, which turns -а into -ій (line 71)
      Ольга → Ользі: its ending -а is in class hard-a, which turns -а into -і, and the stem change soften turns г into з (line 49)

    $ go run ./cmd/decline ../rules/sample.rules inflect -gender masculine -case instrumental -surname Литвин
      Литвин → Литвином: its ending -ин is in class hard, which turns -∅ into -ом (line 88)
      Литвин → Литвиним: its ending -ин is in class possessive, which turns -∅ into -им (line 90)
    needs review: Литвин could be Литвином or Литвиним
    exit status 3

    $ go run ./cmd/decline ../rules/sample.rules bases -part patronymic -case dative -form Іванівні
    Іванівна (feminine, dative)
      Іванівна → Іванівні: its ending -вна is in class hard-a, which turns -а into -і (line 110)

**No linguist has checked rules/sample.rules.** It's for the demo and the tests, and not for documents.

## From Go

Add `require namecase v0.0.0` and `replace namecase => PATH/go` to your go.mod.

```go
rules, err := namecase.Compile(source) // The rule file's contents. A mistake is a *RuleError.
if err != nil {
	log.Fatal(err)
}
defer rules.Close() // Until then, any number of goroutines may use the rules.

result, err := rules.InflectFull(namecase.FullName{
	Surname: namecase.Name{
		Text:     "Литвин",
		Recorded: []namecase.RecordedForm{{Case: namecase.Instrumental, Form: "Литвином"}},
	},
	Given:      namecase.Name{Text: "Ігор"},
	Patronymic: namecase.Name{Text: "Ілліч"},
}, namecase.Masculine, namecase.Instrumental)

var review *namecase.Review
switch {
case errors.As(err, &review):
	fmt.Println("ask a person:", review.Message) // Each part's Reasons have the choices.
case err != nil:
	log.Fatal(err)
default:
	fmt.Println(result.Form) // Литвином Ігорем Іллічем
}
```

`Inflect` does the same for one part. `BaseNames` takes one part's inflected form, with its gender
and case if you know them. It goes by the rules and not by a dictionary, so it lists names that
nobody has too. To have it honor recorded forms, pass those names in `Query.OnFile`.

## Rule files

A rule file is UTF-8, with one statement on each line. `#` begins a comment. Define a stem change or
a class before you use it. Apart from that, the order of lines never affects a form.

    change soften: г>з к>ц х>с
    class hard-a -а: -и -і+soften -у -ою -і+soften -о
    class fixed -: - - - - - -
    ending given,surname masculine,feminine -а: hard-a
    exception surname masculine,feminine Дюма Гюго: fixed
    exception given masculine Лев: Лева Левові Лева Левом Левові Леве
    exception given masculine Олег: _ _ _ _ _ Олеже

| Line | What it says |
|-|-|
| `change` | How the end of a stem changes. The longest pair that fits is used. If none fits, the stem stays. |
| `class` | The nominative ending, and what replaces it in the genitive, dative, accusative, instrumental, locative and vocative. `-` is the empty ending, and `+NAME` also changes the stem. |
| `ending` | For these parts (`surname`, `given`, `patronymic`) and genders, words with any of these endings are in this class. `-` matches every word. |
| `exception` | These whole names are in this class, or this one name has these six forms. `_` leaves a case to the other rules. |

If an ending can go two ways, give it two lines. Its names then go to review in just the cases where
the two disagree. NOTES.md has the finer points.

## What's proved

These hold for every name and every set of compiled rules, in calls that return:

- A recorded form is returned exactly as it is, whatever the rules say. If it's blank, or another
  for the same case contradicts it, no other form is returned in its place.
- Otherwise, outside the nominative, a word only gets a form that all of its best rules give, and
  there has to be one. The best are its exceptions, or else those with the longest matching ending.
  If they agree, the word is settled, unless the name has a stray character or the word is too short.
  A hyphenated name counts as one word if it has an exception of its own.
- Adding a compiled rule loses no other, and affects only its own part, gender and case.
- A full name is settled exactly when it has a part and all its parts are settled. It's then their
  forms, in order, with spaces between them.
- Every suggested base name inflects back to exactly the form given. That's because each is checked
  on every call, and dropped if it doesn't.

## What's only tested

- Reading a rule file, the letters that a rule produces, capitals and apostrophes, splitting at
  hyphens, what counts as blank, stray or too short, and the wording of the reasoning.
- That a lookup misses no base name. tests/model.tests compares both directions with a plain model,
  on generated rule files.
- The Go package and the command, including calls from many goroutines. test/hosts.sh runs these
  tests. That no call panics isn't proved, and Go would get a panic as an error.

On one core, a full name takes about 5 µs. A file of 100,000 spelled-out exceptions takes about half
a gigabyte once it's compiled.
