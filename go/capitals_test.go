package namecase

import (
	"strings"
	"testing"
	"unicode"
)

func TestTheSurnameIsInCapitalsOnlyIfAsked(t *testing.T) {
	rules := sample(t)
	for options, want := range map[Options]string{
		{}:                        "Шевченку Тарасові Григоровичу",
		capitals:                  "ШЕВЧЕНКУ Тарасові Григоровичу",
		{Variants{2, 2, 2}, true}: "ШЕВЧЕНКОВІ Тарасу Григоровичеві",
	} {
		got, err := rules.InflectFullWith(shevchenko, Masculine, Dative, options)
		expect(t, err, nil)
		expect(t, got.Form, want)
	}
}

func TestCapitalsChangeOnlyTheSurnamesForms(t *testing.T) {
	rules := sample(t)
	name := FullName{Surname: shevchenko.Surname, Given: Name{Text: "John"}}
	want, review := rules.InflectFull(name, Masculine, Dative)
	want.Surname.Form = "ШЕВЧЕНКУ"
	want.Surname.Forms = []NumberedForm{{1, "ШЕВЧЕНКУ"}, {2, "ШЕВЧЕНКОВІ"}}

	got, err := rules.InflectFullWith(name, Masculine, Dative, capitals)
	expect(t, err != nil, true)
	expect(t, err, review)
	expect(t, got, want)
}

// This goes by Go's tables, so that it shares no mistake with the library's.
func TestTheCapitalOfEveryCharacter(t *testing.T) {
	rules := sample(t)
	// Unicode 16 and 17 gave these letters capitals, and Go's tables may be older.
	newer := strings.NewReplacer("\u019b", "\ua7dc", "\u0264", "\ua7cb", "\ua7d3", "\ua7d2", "\ua7d5", "\ua7d4")
	var wrong []rune
	for each := range unicode.MaxRune + 1 {
		if !unicode.IsGraphic(each) {
			continue // It can't be in a name, or Go can't say what it is.
		}
		name := FullName{Surname: Name{Text: "李" + string(each) + "李"}}
		plain, _ := rules.InflectFull(name, Masculine, Nominative)
		got, err := rules.InflectFullWith(name, Masculine, Nominative, capitals)
		if (err != nil) != isLostOrInvisible(each) || got.Form != newer.Replace(strings.ToUpper(plain.Form)) {
			wrong = append(wrong, each)
		}
	}
	if len(wrong) > 0 {
		t.Errorf("%d characters get the wrong capital: %U", len(wrong), wrong)
	}
}
