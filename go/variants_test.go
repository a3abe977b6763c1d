package namecase

import (
	"fmt"
	"math"
	"testing"
)

func TestEachPartHasItsOwnNumber(t *testing.T) {
	rules := sample(t)
	for variants, want := range map[Variants]string{
		{}:              "Шевченку Тарасові Григоровичу",
		{3, 3, 3}:       "Шевченку Тарасові Григоровичу",
		{Surname: 2}:    "Шевченкові Тарасові Григоровичу",
		{Given: 2}:      "Шевченку Тарасу Григоровичу",
		{Patronymic: 2}: "Шевченку Тарасові Григоровичеві",
		{2, 2, 2}:       "Шевченкові Тарасу Григоровичеві",
	} {
		got, err := rules.InflectFullVariants(shevchenko, Masculine, Dative, variants)
		expect(t, err, nil)
		expect(t, got.Form, want)
		expect(t, got.Given.Forms, []NumberedForm{{1, "Тарасові"}, {2, "Тарасу"}})
	}
}

func TestAnyOtherNumberIsAnErrorEvenIfItIsntUsed(t *testing.T) {
	rules := sample(t)
	names := []Name{shevchenko.Surname, {}, {Text: "Бондар"}, {"Кіт", []RecordedForm{{Dative, "Коту"}}}}
	for _, name := range names {
		for _, inCase := range []Case{Nominative, Dative} {
			_, err := rules.InflectVariant(name, Surname, Masculine, inCase, 0)
			expect(t, err, ErrVariantNumber)

			for _, number := range []int{4, -1, 257, math.MaxInt, math.MinInt} {
				_, err := rules.InflectVariant(name, Surname, Masculine, inCase, number)
				expect(t, err, ErrVariantNumber)
				for _, variants := range []Variants{{Surname: number}, {Given: number}, {Patronymic: number}} {
					_, err := rules.InflectFullVariants(FullName{Surname: name}, Masculine, inCase, variants)
					expect(t, err, ErrVariantNumber)
				}
			}
		}
	}
}

func TestABaseInflectsBackWithItsNumber(t *testing.T) {
	rules := sample(t)
	for form, want := range map[string][]string{
		"Тарасу":   {"Тарас 2", "Тарасо 2"},
		"Тарасові": {"Тарас 1", "Тарасо 1", "Тарасова 1", "Тарасовя 1"},
	} {
		found, err := rules.BaseNames(Query{Form: form, Part: Given, Gender: Masculine, Case: Dative})
		expect(t, err, nil)

		var got []string
		for _, base := range found {
			got = append(got, fmt.Sprint(base.Name.Text, " ", base.Number))
			back, _ := rules.InflectVariant(base.Name, Given, base.Gender, base.Case, base.Number)
			expect(t, back.Form, form)
			expect(t, back.Reasons, base.Reasons)
		}
		expect(t, got, want)
	}
}
